import ./helpers { experiment_of, experiments_of, runs_of }
import ./plot_reader { Plot, elements_of, of_class, plot_groups }
import ./runs { Positive }

test "perfect scaling lies on the ideal line" {
  rows: List<Str> = each(["8,2,8", "8,8,2"], ["8,2,8", "32,8,8"])
  picture = svg(Analysis(experiment_of(rows), 80))
  plot = Plot(picture, each("speedup", "efficiency"))
  expect plot.dots().map(dot => dot.is_met) == [true, true]
  expect plot.line("ideal") == plot.dots().map(dot => dot.place)
  expect picture.contains("Efficiency relative to 2 processors")
    and not picture.contains("1 processor")
  expect plot.all("rect", "unpaid").is_empty()
}

test "the mark is on the recommended point, and what lies beyond is shaded" {
  picture = svg(Analysis(experiment_of(["8,1,16", "8,2,9", "8,4,5", "8,8,4"]), 80))
  plot = Plot(picture, each("speedup", "efficiency"))
  dots = plot.dots()
  expect dots.map(dot => dot.is_met) == [true, true, true, false]
  expect plot.only("circle", "chosen").center() == dots[2].place
  expect plot.only("rect", "unpaid").number("x") == dots[2].place.x
  expect picture.count(">use 4<") == 2

  // Four processors are exactly 80% efficient.
  efficiency = Plot(picture, "efficiency")
  expect efficiency.only("line", "target").number("y1")
    == efficiency.only("circle", "chosen").center().y
}

test "a bar runs from the slowest repeat to the fastest" {
  // The repeats on two processors are 50%, 80% and 100% efficient, and the baseline has no repeats.
  picture = svg(Analysis(experiment_of(["8,1,16", "8,2,16", "8,2,10", "8,2,8"]), 50))
  plot = Plot(picture, "efficiency")
  [baseline, repeated] = plot.all("circle", "met") else panic("both counts met the target")
  (x, at_full) = (repeated.center().x, baseline.center().y)
  at_half = plot.only("line", "target").number("y1")
  expect plot.only("path", "range").get("d") == "M{x} {at_half}m-6 0h12m-6 0V{at_full}m-6 0h12"
}

test "a model that fits exactly starts and ends on the measurements" {
  picture = svg(Analysis(experiment_of(["8,1,100", "8,2,55", "8,10,19"]), 10))
  plot = Plot(picture, each("speedup", "efficiency"))
  (dots, curve) = (plot.all("circle", "met"), plot.line("model"))
  expect curve.first() == dots[0].center() and curve.last() == dots[2].center()
}

test "any runs give a chart with every point inside its plot" (
  student: Text,
  timings: List<(Positive, Positive)>,
  is_weak: Bool,
) {
  for experiment in experiments_of(runs_of(student, timings, is_weak)) {
    picture = svg(Analysis(experiment, 80))
    for plot in ["speedup", "efficiency"].map(id => Plot(picture, id)) {
      places = plot.dots().map(dot => dot.place)
      expect places.size == experiment.measurements.size
      expect places.all(
        at => 0.0 <= at.x <= PlotSize.full.width and 0.0 <= at.y <= PlotSize.full.height
      )
      expect plot.all("polyline", "ideal").size == 1
      if plot.all("polyline", "model").is_empty() { continue }
      expect plot.line("model").all(at => at.x.is_finite() and at.y.is_finite())
    }
  }
}

// It has a range, a count below the target and a fit, so its chart has every kind of mark.
fn with_every_mark() -> Analysis {
  Analysis(experiment_of(["8,2,16", "8,4,9", "8,4,8", "8,8,5", "8,16,4"]), 62.5)
}

test "each plot says what it shows, and so does each dot" {
  picture = svg(with_every_mark())
  expect Plot(picture, "speedup").only("text", "heading").text == "Speedup relative to 2 processors"
  expect Plot(picture, "efficiency").only("text", "heading").text
    == "Efficiency relative to 2 processors"
  expect Plot(picture, "speedup").dots()[2].tooltip == "8 processors: 3.20"
  expect Plot(picture, "efficiency").dots()[2].tooltip == "8 processors: 80.0%"
}

// Each entry as its last symbol's class and its label.
fn legend_of(picture: Str) -> List<Text> {
  picture.split_text("<g transform=").list()[1..].map(entry => {
    parts = elements_of(entry.cut_text("</text>").0)
    [.., symbol, label] = parts else panic("an entry has a symbol and a label")
    "{symbol.get("class") else "?"}: {label.text}"
  })
}

test "the legend explains the marks that are drawn" {
  expect legend_of(svg(with_every_mark())) == [
    "met: Median and range of repeats",
    "missed: Below target",
    "ideal: Ideal",
    "target: 62.5% target",
    "model: Fitted model",
    "chosen: Recommended",
    "unpaid: Stops paying",
  ]

  plain = legend_of(svg(Analysis(experiment_of(["8,1,10", "8,2,5"]), 80)))
  expect not plain.has("model: Fitted model") and not plain.has("unpaid: Stops paying")
}

// SVG draws no line unless it's given a stroke, so a mark can be in the file and not in the
// picture.
test "every line and mark has a style that shows it" {
  picture = svg(with_every_mark())
  class = each("ideal", "target", "model", "range", "chosen", "met", "missed", "arrow")
  rule = (picture.cut_text(".{class} \{").1 else panic("it has no style")).cut('}').0
  expect rule.contains("stroke: #") and not rule.contains("stroke: #ffffff")

  // The shading is opaque, so it has to be drawn before everything else in a plot.
  expect Plot(picture, each("speedup", "efficiency")).elements[0].get("class") == "unpaid"
}

test "the plots lie side by side, and they and the text are on the page" {
  page = elements_of(svg(with_every_mark()))
  corners = plot_groups(page).map(group => group.origin())
  (page_width, page_height) = (page[0].number("width"), page[0].number("height"))
  expect 0.0 < corners[0].x
    and corners[0].x + PlotSize.full.width < corners[1].x < page_width - PlotSize.full.width
  findings = of_class(page, "finding")
  expect findings.all(
    line => corners.all(corner => corner.y + PlotSize.full.height < line.number("y") < page_height)
  )
  expect findings.size == experiment_words.findings(with_every_mark()).size
}

test "a crashed run doesn't flatten the rest of a plot" {
  // As a count's only run, it also pulls the fitted model up with it.
  crashed: Str = each("8,8,0.02", "8,16,0.02")
  rows = ["8,1,100", "8,2,52", "8,4,27", "8,8,16", "8,8,17", crashed]
  picture = svg(Analysis(experiment_of(rows), 80))
  expect Plot(picture, "efficiency").value_ticks().last()?.text == "200%"
  expect Plot(picture, "speedup").value_ticks().all(tick => tick.value <= 32.0)
}

test "the legend explains an arrow, and stays on the page and above the findings" {
  rows = ["8,1,100", "8,2,52", "8,4,27", "8,4,28", "8,4,0.02", "8,8,17"]
  picture = svg(Analysis(experiment_of(rows), 80))
  expect legend_of(picture).size == 8
  expect legend_of(picture)[7]
    == "arrow: Over 200% efficient. Anything over 200% is drawn where 200% would be."

  page = elements_of(picture)
  finding = of_class(page, "finding")[0]
  last = page.last_where(element => element.tag.starts_with("g transform=")) else never
  expect last.origin().x + 470.0 <= page[0].number("width")
  expect last.origin().y + 20.0 <= finding.number("y")
}

test "the model's curve is only held to 200% on a chart that questions a run" {
  // Both models are over 200% efficient at the baseline, and 25 s is exactly 200%.
  (time, is_held) = each(("25", false), ("24.9", true))
  experiment = experiment_of(["8,1,100", "8,2,{time}", "8,4,50", "8,8,100"])
  plot = Plot(svg(Analysis(experiment, 80)), "efficiency")
  expect plot.reads_at_most(plot.line("model")[0].y, 200.0) == is_held
}

test "a limit moves the mark, and leaves the shading where it was" {
  experiment = experiment_of(["8,1,16", "8,2,9", "8,4,5", "8,8,4"])
  plot = Plot(svg(Analysis(experiment, 80, 3)), each("speedup", "efficiency"))
  expect plot.only("circle", "chosen").center() == plot.dots()[1].place
  expect plot.only("text", "chosen-label").text == "use 2"
  expect plot.only("rect", "unpaid").number("x") == plot.dots()[2].place.x
}

test "nothing is shaded just for being over the limit" {
  picture = svg(Analysis(experiment_of(["8,1,16", "8,2,8", "8,4,4"]), 80, 2))
  expect not picture.contains("class=\"unpaid") and not picture.contains("Stops paying")
}

test "if every count is over the limit, the chart says so and marks none" {
  picture = svg(Analysis(experiment_of(["8,2,16", "8,4,8", "8,8,8"]), 80, 1))
  expect picture.contains(">No count that was run is within the limit")
  expect not picture.contains("class=\"chosen") and not picture.contains("Recommended")
  plot = Plot(picture, each("speedup", "efficiency"))
  expect plot.only("rect", "unpaid").number("x") == plot.dots()[1].place.x
}
