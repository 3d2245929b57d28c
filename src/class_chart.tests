// Reads a class chart back, as a person would.
import ./helpers { class_tables }
import ./plot_reader { Plot, elements_of, of_class }
import ./scaling { Limit }

// Bo has the most processors, and Ada has a crashed repeat, which puts her last.
const runs: List<Text> = [
  "Ada,x,8,2,100",
  "Ada,x,8,4,50",
  "Ada,x,8,4,62.5",
  "Ada,x,8,4,0.1",
  "Bo,x,8,2,60",
  "Bo,x,8,8,15",
  "Bo,x,8,32,15",
  "Cy,x,8,2,10",
  "Cy,x,8,4,10",
]

fn picture_of(rows: [Text], limit: Limit? = none) -> Text {
  [table] = class_tables(rows.map(row => row[..]), limit) else panic("they should share a table")
  svg(table)
}

fn plots_of(picture: Str) -> List<Plot> {
  List.filled_by(picture.count("<g id="), at => Plot(picture, "row-{at + 1}"))
}

fn texts(picture: Str, class: Str) -> List<Text> {
  of_class(elements_of(picture), class).map(element => element.text)
}

test "a class chart has the table's heading, its warnings and a named plot for each row" {
  picture = picture_of(runs)
  expect texts(picture, "title") == ["machine x: Strong scaling, total size 8"]
  expect texts(picture, "advice") == ["Baseline: 2 processors. Target: 80% efficiency."]
  expect texts(picture, "warning")
    == ["Ada: Check the 0.1 s run on 4 processors: over 200% efficiency may mean that it crashed."]
  expect plots_of(picture).map(plot => plot.only("text", "heading").text) == ["Bo", "Cy", "Ada"]
  expect texts(picture, "chosen-label") == ["use 8", "use 2", "use 4"]
}

test "every plot has the same axes, and is labeled with its own counts" {
  [bo, cy, ada] = plots_of(picture_of(runs)) else panic("there are three students")
  for plot in [bo, cy, ada] {
    expect plot.value_ticks() == bo.value_ticks() and plot.line("ideal") == bo.line("ideal")
    expect plot.line("ideal").all(end => plot.reads_as(end.y, 100.0))
    expect plot.reads_as(plot.only("line", "target").number("y1"), 80.0)
  }

  expect bo.value_ticks().last()?.text == "200%"
  expect bo.count_ticks().map(tick => tick.text) == ["2", "8", "32"]
  expect cy.count_ticks().map(tick => tick.text) == ["2", "4"]
  expect cy.count_ticks() == ada.count_ticks()
  halfway = (bo.dots()[0].place.x + bo.dots()[1].place.x) / 2.0
  expect cy.dots()[1].place.x.is_near(halfway, 0.1)
}

test "a crashed repeat's bar ends at 200%, with an arrow that fits in the plot" {
  ada = plots_of(picture_of(runs))[2]
  dot = ada.dots()[1]
  bar = dot.bar else panic("there are repeats")
  expect ada.reads_as(bar.from, 80.0) and ada.reads_as(dot.place.y, 100.0)
  expect ada.reads_as(bar.to, 200.0) and dot.arrow?.y == bar.to and bar.to >= 16.0
}

test "the legend has just the marks that are drawn" {
  for (rows, has_arrow) in [(copy runs[..], true), (copy runs[4..], false)] {
    picture = picture_of(rows)
    expect picture.contains("Anything over 200% is drawn where") == has_arrow
    expect picture.contains("80% target") and picture.contains("Recommended")
    expect not picture.contains("Fitted model") and not picture.contains("Stops paying")
  }
}

test "a limit is named, and moves the marks that were over it" {
  picture = picture_of(runs, 7)
  expect texts(picture, "advice")
    == ["Baseline: 2 processors. Target: 80% efficiency. Limit: 7 processors."]
  expect texts(picture, "chosen-label") == ["use 2", "use 2", "use 4"]
}

test "if the baseline is over the limit, the chart says so and marks no count" {
  picture = picture_of(runs, 1)
  expect texts(picture, "advice")[1].starts_with("No count that was run is within the limit")
  expect not picture.contains("class=\"chosen") and not picture.contains("Recommended")
  expect plots_of(picture).map(plot => plot.dots().size) == [3, 2, 2]
}
