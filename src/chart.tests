import ./experiments
import ./helpers { experiment_of }
import ./measurements
import ./runs { Positive, Run, Setup }

// Returns an attribute's value from each element that has the class, in the plot with this id.
fn attributes(picture: Str, plot: Str, class: Str, name: Str) -> List<Text> {
  after_start = picture.cut_text("<g id=\"{plot}\"").1 else panic("the plot is missing")
  elements = after_start.cut_text("<g id=").0.cut_text("<g transform=").0.split('<').list()
  elements.filter(element => element.contains("class=\"{class}\"")).filter_map(element => {
    rest = try element.cut_text(" {name}=\"").1
    Text(rest.cut('"').0)
  })
}

fn numbers(picture: Str, plot: Str, class: Str, name: Str) -> List<F64> {
  attributes(picture, plot, class, name).map(value => value.to_float() else panic("not a number"))
}

test "perfect scaling lies on the ideal line" {
  rows: List<Str> = each(["8,2,8", "8,8,2"], ["8,2,8", "32,8,8"])
  picture = svg(Analysis(experiment_of(rows), 80))
  plot = each("speedup", "efficiency")
  (x, y) = (numbers(picture, plot, "met", "cx"), numbers(picture, plot, "met", "cy"))
  expect attributes(picture, plot, "ideal", "points") == ["{x[0]},{y[0]} {x[1]},{y[1]}"]
  expect picture.contains("Efficiency relative to 2 processors")
    and not picture.contains("1 processor")
  expect attributes(picture, plot, "unpaid", "x").is_empty()
}

test "the mark is on the recommended point, and what lies beyond is shaded" {
  picture = svg(Analysis(experiment_of(["8,1,16", "8,2,9", "8,4,5", "8,8,4"]), 80))
  plot = each("speedup", "efficiency")
  x = numbers(picture, plot, "met", "cx")
  expect x.size == 3 and numbers(picture, plot, "missed", "cx").size == 1
  expect numbers(picture, plot, "chosen", "cx") == [x[2]]
  expect numbers(picture, plot, "chosen", "cy") == [numbers(picture, plot, "met", "cy")[2]]
  expect numbers(picture, plot, "unpaid", "x") == [x[2]]
  expect picture.count(">use 4<") == 2

  // Four processors are exactly 80% efficient.
  expect numbers(picture, "efficiency", "target", "y1")
    == numbers(picture, "efficiency", "chosen", "cy")
}

test "a bar runs from the slowest repeat to the fastest" {
  // The repeats on two processors are 50%, 80% and 100% efficient, and the baseline has no repeats.
  picture = svg(Analysis(experiment_of(["8,1,16", "8,2,16", "8,2,10", "8,2,8"]), 50))
  x = numbers(picture, "efficiency", "met", "cx")[1]
  at_half = numbers(picture, "efficiency", "target", "y1")[0]
  at_full = numbers(picture, "efficiency", "met", "cy")[0]
  expect attributes(picture, "efficiency", "range", "d")
    == ["M{x} {at_half}m-6 0h12m-6 0V{at_full}m-6 0h12"]
}

test "a model that fits exactly starts and ends on the measurements" {
  picture = svg(Analysis(experiment_of(["8,1,100", "8,2,55", "8,10,19"]), 10))
  plot = each("speedup", "efficiency")
  (x, y) = (numbers(picture, plot, "met", "cx"), numbers(picture, plot, "met", "cy"))
  curve = attributes(picture, plot, "model", "points")[0]
  expect curve.starts_with("{x[0]},{y[0]} ") and curve.ends_with(" {x[2]},{y[2]}")
}

test "any runs give a chart with every point inside its plot" (
  student: Text,
  timings: List<(Positive, Positive)>,
  is_weak: Bool,
) {
  timed = timings.map(((processors, nanoseconds)) => {
    size = if is_weak { processors } else { 8 }
    Run { setup: Setup { series: [student], size, processors }, nanoseconds }
  })

  for experiment in experiments.sort(measurements.gather(timed)).experiments {
    picture = svg(Analysis(experiment, 80))
    for plot in ["speedup", "efficiency"] {
      x = numbers(picture, plot, "met", "cx") + numbers(picture, plot, "missed", "cx")
      y = numbers(picture, plot, "met", "cy") + numbers(picture, plot, "missed", "cy")
      expect x.size == experiment.measurements.size
      expect x.all(at => 0.0 <= at <= panel.width) and y.all(at => 0.0 <= at <= panel.height)
      expect attributes(picture, plot, "ideal", "points").size == 1
      expect attributes(picture, plot, "model", "points")
        .all(curve => not curve.lower_ascii().contains("n"))
    }
  }
}
