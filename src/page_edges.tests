// Checks that no words run off the edge of a chart, where they would be cut off, and that none
// overlap on a class chart.
import ./analysis { Analysis }
import ./chart
import ./class_chart
import ./helpers { experiments_of, runs_of }
import ./plot_reader { Element, Place, Plot, elements_of, of_class, plot_groups }
import ./runs { Positive }
import ./scaling { Limit }
import ./summary

// In thousandths of the font's size, from Arial Bold. A row for many characters has their widest.
table character_width(c: Char) -> Int {
  ' ' or ','  => 278
  '0'..='9'   => 556
  'w'         => 778
  'm' or '%'  => 889
  'W'         => 944
  'M'         => 833
  'A'..='Z'   => 778
  '@'         => 975
  'Ш' or '李' => 1005
  else        => 611
}

fn text_width(text: Str, font_size: F64) -> F64 {
  font_size * F64(text.char_list().sum(c => character_width(c))) / 1000.0
}

fn expect_words_on_page(student: Str, counts: [Positive]) {
  for experiment in experiments_of(runs_of(student, counts.map(count => (count, 1)))) {
    picture = chart.svg(Analysis(experiment, 80))
    page = elements_of(picture)
    page_width = page[0].number("width")
    for line in of_class(page, "title") {
      expect line.number("x") + text_width(line.text, 21.0) <= page_width
    }

    for group in plot_groups(page) {
      id = group.get("id") else never
      left = group.origin().x
      for tick in Plot(picture, id).count_ticks() {
        half = text_width(tick.text, 12.0) / 2.0
        expect half <= left + tick.pixel <= page_width - half
      }
    }
  }
}

test "a long title in capitals stays on the page" {
  expect_words_on_page(
    "WOLFGANG AMADEUS MOZART, machine AWS HPC7G.16XLARGE GRAVITON3E WOMBAT NODE WEST",
    [1, 2],
  )
}

test "the label of a very large count stays on the page" {
  expect_words_on_page("Ada", [1, 9_000_000_000_000_000_001])
}

table Letter | glyph: Str {
  small      | "b"
  small_m    | "m"
  small_w    | "w"
  capital    | "O"
  capital_w  | "W"
  at_sign    | "@"
  percent    | "%"
  cyrillic   | "Ш"
  chinese    | "李"
}

type Length = Int where 1 <= it <= 90
type Words = List<(Letter, Length)> where 1 <= it.size <= 8
type Counts = List<Positive> where 2 <= it.size <= 4

fn spelled(words: Words) -> Text {
  words.map(((letter, length)) => letter.glyph.repeat(length)).join(" ")
}

test "any name and the labels of any counts stay on the page" (words: Words, counts: Counts) {
  expect_words_on_page(spelled(words), counts)
}

data Area { left: F64, top: F64, right: F64, bottom: F64 }

fn Area.overlaps(self, other: Area) -> Bool {
  @left < other.right and other.left < @right and @top < other.bottom and other.top < @bottom
}

table font_size(class: Str) -> F64 {
  "title"                  => 21.0
  "advice" or "warning"    => 15.0
  "heading"                => 14.0
  "tick" or "chosen-label" => 12.0
  else                     => 13.0
}

// What each piece of text and each plot's frame covers, on the page.
fn areas_of(page: [Element]) -> List<Area> {
  var areas = List<Area>(), origin = Place { x: 0.0, y: 0.0 }
  for element in page {
    if element.get("transform") is not none { origin = element.origin() }
    class = element.get("class") else ""
    if class == "frame" {
      (right, bottom) = (origin.x + element.number("width"), origin.y + element.number("height"))
      areas.push(Area { left: origin.x, top: origin.y, right, bottom })
    } else if element.tag.starts_with("text ") {
      areas.push(text_area(element, origin, font_size(class)))
    }
  }

  areas
}

fn text_area(element: Element, origin: Place, size: F64) -> Area {
  [x, y, dy] = ["x", "y", "dy"].map(name => {
    if element.get(name) is none { 0.0 } else { element.number(name) }
  }) else never

  width = text_width(element.text.replace("&amp;", "&"), size)
  left = origin.x + x - match element.get("text-anchor") else "start" {
    "middle" => width / 2.0
    "end" => width
    else => 0.0
  }

  baseline = origin.y + y + dy
  Area { left, top: baseline - 0.9 * size, right: left + width, bottom: baseline + 0.2 * size }
}

data Student { name: Text, timings: List<(Positive, Positive)> }

// Each student also has a run of 1,000 ns on `baseline` processors.
fn expect_readable_class(students: [Student], baseline: Positive = 1, limit: Limit? = none) {
  first: List<(Positive, Positive)> = [(baseline, 1000)]
  timed = students.flat_map(student => runs_of(student.name, first + student.timings))
  for table in summary.tables(experiments_of(timed), 80, limit) {
    picture = class_chart.svg(table)
    page = elements_of(picture)
    areas = areas_of(page)
    for at, area in areas {
      expect 0.0 <= area.left and area.right <= page[0].number("width")
      expect 0.0 <= area.top and area.bottom <= page[0].number("height")
      expect not areas[..at].any(earlier => earlier.overlaps(area))
    }

    for at, row in table.rows {
      lines = Plot(picture, "row-{at + 1}").all("text", "heading").map(line => line.text)
      expect lines.join("").replace(" ", "") == row.series().student.replace(" ", "")
    }
  }
}

test "thirty students fit on a class chart, with their whole names and nothing overlapping" {
  folder = each("", "handed-in/2027/WORKSHOP-WEEK-1/")
  expect_readable_class(List.filled_by(30, at => Student {
    name: "{folder}student {at}/runs.csv",
    timings: List.filled_by(at % 12 + 1, doublings => (2 << doublings, 600 / (doublings + 1) - at)),
  }))
}

test "the labels of very large counts fit on a class chart" {
  // The baseline's label is at a plot's left edge, and the largest count's at its right.
  timings: List<(Positive, Positive)> = [(9_000_000_000_000_000_001, each(1, 1000))]
  students = List.filled_by(5, at => Student { name: "s{at}", timings })
  expect_readable_class(students, each(1, 1_000_000_000_000_000_001))
}

test "a very large limit fits in a class chart's heading, whether or not it leaves a count" {
  students = [Student { name: "Ada", timings: [(9_000_000_000_000_000_001, 1)] }]
  limit: Limit = each(1_000_000_000_000_000_001, 8_000_000_000_000_000_001)
  expect_readable_class(students, 2_000_000_000_000_000_001, limit)
}

type Timings = List<(Positive, Positive)> where 1 <= it.size <= 4
type Class = List<(Words, Timings)> where 1 <= it.size <= 6

test "any students and any timings fit on a class chart, with any limit" (
  class: Class,
  limit: Limit?,
) {
  students = class.map(((words, timings)) => Student { name: spelled(words), timings })
  expect_readable_class(students)
  if limit is not none { expect_readable_class(students, limit: limit) }
}

test "the warning of a student whose name is all broad letters fits on a class chart" {
  expect_readable_class([Student { name: "@".repeat(70), timings: [(2, 1)] }])
}
