// Checks that no words run off the edge of a chart, where they would be cut off.
import ./analysis { Analysis }
import ./chart
import ./experiments
import ./measurements
import ./plot_reader { Plot, elements_of }
import ./runs { Positive, Run, Series, Setup }

// In thousandths of the font's size, from Arial Bold. A row for many characters has their widest.
table character_width(c: Char) -> Int {
  ' ' or ','  => 278
  '0'..='9'   => 556
  'w'         => 778
  'm' or '%'  => 889
  'W'         => 944
  'M'         => 833
  'A'..='Z'   => 778
  '@'         => 975
  'Ш' or '李' => 1005
  else        => 611
}

fn text_width(text: Str, font_size: F64) -> F64 {
  font_size * F64(text.char_list().sum(c => character_width(c))) / 1000.0
}

fn expect_words_on_page(student: Str, counts: [Positive]) {
  timed = counts.map(processors => {
    Run { setup: Setup { series: Series { student }, size: 8, processors }, nanoseconds: 1 }
  })

  for experiment in experiments.sort(measurements.gather(timed)).experiments {
    picture = chart.svg(Analysis(experiment, 80))
    page = elements_of(picture)
    page_width = page[0].number("width")
    for line in page.filter(element => element.get("class") == "title") {
      expect line.number("x") + text_width(line.text, 21.0) <= page_width
    }

    for group in page.filter(element => element.get("id") is not none) {
      id = group.get("id") else never
      move = (group.get("transform") else panic("a plot isn't placed")).trim_prefix("translate(")
      left = move.cut(' ').0.to_float() else panic("not a number")
      for tick in Plot(picture, id).count_ticks() {
        half = text_width(tick.text, 12.0) / 2.0
        expect half <= left + tick.pixel <= page_width - half
      }
    }
  }
}

test "a long title in capitals stays on the page" {
  expect_words_on_page(
    "WOLFGANG AMADEUS MOZART, machine AWS HPC7G.16XLARGE GRAVITON3E WOMBAT NODE WEST",
    [1, 2],
  )
}

test "so does the label of a very large count" {
  expect_words_on_page("Ada", [1, 9_000_000_000_000_000_001])
}

table Letter | glyph: Str {
  small      | "b"
  small_m    | "m"
  small_w    | "w"
  capital    | "O"
  capital_w  | "W"
  at_sign    | "@"
  percent    | "%"
  cyrillic   | "Ш"
  chinese    | "李"
}

type Length = Int where 1 <= it <= 90
type Words = List<(Letter, Length)> where 1 <= it.size <= 8
type Counts = List<Positive> where 2 <= it.size <= 4

test "so do any name and any counts" (words: Words, counts: Counts) {
  name = words.map(((letter, length)) => letter.glyph.repeat(length)).join(" ")
  expect_words_on_page(name, counts)
}
