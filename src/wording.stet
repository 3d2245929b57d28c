// How numbers and names are written for people.
import big { Integer }
import printf
import unicode
import ./measurements { HalfNanoseconds }

pub fn processors(count: Int) -> Text {
  if count == 1 { "1 processor" } else { "{count.with_commas()} processors" }
}

pub fn fraction(numerator: Int, denominator: Int) -> Text {
  if denominator == 1 { return numerator.with_commas() }
  "{numerator.with_commas()}/{denominator.with_commas()}"
}

pub fn tenths_as_percent(tenths: Integer) -> Text {
  digits = tenths.decimal().pad_start(2, '0')
  "{digits[..digits.size - 1]}.{digits[digits.size - 1..]}%"
}

pub fn percent(share: F64) -> Text { "{(100.0 * share).to_fixed(1)}%" }

// Rounds a number that isn't negative to this many significant digits, or to a whole number.
pub fn significant(number: F64, digits: Int = 4) -> Text {
  if number == 0.0 { return "0" }
  places = (F64(digits - 1) - number.log10().floor()).to_int_clamped(0, 20)
  number.to_fixed(places).without_trailing_zeros().with_commas()
}

pub fn seconds(time: HalfNanoseconds) -> Text { significant(measurements.seconds(time)) }

// Like `significant`, but with an exponent where that would be too long for an axis.
pub fn compact(number: F64) -> Text {
  // Around 1, an axis can be so short that its labels differ only in the fifth decimal place.
  if 0.5 <= number < 2.0 { return significant(number, digits: 6) }
  if number == 0.0 or 1e-4 <= number < 1e7 { return significant(number) }
  exponent = number.log10().floor()
  "{significant(number / F64(10).pow(exponent))}e{exponent}"
}

// A count is only shortened if no digit is lost, since a rounded one is a count that nobody ran.
pub fn compact_count(count: Int) -> Text {
  if "{count}".trim_chars("0").size <= 4 { compact(F64(count)) } else { count.with_commas() }
}

// Breaks text into lines at its spaces. A word that's longer than a line is cut short.
pub fn wrap(text: Str, columns: Int) -> List<Text> {
  var lines = List<Text>()
  for whole_word in text.words() {
    word = shortened(whole_word, columns)
    if edit lines.last() is some(line) and printed_width("{line} {word}") <= columns {
      line.add(" {word}")
    } else {
      lines.push(word)
    }
  }

  lines
}

// Like `wrap`, but a long word goes on to the next line, since paths may differ only near the end.
pub fn wrap_in_full(text: Str, columns: Int) -> List<Text> {
  var pieces = List<Text>()
  for word in printf.replace_control_chars(text).words() {
    var piece = ""
    for character in unicode.graphemes(word) {
      if printed_width(piece + character) > columns { pieces.push(replace(edit piece, "")) }
      piece.add(character)
    }

    pieces.push(piece)
  }

  wrap(pieces.join(" "), columns)
}

fn shortened(word: Str, columns: Int) -> Text {
  var short = unicode.truncate(word, columns), room = columns
  while printed_width(short) > columns {
    room -= 1
    short = unicode.truncate(short, room)
  }

  short
}

// A column is as wide as a small letter such as b, and a broad character can take two thirds more.
fn printed_width(text: Str) -> Int {
  broad = text.char_list().count(c => {
    c is 'A'..='Z' | 'm' | 'w' | '@' | '%' | '&' or (Int(c) > 127 and unicode.char_width(c) == 1)
  })

  unicode.display_width(text) + (2 * broad).ceil_div(3)
}

// The names come from the file, so they mustn't be able to control a terminal.
pub fn series_prefix(series: [Text]) -> Text {
  if series.is_empty() { "" } else { "{printf.replace_control_chars(series.join(", "))}: " }
}

// What a message about one of the files begins with.
pub fn file_prefix(path: Str, file_count: Int) -> Text {
  if file_count > 1 { "{path}: " } else { "" }
}

expect processors(1) == "1 processor" and processors(1024) == "1,024 processors"
expect fraction(1000, 1) == "1,000" and fraction(1000, 3) == "1,000/3"
expect [0, 7, 1000].map(n => tenths_as_percent(Integer.from_int(n))) == ["0.0%", "0.7%", "100.0%"]

expect [0.0, 1.5e-9, 12.3456, 100.0, 123456.7].map(x => significant(x))
  == ["0", "0.0000000015", "12.35", "100", "123,457"]

expect series_prefix(["A\u{1b}da", "machine x"]) == "A\u{fffd}da, machine x: "

expect [0.25, 1_048_576.0, 2.5e12, 1e-9].map(x => compact(x))
  == ["0.25", "1,048,576", "2.5e12", "1e-9"]

expect [0.99995, 1.0002].map(x => compact(x)) == ["0.99995", "1.0002"]
expect [64, 10_649_600, 20_000_000].map(n => compact_count(n)) == ["64", "10,649,600", "2e7"]

expect wrap("to be or not extraordinary", 8) == ["to be or", "not", "extrao…"]
expect wrap("TO BE OR", 8) == ["TO BE", "OR"]
expect wrap_in_full("in/ada/runs.csv b\u{1b}", 7) == ["in/ada/", "runs.cs", "v b\u{fffd}"]
