// Refuses a row whose quotes may hide other runs.
import csv
import unicode
import ./cells
import ./rows { Rows }

const line_breaks = ascii_set("\r\n")

// Two stray quotes, such as ditto marks, are valid CSV for one cell that holds every line between
// them. Those lines may be mistyped in any other way too, so one figure is enough to refuse it.
pub fn refuse_hidden_runs(reader: Rows) {
  if reader.cells().any(text => may_hide_run(text, reader.separator)) {
    fail reader.refusal(
      "a quote takes in the runs on later lines, or a note of several lines has a number on its own"
    )
  }
}

fn may_hide_run(text: Str, separator: csv.Separator) -> Bool {
  if text.find_in(line_breaks) is none { return false }
  between = "{Char(separator)}"
  text.split_in(line_breaks).any(line => {
    line.split_text(between).any(piece => cells.is_figure(unicode.trim(piece)))
  })
}
