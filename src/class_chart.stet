// Lays out a class table's chart, with a small plot for each row. Lengths are in pixels.
import markup
import ./class_words
import ./experiment_words
import ./legend
import ./page { Page, TextStyle, side_margin }
import ./panel { PlotSize }
import ./summary { ClassTable }

const plots_across = 4
const usual_gap = 56         // Between the plots, which leaves room for the efficiency labels.
const room_above_plots = 28  // Besides the lines of the names.
const room_below_plots = 30  // For the counts.
const name_above_frame = 26  // Its last line has to clear the recommended count's label.
const name_style = TextStyle.name_above_plot

pub fn svg(table: ClassTable) -> Text {
  overhang =
    table.rows.map(row => panel.overhang_on_either_side(row)).max() else panic("a table has rows")
  gap = max(usual_gap, (2.0 * overhang).ceil().to_int_clamped())

  (title, subtitle) = (class_words.title(table), class_words.subtitle(table))
  var page = Page()
  page.add_text(:title, title)
  page.add_text(:advice, subtitle)
  if not table.has_advice() {
    page.add_text(:advice, experiment_words.nothing_within_limit)
  }

  for warning in class_words.crash_warnings(table) { page.add_text(:named_warning, warning) }
  page.add_text(:finding, "Each plot shows efficiency against processors (log scale).")
  page.add_legend(legend.of_class(table))
  add_grid(edit page, table, gap)

  page.document(title, subtitle, grid_left(plots_across, gap) - gap / 2)
}

fn grid_left(column: Int, gap: Int) -> Int {
  side_margin / 2 + gap + column * (PlotSize.small.width.to_int_clamped() + gap)
}

// Each line of plots is lowered to make room for the longest name above it.
fn add_grid(edit page: Page, table: ClassTable, gap: Int) {
  plots = panel.draw_small(table.rows)
  names = table.rows.map(row => name_style.lines(row.series().student))
  for first in 0..plots.size by plots_across {
    end = min(first + plots_across, plots.size)
    name_lines = names[first..end].map(name => name.size).max() else never
    top = page.bottom + name_lines * name_style.line_height + room_above_plots
    for at in first..end {
      named: Html = "{draw_name(names[at])}{plots[at]}"
      page.add_plot("row-{at + 1}", grid_left(at - first, gap), top, named)
    }

    page.extend_to(top + PlotSize.small.height.to_int_clamped() + room_below_plots)
  }
}

fn draw_name(lines: [Text]) -> Html {
  Html.join(List.filled_by(lines.size, at => {
    y = -name_above_frame - name_style.line_height * (lines.size - 1 - at)
    line: Html = "<text class=\"{name_style.class}\" y=\"{y}\">{lines[at]}</text>\n"
    line
  }))
}
