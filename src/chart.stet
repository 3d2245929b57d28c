// Lays out an experiment's SVG, with its two plots and its findings, and a class table's, with a
// small plot for each row.
import markup
import ./analysis { Analysis }
import ./class_words
import ./experiment_words
import ./legend
import ./panel
import ./summary { ClassTable }
import ./wording

const style: Html = embed "chart_style.html"

const usual_width = 1060
const margin = 28
const speedup_left = 84
const efficiency_left = 602

const plots_across = 4
const usual_gap = 56  // Between small plots, which leaves room for the efficiency labels.
const name_columns = 25
const name_line_height = 18

// A name may be all broad letters, so fewer fit on a line than of a warning's own words.
const named_warning_columns = 109

// SVG doesn't wrap text, so each style has the number of small letters that fit across the page.
table TextStyle | columns: Int | line_height: Int {
  title         | 80           | 28
  advice        | 120          | 24
  warning       | 120          | 24
  finding       | 155          | 20
}

// The parts so far, stacked from the top down to `bottom`.
type Page { parts: List<Html> = [], bottom: Int = 14 }

pub fn svg(found: Analysis) -> Text {
  var page = Page {}
  page.add_text(:title, experiment_words.title(found))
  page.add_text(:advice, experiment_words.recommendation(found))
  for warning in experiment_words.crash_warnings(found) { page.add_text(:warning, warning) }
  page.add_plots(found)
  page.add_legend(legend.of_experiment(found))
  for finding in experiment_words.findings(found) { page.add_text(:finding, finding) }

  width = max(usual_width, efficiency_left + panel.right_edge(found).ceil().to_int_clamped())
  page.document(experiment_words.title(found), experiment_words.recommendation(found), width)
}

pub fn class_svg(table: ClassTable) -> Text {
  overhang = table.rows.map(row => panel.overhang(row)).max() else panic("a table has rows")
  gap = max(usual_gap, (2.0 * overhang).ceil().to_int_clamped())

  var page = Page {}
  page.add_text(:title, class_words.title(table))
  page.add_text(:advice, class_words.subtitle(table))
  if not table.has_advice() {
    page.add_text(:advice, experiment_words.nothing_within_limit)
  }

  for warning in class_words.crash_warnings(table) {
    page.add_lines(:warning, wording.wrap_in_full(warning, named_warning_columns))
  }

  page.add_text(:finding, "Each plot shows efficiency against processors (log scale).")
  page.add_legend(legend.of_class(table))
  page.add_grid(table, gap)

  width = max(usual_width, grid_left(plots_across, gap) - gap / 2)
  page.document(class_words.title(table), class_words.subtitle(table), width)
}

fn Page.document(self, title: Str, description: Str, width: Int) -> Text {
  height = @bottom + 24
  document: Html = """
    <svg xmlns="http://www.w3.org/2000/svg" width="{width}" height="{height}" viewBox="0 0 {width} {height}" role="img">
    <title>{title}</title>
    <desc>{description}</desc>
    {style}<rect width="{width}" height="{height}" fill="#ffffff"/>
    {@parts}</svg>

    """
  document.xml()
}

fn Page.add_text(edit self, text_style: TextStyle, text: Str) {
  @add_lines(text_style, wording.wrap(text, text_style.columns))
}

fn Page.add_lines(edit self, text_style: TextStyle, lines: [Text]) {
  for line in lines {
    @bottom += text_style.line_height
    @parts.push("<text class=\"{text_style}\" x=\"{margin}\" y=\"{@bottom}\">{line}</text>\n")
  }
}

fn Page.add_plots(edit self, found: Analysis) {
  top = @bottom + 66
  @parts.push("""
    <g id="speedup" transform="translate({speedup_left} {top})">
    {panel.draw(found, :speedup)}</g>
    <g id="efficiency" transform="translate({efficiency_left} {top})">
    {panel.draw(found, :efficiency)}</g>

    """)
  @bottom = top + panel.height.to_int_clamped() + 44
}

fn grid_left(column: Int, gap: Int) -> Int {
  margin / 2 + gap + column * (panel.small_width.to_int_clamped() + gap)
}

// Each line of plots is lowered to make room for the longest name above it.
fn Page.add_grid(edit self, table: ClassTable, gap: Int) {
  plots = panel.draw_small(table.rows)
  names = table.rows.map(row => wording.wrap_in_full(row.series().student, name_columns))
  for first in 0..plots.size by plots_across {
    end = min(first + plots_across, plots.size)
    name_lines = names[first..end].map(name => name.size).max() else never
    top = @bottom + name_lines * name_line_height + 28
    for at in first..end {
      @parts.push("""
        <g id="row-{at + 1}" transform="translate({grid_left(at - first, gap)} {top})">
        {name_above_plot(names[at])}{plots[at]}</g>

        """)
    }

    @bottom = top + panel.small_height.to_int_clamped() + 30
  }
}

fn name_above_plot(lines: [Text]) -> Html {
  Html.join(List.filled_by(lines.size, at => {
    y = -26 - name_line_height * (lines.size - 1 - at)
    line: Html = "<text class=\"heading\" y=\"{y}\">{lines[at]}</text>\n"
    line
  }))
}

fn Page.add_legend(edit self, entries: [legend.Entry]) {
  var left = margin
  for entry in entries {
    if left + entry.room > usual_width - margin {
      left = margin
      @bottom += 24
    }

    @parts.push("""
      <g transform="translate({left} {@bottom + 22})">{entry.symbol}<text x="30" y="4.5">{entry.label}</text></g>

      """)
    left += entry.room
  }

  @bottom += 42
}
