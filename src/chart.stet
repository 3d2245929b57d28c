// Lays out an experiment's SVG: a title, the two plots, a legend and the findings.
import markup
import ./analysis { Analysis }
import ./panel
import ./wording

const style: Html = embed "chart_style.html"

const usual_width = 1060
const margin = 28
const speedup_left = 84
const efficiency_left = 602

// SVG doesn't wrap text, so each style has the number of small letters that fit across the page.
table TextStyle | columns: Int | line_height: Int {
  title         | 80           | 28
  advice        | 120          | 24
  warning       | 120          | 24
  finding       | 155          | 20
}

// The parts so far, stacked from the top down to `bottom`.
type Page { parts: List<Html> = [], bottom: Int = 14 }

pub fn svg(found: Analysis) -> Text {
  var page = Page {}
  page.add_text(:title, found.title())
  page.add_text(:advice, found.recommendation())
  for warning in found.crash_warnings() { page.add_text(:warning, warning) }
  page.add_plots(found)
  page.add_legend(found)
  for finding in found.findings() { page.add_text(:finding, finding) }

  width = max(usual_width, efficiency_left + panel.right_edge(found).ceil().to_int_clamped())
  height = page.bottom + 24
  document: Html = """
    <svg xmlns="http://www.w3.org/2000/svg" width="{width}" height="{height}" viewBox="0 0 {width} {height}" role="img">
    <title>{found.title()}</title>
    <desc>{found.recommendation()}</desc>
    {style}<rect width="{width}" height="{height}" fill="#ffffff"/>
    {page.parts}</svg>

    """
  document.xml()
}

fn Page.add_text(edit self, text_style: TextStyle, text: Str) {
  for line in wording.wrap(text, text_style.columns) {
    @bottom += text_style.line_height
    @parts.push("<text class=\"{text_style}\" x=\"{margin}\" y=\"{@bottom}\">{line}</text>\n")
  }
}

fn Page.add_plots(edit self, found: Analysis) {
  top = @bottom + 66
  @parts.push("""
    <g id="speedup" transform="translate({speedup_left} {top})">
    {panel.draw(found, :speedup)}</g>
    <g id="efficiency" transform="translate({efficiency_left} {top})">
    {panel.draw(found, :efficiency)}</g>

    """)
  @bottom = top + panel.height.to_int_clamped() + 44
}

// A symbol is 24 pixels wide, and `room` is for it and its label.
data LegendEntry { symbol: Html, label: Text, room: Int }

fn legend_entries(found: Analysis) -> List<LegendEntry> {
  var entries: List<LegendEntry> = [
    LegendEntry {
      symbol: `<path class="range" d="M6 -8h12m-6 0V8m-6 0h12"/><circle class="met" cx="12" r="3.5"/>`,
      label: "Median and range of repeats",
      room: 218,
    },
    LegendEntry {
      symbol: `<circle class="missed" cx="16" r="3.5"/>`,
      label: "Below target",
      room: 132,
    },
    LegendEntry { symbol: `<line class="ideal" x2="24"/>`, label: "Ideal", room: 88 },
    LegendEntry {
      symbol: `<line class="target" x2="24"/>`,
      label: "{found.target_text()} target",
      room: 126,
    },
  ]

  if found.fit is :fitted(_, _, _) {
    entries.push(LegendEntry {
      symbol: `<line class="model" x2="24"/>`,
      label: "Fitted model",
      room: 124,
    })
  }

  entries.push(LegendEntry {
    symbol: `<circle class="chosen" cx="14" r="8.5"/>`,
    label: "Recommended",
    room: 142,
  })

  if found.stops_paying() {
    swatch: Html = `<rect class="unpaid" y="-8" width="24" height="16"/>`
    entries.push(LegendEntry { symbol: swatch, label: "Stops paying", room: 130 })
  }

  if found.has_possible_crash() {
    entries.push(LegendEntry {
      symbol: panel.arrow(12.0, 10.0),
      label: "Over 200% efficient. Anything over 200% is drawn where 200% would be.",
      room: 470,
    })
  }

  entries
}

fn Page.add_legend(edit self, found: Analysis) {
  var left = margin
  for entry in legend_entries(found) {
    if left + entry.room > usual_width - margin {
      left = margin
      @bottom += 24
    }

    @parts.push("""
      <g transform="translate({left} {@bottom + 22})">{entry.symbol}<text x="30" y="4.5">{entry.label}</text></g>

      """)
    left += entry.room
  }

  @bottom += 42
}
