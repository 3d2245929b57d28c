// An SVG page, whose parts are stacked from the top down. Lengths are in pixels.
import markup
import ./legend
import ./wording

const style: Html = embed "chart_style.html"

const usual_width = 1060
pub const side_margin = 28
const top_margin = 14
const bottom_margin = 24

const room_above_legend = 22  // Down to the middle of its first line.
const legend_line_height = 24
const room_below_legend = 20  // From the middle of its last line.

// SVG doesn't wrap text, so `columns` is the number of small letters that fit on a line. Styles
// with a student's name in a class keep it whole. A name may be all broad letters, so fewer fit on
// a line than of a warning's own words.
pub table TextStyle | class: Str | columns: Int | line_height: Int | keeps_long_words: Bool {
  title             | "title"    | 80           | 28               | false
  advice            | "advice"   | 120          | 24               | false
  warning           | "warning"  | 120          | 24               | false
  finding           | "finding"  | 155          | 20               | false
  named_warning     | "warning"  | 109          | 24               | true
  name_above_plot   | "heading"  | 25           | 18               | true
}

pub fn TextStyle.lines(self, text: Str) -> List<Text> {
  if @keeps_long_words {
    wording.wrap_in_full(text, @columns)
  } else {
    wording.wrap(text, @columns)
  }
}

// The parts so far, which reach down to `bottom`.
pub type Page { parts: List<Html> = [], pub readonly bottom: Int = top_margin }

pub fn Page.new() -> Page { Page {} }

pub fn Page.add_text(edit self, text_style: TextStyle, text: Str) {
  for line in text_style.lines(text) {
    @bottom += text_style.line_height
    @parts.push(
      "<text class=\"{text_style.class}\" x=\"{side_margin}\" y=\"{@bottom}\">{line}</text>\n"
    )
  }
}

// Adds a plot with its top left corner at this place. It leaves `bottom` for `extend_to` to move,
// since plots stand side by side.
pub fn Page.add_plot(edit self, id: Str, left: Int, top: Int, plot: Html) {
  @parts.push("<g id=\"{id}\" transform=\"translate({left} {top})\">\n{plot}</g>\n")
}

pub fn Page.extend_to(edit self, bottom: Int) { @bottom = bottom }

pub fn Page.add_legend(edit self, entries: [legend.Entry]) {
  var left = side_margin
  @bottom += room_above_legend
  for entry in entries {
    if left + entry.room > usual_width - side_margin {
      left = side_margin
      @bottom += legend_line_height
    }

    @parts.push("<g transform=\"translate({left} {@bottom})\">{entry.draw()}</g>\n")
    left += entry.room
  }

  @bottom += room_below_legend
}

// The page only widens if its plots need it to.
pub fn Page.document(self, title: Str, description: Str, plots_right: Int) -> Text {
  (width, height) = (max(usual_width, plots_right), @bottom + bottom_margin)
  document: Html = """
    <svg xmlns="http://www.w3.org/2000/svg" width="{width}" height="{height}" viewBox="0 0 {width} {height}" role="img">
    <title>{title}</title>
    <desc>{description}</desc>
    {style}<rect width="{width}" height="{height}" fill="#ffffff"/>
    {@parts}</svg>

    """
  document.xml()
}
