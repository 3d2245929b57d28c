// Reads a plot back from its SVG as a person would, taking each value from the axes' labels. It
// uses none of the program's code.

// Places are written to a tenth of a pixel, and a reading can extend that error past the labels.
const tolerance_in_pixels = 0.5

// An element's start tag, and the text that follows it.
pub data Element { tag: Text, text: Text }

pub data Place { x: F64, y: F64 }
pub data Tick { text: Text, value: F64, pixel: F64 }
pub data Bar { x: F64, from: F64, to: F64 }
pub data Dot { place: Place, is_met: Bool, bar: Bar?, arrow: Place?, tooltip: Text }

pub data Plot { elements: List<Element>, is_logarithmic: Bool }

pub fn elements_of(source: Str) -> List<Element> {
  source.split('<').list()[1..].filter_map(part => {
    (tag, text) = part.cut('>')
    Element { tag, text: try text }
  })
}

pub fn Element.get(self, name: Str) -> Str? { (try @tag.cut_text(" {name}=\"").1).cut('"').0 }

pub fn Element.number(self, name: Str) -> F64 { number_in(@get(name) else panic("no {name}")) }

pub fn Element.center(self) -> Place { Place { x: @number("cx"), y: @number("cy") } }

// Where a group's origin is on the page.
pub fn Element.origin(self) -> Place {
  move = @get("transform") else panic("a group isn't placed")
  place_in(move.trim_prefix("translate(").trim_suffix(")"))
}

pub fn of_class(elements: [Element], class: Str) -> List<Element> {
  elements.filter(element => element.get("class") == class)
}

// The groups that hold the plots, in order.
pub fn plot_groups(page: [Element]) -> List<Element> {
  page.filter(element => element.get("id") is not none)
}

fn place_in(pair: Str) -> Place {
  [x, y] =
    pair.replace(",", " ").words().map(word => number_in(word)) else panic("{pair} isn't a place")
  Place { x, y }
}

fn number_in(text: Str) -> F64 {
  text.replace(",", "").to_float() else panic("{text} isn't a number")
}

// `id` is "speedup", "efficiency" or, on a class chart, "row-1" and so on.
pub fn Plot.new(picture: Str, id: Str) -> Plot {
  after_start = picture.cut_text("<g id=\"{id}\"").1 else panic("the plot is missing")
  source = after_start.cut_text("<g id=").0.cut_text("<g transform=").0
  Plot { elements: elements_of(source), is_logarithmic: id == "speedup" }
}

pub fn Plot.all(self, name: Str, class: Str) -> List<Element> {
  of_class(@elements, class).filter(element => element.tag.starts_with("{name} "))
}

pub fn Plot.only(self, name: Str, class: Str) -> Element {
  [found] = @all(name, class) else panic("there should be one {name} of class {class}")
  found
}

// The labels under the plot, from left to right.
pub fn Plot.count_ticks(self) -> List<Tick> {
  @all("text", "tick")
    .filter(label => label.get("text-anchor") == "middle")
    .map(label => Tick { text: label.text, value: number_in(label.text), pixel: label.number("x") })
    .sorted_by(tick => tick.pixel)
}

// The labels beside the plot, from the bottom up.
pub fn Plot.value_ticks(self) -> List<Tick> {
  unit = if @is_logarithmic { "×" } else { "%" }
  @all("text", "tick")
    .filter(label => label.get("text-anchor") == "end")
    .map(label => {
      digits = label.text.strip_suffix(unit) else panic("{label.text} has the wrong unit")
      Tick { text: label.text, value: number_in(digits), pixel: label.number("y") }
    })
    .sorted_by(tick => -tick.pixel)
}

// Whether a mark at height `y` reads as `value`.
pub fn Plot.reads_as(self, y: F64, value: F64) -> Bool {
  y.is_near(@y_of(value), tolerance_in_pixels)
}

// Whether a mark at height `y` reads as `value` or less.
pub fn Plot.reads_at_most(self, y: F64, value: F64) -> Bool {
  y >= @y_of(value) - tolerance_in_pixels
}

// Where `value` would be, going by the lowest and highest labels.
fn Plot.y_of(self, value: F64) -> F64 {
  ticks = @value_ticks()
  (low, high) = (ticks[0], ticks[ticks.size - 1])
  share = if @is_logarithmic {
    (value / low.value).ln() / (high.value / low.value).ln()
  } else {
    (value - low.value) / (high.value - low.value)
  }

  low.pixel + share * (high.pixel - low.pixel)
}

pub fn Plot.line(self, class: Str) -> List<Place> {
  (@only("polyline", class).get("points") else panic("no points")).words()
    .map(pair => place_in(pair))
}

// Each dot comes after its tooltip, its bar and its arrow.
pub fn Plot.dots(self) -> List<Dot> {
  var dots = List<Dot>(), tooltip = "", bar: Bar? = none, arrow: Place? = none
  for element in @elements {
    class = element.get("class") else ""
    if element.tag == "title" { tooltip = element.text }
    if class == "range" { bar = bar_of(element) }
    if class == "arrow" { arrow = start_of(element) }
    if class == "met" or class == "missed" {
      (place, is_met) = (element.center(), class == "met")
      dots.push(Dot { place, is_met, bar: bar.take(), arrow: arrow.take(), tooltip })
    }
  }

  dots
}

fn start_of(path: Element) -> Place {
  outline = path.get("d") else panic("no outline")
  place_in(outline.trim_prefix("M").cut('m').0)
}

fn bar_of(path: Element) -> Bar {
  outline = path.get("d") else panic("no outline")
  [x, from, to] = outline
      .replace("m-6 0h12", "")
      .replace("m-6 0V", " ")
      .trim_prefix("M")
      .words()
      .list()
    else panic("{outline} isn't a bar")
  Bar { x: number_in(x), from: number_in(from), to: number_in(to) }
}
