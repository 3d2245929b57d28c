// Maps values to pixels, and chooses round values to label.

pub type Scale = linear | logarithmic

// `low` is drawn at the pixel `start`, and `high` at `end`.
pub type Axis { scale: Scale, low: F64, high: F64, start: F64, end: F64 }

// The share of an axis that's left clear beyond its outermost value.
const margin = 0.06
const most_ticks = 8.0

// An axis with room around all of `values`, which are above zero.
pub fn Axis.logarithmic(values: [F64], start: F64, end: F64) -> Axis {
  require not values.is_empty()

  least = values.min() else never
  most = values.max() else never

  // The floor keeps the axis from having no length when the values are equal as floats.
  room = max((most / least).pow(margin), 1.0001)
  Axis { scale: :logarithmic, low: least / room, high: most * room, start, end }
}

// An axis from zero, with room above all of `values`.
pub fn Axis.from_zero(values: [F64], start: F64, end: F64) -> Axis {
  require not values.is_empty()

  most = values.max() else never
  Axis { scale: :linear, low: 0.0, high: most * (1.0 + margin), start, end }
}

pub fn Axis.pixel(self, value: F64) -> F64 {
  share = match @scale {
    :linear => (value - @low) / (@high - @low)
    :logarithmic => (value / @low).ln() / (@high / @low).ln()
  }

  (@start + share * (@end - @start)).round_to(1)
}

pub fn Axis.ticks(self) -> List<F64> {
  if @scale is :linear or @high < 5.0 * @low { return @even_ticks() }
  @power_ticks(if @high < 4096.0 * @low { 2.0 } else { 10.0 })
}

// Multiples of 1, 2 or 5 times a power of ten.
fn Axis.even_ticks(self) -> List<F64> {
  least_step = (@high - @low) / most_ticks
  unit = F64(10).pow(least_step.log10().floor())
  step = unit * ([1.0, 2.0, 5.0].first_where(times => unit * times >= least_step) else 10.0)
  multiples(step, @low, @high)
}

fn Axis.power_ticks(self, base: F64) -> List<F64> {
  (lowest, highest) = (@low.ln() / base.ln(), @high.ln() / base.ln())
  step = ((highest - lowest) / most_ticks).ceil()
  multiples(step, lowest, highest).map(exponent => base.pow(exponent))
}

fn multiples(step: F64, low: F64, high: F64) -> List<F64> {
  var found = List<F64>(), times = (low / step).ceil()
  while times * step <= high {
    found.push(times * step)
    times += 1.0
  }

  found
}

pub data Label { text: Text, center: F64, width: F64 }

// Keeps each label that's clear of those kept before it, so list the important ones first.
pub fn without_overlaps(labels: [Label]) -> List<Label> {
  var kept = List<Label>()
  for label in labels {
    if kept.all(other => (other.center - label.center).abs() >= (other.width + label.width) / 2.0) {
      kept.push(label)
    }
  }

  kept
}
