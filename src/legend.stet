// Says which marks each kind of chart explains. The classes are styled in chart_style.html.
import markup
import ./analysis { Analysis }
import ./experiment_words
import ./panel
import ./summary { ClassTable }

// A symbol is 24 pixels wide, and its middle is at height zero, as is the label's.
const label_left = 30
const label_baseline = 4.5

// `room` is the width that's left for the symbol and its label.
pub type Entry { symbol: Html, label: Text, pub readonly room: Int }

pub fn Entry.draw(self) -> Html {
  "{@symbol}<text x=\"{label_left}\" y=\"{label_baseline}\">{@label}</text>"
}

pub fn of_experiment(found: Analysis) -> List<Entry> {
  var entries = on_every_chart(found)
  if found.fit is :fitted(_, _, _) { entries.push(fitted_model()) }
  if found.recommended is not none { entries.push(recommended()) }
  if found.stops_paying() { entries.push(stops_paying()) }
  if found.has_possible_crash() { entries.push(over_200_percent()) }
  entries
}

pub fn of_class(table: ClassTable) -> List<Entry> {
  var entries = on_every_chart(table.rows[0])
  if table.has_advice() { entries.push(recommended()) }
  if table.rows.any(row => row.has_possible_crash()) { entries.push(over_200_percent()) }
  entries
}

fn on_every_chart(found: Analysis) -> List<Entry> {
  [
    Entry {
      symbol: `<path class="range" d="M6 -8h12m-6 0V8m-6 0h12"/><circle class="met" cx="12" r="3.5"/>`,
      label: "Median and range of repeats",
      room: 218,
    },
    Entry { symbol: `<circle class="missed" cx="16" r="3.5"/>`, label: "Below target", room: 132 },
    Entry { symbol: `<line class="ideal" x2="24"/>`, label: "Ideal", room: 88 },
    Entry {
      symbol: `<line class="target" x2="24"/>`,
      label: "{experiment_words.target_text(found)} target",
      room: 126,
    },
  ]
}

fn fitted_model() -> Entry {
  Entry { symbol: `<line class="model" x2="24"/>`, label: "Fitted model", room: 124 }
}

fn recommended() -> Entry {
  Entry { symbol: `<circle class="chosen" cx="14" r="8.5"/>`, label: "Recommended", room: 142 }
}

fn stops_paying() -> Entry {
  swatch: Html = `<rect class="unpaid" y="-8" width="24" height="16"/>`
  Entry { symbol: swatch, label: "Stops paying", room: 130 }
}

fn over_200_percent() -> Entry {
  Entry {
    symbol: panel.arrow(12.0, 10.0),
    label: "Over 200% efficient. Anything over 200% is drawn where 200% would be.",
    room: 470,
  }
}
