// Lays out an experiment's chart, with its two plots and its findings. Lengths are in pixels.
import ./analysis { Analysis }
import ./experiment_words
import ./legend
import ./page { Page }
import ./panel { PlotSize }

const speedup_left = 84
const efficiency_left = 602
const room_above_plots = 66  // For their headings and the recommended count's label.
const room_below_plots = 44  // For the counts and their caption.

pub fn svg(found: Analysis) -> Text {
  (title, advice) = (experiment_words.title(found), experiment_words.recommendation(found))
  var page = Page()
  page.add_text(:title, title)
  page.add_text(:advice, advice)
  for warning in experiment_words.crash_warnings(found) { page.add_text(:warning, warning) }
  add_plots(edit page, found)
  page.add_legend(legend.of_experiment(found))
  for finding in experiment_words.findings(found) { page.add_text(:finding, finding) }

  plot_width = PlotSize.full.width + panel.overhang_on_right(found)
  page.document(title, advice, efficiency_left + plot_width.ceil().to_int_clamped())
}

fn add_plots(edit page: Page, found: Analysis) {
  top = page.bottom + room_above_plots
  page.add_plot("speedup", speedup_left, top, panel.draw(found, :speedup))
  page.add_plot("efficiency", efficiency_left, top, panel.draw(found, :efficiency))
  page.extend_to(top + PlotSize.full.height.to_int_clamped() + room_below_plots)
}
