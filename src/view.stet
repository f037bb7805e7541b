// What the screen shows, and what each key does.
import extra/term_ui as ui
import extra/tui { Style }
import ./analysis { Analysis }
import ./summary { Emphasis }

table emphasis_style(emphasis: Emphasis) -> Style {
  :alarm     => Style { color: :red, bold: true }
  :all_clear => Style { color: :green, bold: true }
  :caution   => Style { color: :yellow }
  :plain     => Style {}
}

pub fn show(found: Analysis) {
  for line in summary.lines(found) { ui.text(line.text, style: emphasis_style(line.emphasis)) }
  if ui.is_pressed(:char('q')) { ui.quit() }
}
