// The top and bottom rows, which every screen has.
import extra/term_ui as ui
import extra/tui { Run, Style }

pub fn title_bar(title: Str, corner: Str) {
  ui.row(style: Style { reverse: true, bold: true }, () => {
    ui.label(" {title}", width: :fill)
    ui.label(" {corner} ")
  })
}

// Lists each key, and what it does.
pub fn key_line(keys: [(Str, Str)]) {
  var runs = List<Run>()
  for (key, effect) in keys {
    runs.push(Run { text: key, style: Style { color: :cyan, bold: true } })
    runs.push(Run { text: " {effect}  " })
  }

  tui.trim_row_end(edit runs)
  ui.styled_text(runs, wraps: false)
}
