// The rows that several screens have.
import extra/term_ui as ui
import extra/tui { Run, Style }
import ./tiles { Tile }

pub fn title_bar(title: Str, corner: Str) {
  ui.row(style: Style { reverse: true, bold: true }, () => {
    ui.label(" {title}", width: :fill)
    ui.label(" {corner} ")
  })
}

// Lists each key, and what it does.
pub fn key_line(keys: [(Str, Str)]) {
  var runs = List<Run>()
  for (key, effect) in keys {
    runs.push(Run { text: key, style: Style { color: :cyan, bold: true } })
    runs.push(Run { text: " {effect}  " })
  }

  tui.trim_row_end(edit runs)
  ui.styled_text(runs, wraps: false)
}

// Lists each tile, and what it stands for.
pub fn legend(entries: [(Tile, Str)]) {
  var runs = List<Run>()
  for (tile, meaning) in entries {
    runs.push(tile.run())
    runs.push(Run { text: " {meaning}  " })
  }

  tui.trim_row_end(edit runs)
  ui.styled_text(runs, wraps: false)
}
