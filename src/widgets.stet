// The rows that several screens have.
import extra/term_ui as ui
import extra/tui { Run, Style }
import ./site { Vehicle }
import ./tiles { Tile }

// A part of a row that keeps its width. If there's too little room, the row's labels are shortened.
pub fn whole(text: Str, style: Style = Style {}) {
  ui.label(text, style: style, width: :fixed(tui.display_width(text)))
}

// A name or a task may be of any length, so it's what is shortened, and not the words around it.
pub data Phrase { before: Text = "", name: Text = "", after: Text = "" }

// A phrase with a vehicle's name and number in it. The number is never shortened.
pub fn naming(before: Str, vehicle: Vehicle, after: Str) -> Phrase {
  Phrase { before, name: vehicle.name, after: " {vehicle.number}{after}" }
}

pub fn phrase_row(phrase: Phrase, style: Style = Style {}) {
  ui.row(style: style, () => {
    whole(phrase.before)
    ui.label(phrase.name)
    whole(phrase.after)
  })
}

pub fn title_bar(title: Phrase, corner: Str) {
  ui.row(style: Style { reverse: true, bold: true }, () => {
    phrase_row(Phrase { ..title, before: " {title.before}" })
    ui.spacer()
    whole(" {corner} ")
  })
}

// Lists each key, and what it does.
pub fn key_line(keys: [(Str, Str)]) {
  var runs = List<Run>()
  for (key, effect) in keys {
    runs.push(Run { text: key, style: Style { color: :cyan, bold: true } })
    runs.push(Run { text: " {effect}  " })
  }

  tui.trim_row_end(edit runs)
  ui.styled_text(runs, wraps: false)
}

// Lists each tile, and what it stands for.
pub fn legend(entries: [(Tile, Str)]) {
  var runs = List<Run>()
  for (tile, meaning) in entries {
    runs.push(tile.run())
    runs.push(Run { text: " {meaning}  " })
  }

  tui.trim_row_end(edit runs)
  ui.styled_text(runs, wraps: false)
}
