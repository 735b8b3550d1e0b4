// The instructor's list of the walks in a record, from which he opens their reviews.
import extra/term_ui as ui
import extra/tui { Style }
import ./browser { Browser }
import ./record { Record }
import ./view
import ./widgets { Phrase, key_line, title_bar }

// One pass of his screens, in the form that `ui.run` takes.
pub fn pass(edit browser: Browser, edit provider: ui.ViewProvider) {
  with ui.View = edit provider { show(edit browser) }
}

fn show(edit browser: Browser) {
  if edit browser.opened is some(app) {
    // In a replay, Esc goes back only as far as the review.
    is_reviewing = app.screen is :review
    view.show(edit app)
    if is_reviewing and ui.is_pressed(:escape) { browser.opened = none }
    return
  }

  record = copy browser.record
  title_bar(Phrase { name: record.site.name }, corner: record.walks.size.with_noun("walk", "walks"))
  ui.with_size((columns, _) => {
    browser.selected = ui.list(
      "walks",
      record.walks.size,
      browser.selected,
      attempt => walk_row(record, attempt, columns),
    )
  })

  ui.separator()
  ui.label(record.standing().line(), style: Style { bold: true })
  key_line([("↑↓", "choose"), ("enter", "review"), ("q", "quit")])
  if ui.is_pressed(:enter) { browser.open_selected() }
  if ui.is_pressed(:char('q')) { ui.quit() }
}

// A mark that doesn't fit beside its walk's time goes below it.
fn walk_row(record: Record, attempt: Size, columns: Int) {
  line = record.walk_line(attempt)
  ui.text(if line.size <= columns { line } else { line.replace(": ", ":\n  ") }, style: Style {
    color: if record.walks[attempt].mark.is_pass() { :green } else { :red },
  })
}
