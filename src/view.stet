// Chooses the screen to show.
import extra/term_ui as ui
import ./app { App }
import ./briefing_screen
import ./replay_screen
import ./review_screen
import ./walk_screen

// This runs again after every key or timer, so change the state only inside a handler, such as
// `if ui.is_pressed(…)` or `if ui.every(…)`.
pub fn show(edit app: App) {
  match app.screen {
    :briefing => briefing_screen.show(edit app)
    :walk => walk_screen.show(edit app)
    :replay => replay_screen.show(edit app)
    :review => review_screen.show(edit app)
  }

  if ui.is_pressed(:char('q')) { ui.quit() }
}

// One pass of her screens, in the form that `ui.run` takes.
pub fn pass(edit app: App, edit provider: ui.ViewProvider) {
  with ui.View = edit provider { show(edit app) }
}
