// The screen on which the trainee walks.
import extra/term_ui as ui
import extra/tui { Style }
import ./app { App }
import ./driver { Driver }
import ./map_view
import ./tiles
import ./walk { Walk }
import ./widgets { around, key_line, title_bar, whole }
import ./words { activity, bearing, clock, ending }

pub fn show(edit app: App) {
  now = app.walk.now()
  heading(app.walk)
  ui.canvas(
    (edit frame) => map_view.draw_walk(edit frame, app.walk.site, now, app.walk.errand()?.spot)
  )
  for cab in now.cabs { vehicle_row(app.walk, cab.driver) }

  if ending(app.walk) is some(message) {
    ui.label(" {message} ", style: Style { bold: true, reverse: true })
    key_line([("enter", "review"), ("q", "quit")])
    if ui.is_pressed(:enter) { app.open_review() }
  } else if app.question is some(question) {
    ask(edit app, now.cabs[question.cab].driver)
  } else {
    around("", app.notice.speaker, app.notice.text, Style { bold: true })
    walking_keys(edit app)
  }
}

fn heading(walk: Walk) {
  time = clock(walk.second())
  errand = walk.errand() else return title_bar("All errands done", corner: time)
  title_bar(
    "Errand {walk.errands_done + 1} of {walk.site.errands.size}: ",
    errand.task,
    " (** {bearing(walk.now().trainee, errand.spot)})",
    time,
  )
}

fn vehicle_row(walk: Walk, driver: Driver) {
  place = bearing(walk.now().trainee, driver.cab())
  radio = if driver.is_holding {
    "holding for you: {driver.vehicle.number} calls clear"
  } else {
    ""
  }

  cab = tiles.cab(driver.vehicle, driver.pose().heading)
  ui.row(() => {
    whole(cab.text, cab.style)
    around(
      " ",
      driver.vehicle.name.pad_end(12),
      " {activity(driver).pad_end(10)} {place.pad_end(16)} ",
    )
    whole(radio, Style { color: :green, bold: true })
  })
}

fn ask(edit app: App, driver: Driver) {
  around(
    " Before you step out: does the driver of ",
    driver.vehicle.name,
    " {driver.vehicle.number} know where you are? ",
    Style { color: :yellow, bold: true, reverse: true },
  )
  key_line([("y", "he knows"), ("n", "he doesn't"), ("esc", "stay back")])
  if ui.is_pressed(:char('y')) { app.answer(true) }
  if ui.is_pressed(:char('n')) { app.answer(false) }
  if ui.is_pressed(:escape) { app.question = none }
}

fn walking_keys(edit app: App) {
  key_line([
    ("arrows", "walk"),
    ("space", "wait"),
    ("number", "radio"),
    ("h", "wave"),
    ("?", "briefing"),
    ("e", "end"),
    ("q", "quit"),
  ])
  if ui.is_pressed(:up) { app.act(:step(:north)) }
  if ui.is_pressed(:right) { app.act(:step(:east)) }
  if ui.is_pressed(:down) { app.act(:step(:south)) }
  if ui.is_pressed(:left) { app.act(:step(:west)) }
  if ui.is_pressed(:char(' ')) { app.act(:wait) }
  for index, digit in "123456789".char_list() {
    if ui.is_pressed(:char(digit)) { app.act(:radio(index + 1)) }
  }

  if ui.is_pressed(:char('h')) { app.act(:wave) }
  if ui.is_pressed(:char('?')) { app.open_briefing() }
  if ui.is_pressed(:char('e')) { app.end_walk() }
}
