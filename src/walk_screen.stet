// The screen on which the trainee walks.
import extra/term_ui as ui
import extra/tui { Style }
import ./app { App, Notice }
import ./driver { Driver }
import ./map_view
import ./site { Site }
import ./tiles
import ./walk { Walk }
import ./widgets { Phrase, key_line, naming, phrase_row, title_bar, whole }
import ./words { activity, bearing, clock, ending }

pub fn show(edit app: App) {
  now = app.walk.now()
  heading(app.walk)
  ui.canvas(
    (edit frame) => map_view.draw_walk(edit frame, app.walk.site, now, app.walk.errand()?.spot)
  )
  for cab in now.cabs { vehicle_row(app.walk, cab.driver) }

  if ending(app.walk) is some(message) {
    ui.label(" {message} ", style: Style { bold: true, reverse: true })
    key_line([("enter", "review"), ("q", "quit")])
    if ui.is_pressed(:enter) { app.open_review() }
  } else if app.question is some(question) {
    ask(edit app, now.cabs[question.cab].driver)
  } else {
    phrase_row(in_words(app.notice, app.walk.site), Style { bold: true })
    walking_keys(edit app)
  }
}

fn heading(walk: Walk) {
  time = clock(walk.second())
  errand = walk.errand() else return title_bar(Phrase { before: "All errands done" }, corner: time)
  title = Phrase {
    before: "Errand {walk.errands_done + 1} of {walk.site.errands.size}: ",
    name: errand.task,
    after: " (** {bearing(walk.now().trainee, errand.spot)})",
  }

  title_bar(title, corner: time)
}

fn vehicle_row(walk: Walk, driver: Driver) {
  place = bearing(walk.now().trainee, driver.cab())
  radio = if driver.is_holding {
    "holding for you: {driver.vehicle.number} calls clear"
  } else {
    ""
  }

  cab = tiles.cab(driver.vehicle, driver.pose().heading)
  ui.row(() => {
    whole(cab.text, cab.style)
    phrase_row(Phrase {
      before: " ",
      name: driver.vehicle.name.pad_end(12),
      after: " {activity(driver).pad_end(10)} {place.pad_end(16)} ",
    })

    whole(radio, Style { color: :green, bold: true })
  })
}

fn in_words(notice: Notice, site: Site) -> Phrase {
  match notice {
    :nothing => Phrase {}
    :refused(refusal) => Phrase { after: refusal.message }
    :judgment_noted => Phrase { after: "Noted. Now step out, wait or radio. The review will tell." }
    :errand_done => Phrase { after: "Done. Your next errand is at the top." }
    :call_unanswered(number) => Phrase {
      after: "No answer from {number}. A call isn't an acknowledgment.",
    }
    :wave_unanswered => Phrase { after: "No answer. A wave isn't an acknowledgment." }
    :stopping(cab) =>
      naming("", site.vehicles[cab], ": \"Copy, I'm stopping. Call me when you're clear.\"")
    :cleared(cab) => naming("", site.vehicles[cab], ": \"Copy, you're clear.\"")
    :flashed(cab) => naming("", site.vehicles[cab], " flashes his lights and holds.")
  }
}

fn ask(edit app: App, driver: Driver) {
  phrase_row(
    naming(" Before you step out: does the driver of ", driver.vehicle, " know where you are? "),
    Style { color: :yellow, bold: true, reverse: true },
  )
  key_line([("y", "he knows"), ("n", "he doesn't"), ("esc", "stay back")])
  if ui.is_pressed(:char('y')) { app.answer(true) }
  if ui.is_pressed(:char('n')) { app.answer(false) }
  if ui.is_pressed(:escape) { app.question = none }
}

fn walking_keys(edit app: App) {
  key_line([
    ("arrows", "walk"),
    ("space", "wait"),
    ("number", "radio"),
    ("h", "wave"),
    ("?", "briefing"),
    ("e", "end"),
    ("q", "quit"),
  ])
  if ui.is_pressed(:up) { app.act(:step(:north)) }
  if ui.is_pressed(:right) { app.act(:step(:east)) }
  if ui.is_pressed(:down) { app.act(:step(:south)) }
  if ui.is_pressed(:left) { app.act(:step(:west)) }
  if ui.is_pressed(:char(' ')) { app.act(:wait) }
  for index, digit in "123456789".char_list() {
    if ui.is_pressed(:char(digit)) { app.act(:radio(index + 1)) }
  }

  if ui.is_pressed(:char('h')) { app.act(:wave) }
  if ui.is_pressed(:char('?')) { app.open_briefing() }
  if ui.is_pressed(:char('e')) { app.end_walk() }
}
