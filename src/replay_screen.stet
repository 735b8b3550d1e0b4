// The walk as it was from one cab.
import extra/term_ui as ui
import extra/tui { Frame, Run, Style }
import ./app { App }
import ./driver { Driver }
import ./geometry { Cell }
import ./map_view
import ./replay { Replay }
import ./review { Finding }
import ./tiles
import ./walk { Walk }
import ./widgets { key_line, legend, naming, title_bar }
import ./words { activity, bearing, clock }

// How long each second of the walk is shown for.
const pace = 300ms

pub fn show(edit app: App) {
  (taken, position) = (app.walk, app.replay)
  scene = taken.scenes[position.at.second]
  driver = scene.cabs[position.at.cab].driver
  title_bar(
    naming("From the cab of ", driver.vehicle, ", {activity(driver)}"),
    corner: "{clock(position.at.second)} of {clock(taken.second())}",
  )
  ui.canvas(
    (edit frame) => map_view.draw_replay(
      edit frame,
      taken.site,
      scene,
      position.at.cab,
      app.is_north_up,
    )
  )
  ui.canvas(
    height: :fixed(1),
    (edit frame) => draw_timeline(edit frame, taken, app.findings, position),
  )
  ui.label(what_he_saw(taken, position), style: Style { bold: true })
  ui.label(what_he_believed(driver, scene.trainee))
  legend([
    (tiles.unseen_trainee(), "you, unseen"),
    (tiles.belief(), "his belief"),
    (tiles.blind(), "blind area"),
    (tiles.shadow(), "view blocked"),
    (tiles.path(), "his path"),
  ])
  keys(edit app)
}

fn keys(edit app: App) {
  key_line([
    ("space", if app.replay.is_playing { "stop" } else { "play" }),
    ("←→", "step"),
    ("tab", "next cab"),
    ("n", "next vanishing"),
    ("v", "view"),
    ("esc", "review"),
  ])
  if ui.is_pressed(:char(' ')) { app.replay.play_or_pause(app.walk) }
  if ui.is_pressed(:left) { app.replay.skip(app.walk, -1) }
  if ui.is_pressed(:right) { app.replay.skip(app.walk, 1) }
  if ui.is_pressed(:tab) { app.replay.next_cab(app.walk) }
  if ui.is_pressed(:char('n')) { app.replay.next_vanishing(app.walk) }
  if ui.is_pressed(:char('v')) { app.is_north_up = not app.is_north_up }
  if ui.is_pressed(:escape) { app.close_replay() }
  if app.replay.is_playing and ui.every("replay", pace) { app.replay.play_a_second(app.walk) }
}

fn what_he_saw(taken: Walk, position: Replay) -> Text {
  sight = taken.scenes[position.at.second].cabs[position.at.cab].sight
  if sight is :seen { return "He sees you." }
  second = position.vanished_at(taken) else return "He hasn't seen you yet. You're {sight.phrase}."
  if second == position.at.second {
    "You've just vanished {sight.phrase}."
  } else {
    "You vanished at {clock(second)}. You're {sight.phrase}."
  }
}

fn what_he_believed(driver: Driver, trainee: Cell) -> Text {
  belief = driver.belief else return "He believes that nobody is about."
  hold = if driver.is_holding { "He's holding, and" } else { "He" }
  if driver.knows(trainee) { return "{hold} knows where you are." }
  if belief.cell == trainee {
    return "{hold} can only guess where you are, and happens to be right."
  }

  went = if belief.stride is some(direction) { "went {direction.name}" } else { "stayed put" }
  "{hold} believes you {went}, {bearing(trainee, belief.cell)} of where you are."
}

// The whole walk in one row: bright where he saw her, dim where he didn't, and ! in his path. A
// column that stands for several seconds shows the worst of them.
fn draw_timeline(edit frame: Frame, taken: Walk, findings: [Finding], position: Replay) {
  if frame.columns == 0 { return }
  seconds_per_column = taken.scenes.size.ceil_div(frame.columns)
  for column, scenes in taken.scenes.chunks(seconds_per_column).list() {
    is_seen = scenes.all(scene => scene.cabs[position.at.cab].sight is :seen)
    frame.put(column, 0, if is_seen { "━" } else { "·" }, Style {
      color: if is_seen { :green } else { :usual },
    })
  }

  for finding in findings {
    if finding is :path_step(step) and step.cab == position.at.cab {
      frame.put(step.second / seconds_per_column, 0, "!", Style { color: :red, bold: true })
    }
  }

  frame.put(position.at.second / seconds_per_column, 0, "█", Style {})
}
