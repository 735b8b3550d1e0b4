// The review: a summary of the walk, and a list of every path step and judgment.
import extra/term_ui as ui
import extra/tui { Style }
import ./app { App }
import ./review {
  Explanation, Finding, accuracy, count_judgments, driver_knew, explanation, vanishings,
}
import ./walk { Judgment, Walk }
import ./widgets { Phrase, key_line, naming, phrase_row, title_bar }
import ./words { activity, clock, ending }

const good = Style { color: :green }
const caution = Style { color: :yellow }
const bad = Style { color: :red, bold: true }

pub fn show(edit app: App) {
  // The list has a row for every finding.
  claim ui.list called
  claim before ui.list(_, count) { count == (old app).findings.size }

  taken = app.walk
  title_bar(
    Phrase { before: "Review: ", name: ending(taken) else "" },
    corner: "{taken.errands_done} of {taken.site.errands.size} errands in {clock(taken.second())}",
  )
  ui.column(padding: (1, 1), () => {
    mark_summary(app)
    path_summary(taken, app.findings)
    judgment_summary(taken)
    for index in 0..taken.site.vehicles.size { cab_summary(taken, index) }
    hold_summary(taken)
  })

  ui.separator()
  app.selected = ui.list(
    "findings",
    app.findings.size,
    app.selected,
    index => finding_row(taken, app.findings[index]),
  )
  key_line([
    ("↑↓", "choose"),
    ("enter", "see it from the cab"),
    ("r", "replay all"),
    if app.is_reopened { ("esc", "all walks") } else { ("w", "walk again") },
    ("q", "quit"),
  ])
  if ui.is_pressed(:enter) { app.replay_selected() }
  if ui.is_pressed(:char('r')) { app.replay_from_start() }
  if not app.is_reopened and ui.is_pressed(:char('w')) { app.walk_again() }
}

fn mark_summary(app: App) {
  style = if app.mark.is_pass() { Style { ..good, bold: true } } else { bad }
  ui.text("Mark: {app.mark.verdict()}", style: style)
  ui.text(app.standing().line(), style: Style { bold: true })
}

fn path_summary(taken: Walk, findings: [Finding]) {
  steps = findings.filter(finding => finding is :path_step(_))
  if steps.is_empty() {
    return ui.text("You never stepped inside a moving vehicle's path.", style: good)
  }

  unknown = steps.count(step => not driver_knew(taken, step.instant()))
  ui.text(
    "{steps.size.with_noun("step", "steps")} inside a moving vehicle's path, {unknown} of them unknown to the driver.",
    style: if unknown > 0 { bad } else { caution },
  )
}

fn judgment_summary(taken: Walk) {
  if taken.judgments.is_empty() { return ui.text("You made no judgments.") }

  right = count_judgments(taken, :right)
  too_trusting = count_judgments(taken, :too_trusting)
  score = "You judged {right} of {taken.judgments.size} correctly."
  if too_trusting == 0 {
    return ui.text(score, style: if right == taken.judgments.size { good } else { caution })
  }

  ui.text(
    "{score} You trusted a driver who didn't know {too_trusting.with_noun("time", "times")}.",
    style: bad,
  )
}

fn cab_summary(taken: Walk, index: Size) {
  driver = taken.now().cabs[index].driver
  seen = taken.scenes.count(scene => scene.cabs[index].sight is :seen)
  stopped = taken.scenes.count(scene => scene.cabs[index].driver.is_stopped)
  lost = vanishings(taken.scenes, index).size
  summary = "saw you {100 * seen / taken.scenes.size}% of the time, lost you {lost.with_noun("time", "times")} and waited {stopped} s."
  phrase_row(naming("", driver.vehicle, " {summary}"))
}

// This is one row however many drivers are waiting, so that the list has room.
fn hold_summary(taken: Walk) {
  numbers = taken.now()
    .traffic()
    .filter(driver => driver.is_holding)
    .map(driver => "{driver.vehicle.number}")
  if numbers.is_empty() { return }
  waiting = if numbers is [number] {
    "vehicle {number} is"
  } else {
    "vehicles {numbers.join(", ")} are"
  }

  ui.text("You never called clear, so {waiting} waiting.", style: caution)
}

fn finding_row(taken: Walk, finding: Finding) {
  instant = finding.instant()
  scene = taken.scenes[instant.second]
  cab = scene.cabs[instant.cab]
  doing = if cab.driver.has_moved() { activity(cab.driver) } else { "moving off" }
  (verdict, what, style) = match finding {
    :path_step(_) if cab.driver.has_hit(scene.trainee) => ("STRUCK", doing, bad)
    :path_step(_) => ("IN PATH", doing, if driver_knew(taken, instant) { caution } else { bad })
    :judgment(judgment) => match accuracy(taken, judgment) {
      :right => ("Right", what_she_said(judgment), good)
      :too_trusting => ("Wrong", what_she_said(judgment), bad)
      :too_wary => ("Wrong", what_she_said(judgment), caution)
    }
  }

  vehicle = cab.driver.vehicle
  gap = " ".repeat(max(13 - tui.display_width(vehicle.title()), 0))
  start = "{clock(instant.second).pad_start(5)}  {verdict.pad_end(8)} "
  why = in_words(explanation(taken, instant))
  phrase_row(naming(start, vehicle, "{gap} {what.pad_end(13)} {why}"), style)
}

fn what_she_said(judgment: Judgment) -> Str {
  if judgment.said_he_knows { "you said yes" } else { "you said no" }
}

fn in_words(why: Explanation) -> Text {
  match why {
    :saw_her => "he saw you"
    :knew_by_radio => "he knew by radio"
    :knew_by_wave => "he knew by your wave"
    :hidden(sight) => "you were {sight.phrase}"
    :no_time_to_stop => "he had no time to stop"
  }
}
