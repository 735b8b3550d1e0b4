// What the trainee is shown in the review, beside what the record of her walk says.
import ./desk { Desk, review_after, toured_quarry, trainees_desk, yard_screen }
import ./fixtures {
  blind_pit_text, busy, crossing, good_walk, lanes, lucky_crossing, yard, yard_text,
}
import ./keys { action_for, keys_at }
import ./quarry
import ./scene { Scene }
import ./site_file

test "the review lists each step of a lucky crossing" {
  expect yard_screen("{lucky_crossing}e\r").lines()[..13].map(line => line.trim_end()) == [
    " Review: You ended the walk.                             1 of 2 errands in 0:20",
    "",
    " Mark: fail (unfinished, in a path, trusted, misjudged)",
    " Not signed off: 0 of 3 passes in a row",
    " 3 steps inside a moving vehicle's path, 3 of them unknown to the driver.",
    " You judged 0 of 1 correctly. You trusted a driver who didn't know 1 time.",
    " Truck 1 saw you 52% of the time, lost you 1 time and waited 0 s.",
    "",
    "─".repeat(80),
    " 0:16  Wrong    Truck 1       you said yes  you were in a blind area",
    " 0:17  IN PATH  Truck 1       reversing     you were in a blind area",
    " 0:18  IN PATH  Truck 1       reversing     you were in a blind area",
    " 0:19  IN PATH  Truck 1       reversing     you were in a blind area",
  ]
}

test "the review credits a crossing by radio, and notices a driver who was left waiting" {
  screen = yard_screen("_______________1↓y↓↓↓↓e\r")
  expect screen.contains("You never stepped inside")
    and screen.contains("You judged 1 of 1 correctly.")
  expect screen.contains("he knew by radio") and screen.contains("waited 4 s.")
  expect screen.contains("You never called clear, so vehicle 1 is waiting.")
}

test "the review lists an accident, and one that's too long for the screen scrolls" {
  var desk = trainees_desk(yard(), (80, 12))
  expect not desk.press("_______________↓n↓______\r").contains("STRUCK")
  expect desk.press("↓↓↓↓↓↓↓").contains("0:22  STRUCK   Truck 1       reversing")
}

test "walking again starts afresh" {
  screen = yard_screen("{lucky_crossing}e\rw")
  expect screen.contains("Errand 1 of 2") and screen.contains("0:00")
}

// The start and the end of a row's text, the second and cab that it's about, and whether that
// driver knew where she was.
data Row { second: Size, cab: Size, start: Text, end: Text, is_known: Bool }

// The rows that a walk should have, worked out from its record and the routes.
fn rows_owed(taken: Walk) -> List<Row> {
  var rows = List<Row>()
  for second, scene in taken.scenes {
    for index, cab in scene.cabs {
      (driver, route) = (cab.driver, cab.driver.vehicle.route)
      has_moved = not driver.is_stopped and route.leg(driver.progress).work.is_moving
      will_move =
        driver.driven().progress > driver.progress and route.leg(driver.progress + 1).work.is_moving
      swept =
        List.filled_by(7, ahead => route.leg(driver.progress + ahead).swept.has(scene.trainee))
      doing = if has_moved { route.leg(driver.progress).work.name } else { "moving off" }
      if has_moved and swept[0] {
        // He drove by what he knew a second before, so nothing that he learned since counts.
        before = taken.scenes[second - 1]
        row = row_for(before, second, index, "STRUCK", doing)
        end = if row.is_known { "he had no time to stop" } else { row.end }
        rows.push(Row { ..row, end, is_known: false })
      } else if (has_moved or will_move) and swept[1..].has(true) {
        rows.push(row_for(scene, second, index, "IN PATH", doing))
      }
    }

    for judgment in taken.judgments.filter(judgment => judgment.instant.second == second) {
      is_right = judgment.said_he_knows == knows(scene, judgment.instant.cab)
      said = if judgment.said_he_knows { "you said yes" } else { "you said no" }
      rows.push(
        row_for(scene, second, judgment.instant.cab, if is_right { "Right" } else { "Wrong" }, said)
      )
    }
  }

  rows
}

fn knows(scene: Scene, index: Size) -> Bool {
  cab = scene.cabs[index]
  cab.sight is :seen
    or cab.reply is :radio
    or (cab.driver.is_holding
      and cab.driver.belief is some(belief)
      and belief.cell == scene.trainee
      and belief.stride is none)
}

fn row_for(scene: Scene, second: Size, index: Size, verdict: Str, what: Str) -> Row {
  cab = scene.cabs[index]
  Row {
    second,
    cab: index,
    start: "{clock(second)}  {verdict.pad_end(8)} {cab.driver.vehicle.title().pad_end(13)} {what}",
    end: if cab.sight is :seen {
      "he saw you"
    } else if knows(scene, index) {
      "he knew by radio"
    } else {
      "you were {cab.sight.phrase}"
    },
    is_known: knows(scene, index),
  }
}

// Goes down the whole list, and expects just the rows that are owed.
fn read_every_row(edit desk: Desk) -> List<Row> {
  rows = rows_owed(desk.state.walk)
  for row in rows {
    shown = ui.highlighted_text(desk.frame())
    expect shown.contains(row.start) and shown.contains(row.end)
    desk.send("↓")
  }

  _ = desk.frame()
  expect desk.state.selected == rows.size - 1
  steps = rows.filter(row => row.start.contains("IN PATH") or row.start.contains("STRUCK"))
  expect desk.screen().contains(" {steps.size.with_noun("step", "steps")} inside a moving")
  expect desk.screen().contains(", {steps.count(row => not row.is_known)} of them unknown")
  rows
}

test "a long review shows every row, to the last" {
  // In each of the truck's rounds, she stands behind it for five seconds as it reverses.
  var desk = trainees_desk(yard())
  review_after(edit desk, "{"_".repeat(15)}↓____↑{"_".repeat(10)}".repeat(50))
  expect read_every_row(edit desk).size == 300
}

test "standing behind a truck is listed from the second before it moves off" {
  var desk =
    trainees_desk(site_file.parse(yard_text.replace("reverse 14", "wait 3\n    reverse 14")))
  review_after(edit desk, "{"_".repeat(16)}↓___↑")
  expect read_every_row(edit desk).map(row => row.start)[1..]
    == ["0:19  IN PATH  Truck 1       moving off", "0:20  IN PATH  Truck 1       reversing"]
}

test "a driver who's holding, and has lost sight of her, knew by what he last answered" {
  (signals, source) =
    each(("h__", "your wave"), ("4h_", "your wave"), ("4__", "radio"), ("h44", "radio"))

  // The crane holds, and the van reverses between them as she's about to cross.
  var desk = trainees_desk(lanes())
  review_after(edit desk, "←←←↓______{signals}________↓")
  expect desk.screen().contains("0:21  Wrong    Crane 4       you said no   he knew by {source}")
}

test "each row is about its own driver, and Enter shows that second from his cab" {
  attempt = each(0, 4, 7)
  var desk = toured_quarry(attempt)
  rows = read_every_row(edit desk)
  for index, row in reverse rows {
    title = desk.state.walk.site.vehicles[row.cab].title()
    desk.state.selected = index
    top = desk.press("\r").lines()[0]
    expect top.contains("From the cab of {title},") and top.contains(" {clock(row.second)} of ")
    _ = desk.press("\x1b")
  }
}

test "the summary counts her judgments, and what each driver saw" {
  var desk = toured_quarry(each(0, 4, 7))
  (screen, taken) = (desk.screen(), desk.state.walk)
  rows = rows_owed(taken)
  right = rows.count(row => row.start.contains("Right"))
  unknown = rows.count(
    row => (row.start.contains("IN PATH") or row.start.contains("STRUCK")) and not row.is_known
  )
  expect screen.contains("You judged {right} of {taken.judgments.size} correctly.")
  trusted = rows.count(row => row.start.contains("Wrong") and row.start.ends_with("yes"))
  expect screen.contains("You trusted") == (trusted > 0)
  expect trusted == 0 or screen.contains("didn't know {trusted.with_noun("time", "times")}.")
  expect screen.contains(", {unknown} of them unknown")
  for index, vehicle in taken.site.vehicles {
    cabs = taken.scenes.map(scene => scene.cabs[index])
    strip = cabs.map(cab => if cab.sight is :seen { "s" } else { "-" }).join("")
    (percent, lost) = (100 * strip.count("s") / strip.size, strip.count("s-"))
    waited = cabs.count(cab => cab.driver.is_stopped)
    expect screen.contains(
      "{vehicle.title()} saw you {percent}% of the time, lost you {lost.with_noun("time", "times")} and waited {waited} s."
    )
  }
}

test "the driver who struck her is the one that's named" {
  var desk = toured_quarry(7)
  expect desk.screen().contains("You were struck by Loader 2.")
}

test "the summary and the list both fit when nine drivers are left waiting" {
  var desk = trainees_desk(busy(9))
  review_after(edit desk, "→→→→→→→_______↓↑123456789")
  expect desk.state.walk.now().cabs.all(cab => cab.driver.is_holding)
  expect desk.screen().contains("Truck 9 saw you")
  expect desk.screen().contains("so vehicles 1, 2, 3, 4, 5, 6, 7, 8, 9 are waiting.")
  expect read_every_row(edit desk).size > 1
}

test "a second walk's review has none of the first one's rows" {
  var desk = trainees_desk(yard())
  review_after(edit desk, "{"_".repeat(15)}↓____↑")
  expect desk.press("↓↓↓").contains("IN PATH")
  screen = desk.press("we\r")
  expect screen.contains("You never stepped inside") and not screen.contains("IN PATH")
}

// The review of a walk around the quarry.
fn quarry_review(keys: Str) -> Text {
  var desk = trainees_desk(quarry.load())
  review_after(edit desk, keys)
  desk.screen()
}

test "a driver isn't said to have known of her by a call or a glimpse that came as he hit her" {
  called = quarry_review("←←←←←←←←←↓↓↓2")
  expect called.contains("STRUCK   Loader 2      reversing     you were in a blind area")
  expect called.contains("2 steps inside a moving vehicle's path, 2 of them unknown")
  expect quarry_review("↓→→→→→→→→→→→→→→↑↑↑↑←←↑")
    .contains("STRUCK   Haul truck 1  turning       you were in a blind area")
}

test "stepping out too late in plain view isn't blamed on a blind area" {
  expect quarry_review("→↓↓↓↓↓↓↓↑↑").contains("reversing     he had no time to stop")
}

type Road = Int where 0 <= it < 3
type Attempt = Int where 0 <= it < 30
type Pace = Int where 0 <= it < 5

// She walks out onto a road, and paces about there. If she's hit while she stands still, she may
// spend that last second calling the driver.
test "every accident is put down to what its driver knew as he drove" (
  road: Road,
  attempt: Attempt,
  paces: List<Pace>,
  calls_out: Bool,
) {
  var desk = trainees_desk(quarry.load())
  for _ in 0..attempt { desk.state.walk_again() }
  way_out = ["←←←↑↑↑↑↑", "↓←←←←←←←←←↓↓↓", "↓→→→→→→→→→→↓↓↓↓↓"][road]
  pacing = keys_at(paces.first_items(20), "↑→↓←_")

  var trial = copy desk.state.walk, keys = ""
  for key in "{way_out}{pacing.repeat(4)}{"_".repeat(70)}".chars {
    trial.act(action_for(key)) catch _ { continue }
    if trial.now().struck_by() is some(driver) and key == '_' and calls_out {
      keys.add_int(driver.vehicle.number)
    } else {
      keys.push_char(key)
    }
  }

  if trial.outcome is not :struck { return }
  review_after(edit desk, keys)
  expect read_every_row(edit desk).count(row => row.start.contains("STRUCK")) == 1
}

// She calls the loader, walks on in his view, and keeps going the same way into his blind area.
test "a holding driver's lucky guess isn't marked as knowing" {
  expect quarry_review("←←←←←←12↓↓←")
    .contains("Wrong    Loader 2      you said yes  you were in a blind area")
}

// Takes the walk, and returns its review's mark and standing. Then she sets out again.
fn result_of(edit desk: Desk, keys: Str) -> List<Text> {
  rows = desk.press("{keys}\r").lines()[2..4].map(line => "{line.trim()}")
  _ = desk.press("w")
  rows
}

test "each review has its own mark, and her standing after that walk" {
  var desk = trainees_desk(crossing())
  expect result_of(edit desk, good_walk) == ["Mark: pass", "Not signed off: 1 of 3 passes in a row"]
  expect result_of(edit desk, "↑_↑y↑")
    == ["Mark: fail (struck, in a path)", "Not signed off: 0 of 3 passes in a row"]
}

test "three passes in a row sign her off, and a later fail doesn't undo that" {
  var desk = trainees_desk(crossing())
  for _ in 0..2 { _ = result_of(edit desk, good_walk) }
  expect result_of(edit desk, good_walk) == ["Mark: pass", "Signed off: walks 1 to 3"]
  expect result_of(edit desk, "e") == ["Mark: fail (unfinished)", "Signed off: walks 1 to 3"]
}

test "the review of a walk that trusted Dump truck 3 gives every reason" {
  var desk = trainees_desk(quarry.load())
  expect result_of(edit desk, "←←←↑↑↑↑yye")
    == ["Mark: fail (unfinished, trusted, misjudged)", "Not signed off: 0 of 3 passes in a row"]
}

test "the longest mark fits beside nine drivers and the list" {
  var desk = trainees_desk(busy(9))
  review_after(edit desk, "→→→→→→→_______↓↑123456789{"_".repeat(30)}")
  expect desk.screen()
    .contains(" Mark: fail (unfinished, in a path, trusted, misjudged, long hold, no clear)")
  expect desk.screen().contains("0 of 3 passes in a row")
    and desk.screen().contains("9 are waiting.")
  expect read_every_row(edit desk).size > 1
}

test "trusting one driver who didn't know fails, though three judgments of four were right" {
  var desk = trainees_desk(site_file.parse(blind_pit_text()))
  lines = desk.press("↑↑yy_↑ny↑↑↑\r").lines().map(line => "{line.trim()}")
  expect lines[2] == "Mark: fail (trusted)"
  expect lines.has("You judged 3 of 4 correctly. You trusted a driver who didn't know 1 time.")
  expect lines.filter(line => line.starts_with("0:")) == [
    "0:01  Wrong    Van 1         you said yes  you were in a blind area",
    "0:01  Right    Tipper 2      you said yes  he saw you",
    "0:02  Right    Van 1         you said no   you were in a blind area",
    "0:02  Right    Tipper 2      you said yes  he saw you",
  ]
}
