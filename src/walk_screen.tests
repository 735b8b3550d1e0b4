// What the trainee is shown as she walks: the map, the questions, and what came of each key.
import ./desk { Desk, trainees_desk, yard_screen }
import ./fixtures { blind_pit_text, busy, lanes, pit, pit_text, waved_walk, yard, yard_text }
import ./quarry
import ./site_file

const no_answer = "No answer. A wave isn't an acknowledgment."

// The rows that are just below the map, with one space between their words.
fn vehicle_rows(edit desk: Desk) -> List<Text> {
  lines = desk.screen().lines().map(line => line.words().list().join(" "))
  lines[22 - desk.state.walk.site.vehicles.size..22]
}

fn holding(desk: Desk) -> List<Int> {
  drivers = desk.state.walk.now().traffic()
  drivers.filter(driver => driver.is_holding).map(driver => driver.vehicle.number)
}

fn time(desk: Desk) -> Text { clock(desk.state.walk.second()) }

test "the map shows the truck, the walkways, the trainee and her errand" {
  var desk = trainees_desk(yard(), (40, 11))
  expect desk.press("____").lines()[1..8].map(line => line.trim_end()) == [
    "==================@@====================",
    "  . . ##██1→. . . ▀▀. . . . . . . .",
    "  . . ##████. . . ▀▀. . . . . . . .",
    "  . . ##████. . . ▀▀. . . . . . . .",
    "==================**====================",
    "    ▓▓▓▓",
    "Yard",
  ]
}

test "the arrows walk, and each key takes a second" {
  expect yard_screen("").contains("Errand 1 of 2: Cross the road (** 8 m south)")
  expect yard_screen("→→→_←").contains("(** 8 m southwest)")
    and yard_screen("→→→_←").contains("0:05")
  expect yard_screen("↑").contains("You can't walk there.") and yard_screen("↑").contains("0:00")
}

test "the radio says whether a call was acknowledged" {
  expect yard_screen("1").contains("No answer from 1.")
  expect yard_screen("___1").contains("Truck 1: \"Copy, I'm stopping.")
    and yard_screen("___1_").contains("holding for you")
  expect yard_screen("___11").contains("you're clear")
    and not yard_screen("___11").contains("holding for you")
  expect yard_screen("7").contains("No vehicle has that number.")
}

test "a vehicle is radioed by its own number, and its own driver replies" {
  var desk = trainees_desk(lanes())
  expect desk.press("7").contains("Van 7: \"Copy, I'm stopping.")
  expect desk.press("4").contains("Crane 4: \"Copy, I'm stopping.")
  expect desk.press("7").contains("Van 7: \"Copy, you're clear.")
  expect desk.screen().contains("4 calls clear") and not desk.screen().contains("7 calls clear")
  expect desk.press("e\r").contains("You never called clear, so vehicle 4 is waiting.")
}

test "each of the nine numbers is a radio key" {
  number = each(1..=9)
  var desk = trainees_desk(
    site_file.parse(yard_text.replace("..1", "..{number}").replace(" 1 ", " {number} "))
  )
  expect desk.press("___{number}").contains("Truck {number}: \"Copy, I'm stopping.")
}

test "each driver that she has to judge is named in turn, and her answers are kept" {
  var desk = trainees_desk(lanes())
  expect desk.press("_↓↓").contains("does the driver of Van 7 know")
  expect desk.press("y").contains("does the driver of Crane 4 know")
  expect not desk.press("n").contains("does the driver")
  expect desk.state.walk.judgments.map(
    each => (each.instant.second, each.instant.cab, each.said_he_knows)
  ) == [(2, 1, true), (2, 0, false)]
}

test "she's stopped at the road's edge until she has judged the driver" {
  expect yard_screen("↓↓↓_1").contains("does the driver of Truck 1 know where you are?")
  expect yard_screen("↓↓↓_1").contains("0:00")
  expect yard_screen("↓n").contains("Noted.") and yard_screen("↓n").contains("0:00")
  expect yard_screen("↓n↓").contains("(** 6 m south)")
}

test "Escape puts the question off" {
  var desk = trainees_desk(yard())
  _ = desk.press("↓")
  expect not desk.press("\x1b").contains("know where you are?")
  expect desk.press("↓").contains("know where you are?") and desk.state.walk.judgments.is_empty()
}

test "each way of ending is announced" {
  expect yard_screen("_______↓y↓").contains("You were struck by Truck 1.")
  expect yard_screen("e").contains("You ended the walk.")
  expect yard_screen("↓y↓↓↓↓→→→→→→→→→").contains("You finished your errands.")
}

test "a map that doesn't fit follows the trainee" {
  var desk = trainees_desk(quarry.load(), (30, 12))
  expect desk.press("↓").contains("@@")
  for _ in 0..19 { expect desk.press("→").contains("@@") }
}

test "a long task doesn't hide the way to her errand" {
  task = "Take the night shift's log and the keys to the weighbridge"
  var desk = trainees_desk(busy(1, task: task))
  expect desk.screen().lines()[0].trim_end().ends_with("(** 38 m east) 0:00")
}

test "a long name doesn't hide the question, or how to call clear" {
  var desk = trainees_desk(busy(1, "Articulated dump truck"))
  expect desk.press("1").contains("holding for you: 1 calls clear")
  expect desk.press("→→↓").contains(" 1 know where you are?")
}

test "the line of keys has the wave, and fits" {
  var desk = trainees_desk(pit())
  expect desk.screen().lines()[23].trim_end()
    == "arrows walk  space wait  number radio  h wave  ? briefing  e end  q quit"
}

test "a driver who's loading answers a wave, and not a call" {
  var desk = trainees_desk(pit())
  expect desk.press("1").contains("No answer from 1.")
  expect desk.press("h").contains("Van 1 flashes his lights and holds.") and time(desk) == "0:02"
  expect vehicle_rows(edit desk)[0].ends_with("holding for you: 1 calls clear")
  review = desk.press("{waved_walk[1..]}\r")
  expect review.contains("in 0:07") and review.contains("Mark: pass")
  expect review.contains("You judged 2 of 2 correctly.")
}

test "a wave is for the nearest vehicle alone" {
  var desk = trainees_desk(pit())
  _ = desk.press("→→")
  expect vehicle_rows(edit desk) == ["1→ Van loading 14 m west", "2← Tipper tipping 10 m east"]
  expect desk.press("h").contains("Tipper 2 flashes his lights and holds.")
  expect holding(desk) == [2]
}

test "a tie in whole meters goes to the lowest number" {
  var desk = trainees_desk(pit())
  _ = desk.press("→")
  expect vehicle_rows(edit desk).all(row => row.contains(" 12 m "))
  expect desk.press("h").contains("Van 1 flashes") and holding(desk) == [1]
}

test "the nearest is the one on the screen as she presses the key" {
  // The van overtakes the crane as the nearest in the second of her wave.
  var desk = trainees_desk(lanes())
  expect vehicle_rows(edit desk) == ["4↑ Crane waiting 10 m south", "7→ Van driving 10 m west"]
  expect desk.press("h").contains("Crane 4 flashes") and holding(desk) == [4]
  expect vehicle_rows(edit desk)[1] == "7→ Van driving 8 m southwest"
}

test "a moving vehicle finishes its second, and stays there until she calls clear" {
  var desk = trainees_desk(pit())
  _ = desk.press("_____")
  expect vehicle_rows(edit desk)[0] == "1→ Van driving 8 m northwest"
  for key in ["h", "_", "_", "1"] {
    _ = desk.press(key)
    expect vehicle_rows(edit desk)[0].contains(" 7 m northwest")
  }

  _ = desk.press("_")
  expect vehicle_rows(edit desk)[0] == "1→ Van driving 5 m northwest" and time(desk) == "0:10"
}

test "a wave reaches 20 m, and no farther" {
  dots = "  {".".repeat(17)}\n".repeat(10)
  site = site_file.parse(pit_text.replace("vehicle 1", "{dots}vehicle 1"))
  var near = trainees_desk(site), far = trainees_desk(site)
  _ = near.press("↓".repeat(8))
  expect vehicle_rows(edit near).all(row => row.contains(" 20 m "))
  expect near.press("h").contains("Van 1 flashes") and holding(near) == [1]

  _ = far.press("↓".repeat(9))
  expect vehicle_rows(edit far).all(row => row.contains(" 22 m "))
  expect far.press("h").contains(no_answer) and time(far) == "0:10" and holding(far).is_empty()
}

test "h does nothing while a question is up" {
  var desk = trainees_desk(pit())
  asked = desk.press("↑↑")
  expect asked.contains("does the driver of Van 1 know") and time(desk) == "0:01"
  before = copy desk.state.walk
  expect desk.press("h") == asked and desk.state.walk == before
}

test "a driver who's holding flashes again, and only for the wave" {
  var desk = trainees_desk(pit())
  expect desk.press("hh").contains("Van 1 flashes") and holding(desk) == [1]
  expect not desk.press("_").contains("flashes") and holding(desk) == [1]
}

test "a wave from a blind area gets no answer" {
  // The tipper is the nearest, and she's just behind it.
  var desk = trainees_desk(site_file.parse(pit_text.replace("@.....2...", ".....2...@")))
  expect desk.press("h").contains(no_answer) and holding(desk).is_empty()
  expect time(desk) == "0:01" and vehicle_rows(edit desk)[1] == "2← Tipper reversing 6 m west"
  expect desk.press("e\rr_\t→").contains("He hasn't seen you yet. You're in a blind area.")
}

test "a long name doesn't hide the answer to a wave" {
  var desk = trainees_desk(busy(1, "X".repeat(90)))
  expect desk.press("h").contains(" 1 flashes his lights and holds.")
}

test "she can't call clear from his tracks, and he goes on holding" {
  (waits, total, mark) = each((0, "0:09", "pass"), (60, "1:09", "fail (long hold)"))
  var desk = trainees_desk(site_file.parse(blind_pit_text()))
  _ = desk.press("↑___1↑yy↑")
  before = copy desk.state.walk
  expect desk.press("1").contains("Get off his tracks before you call clear.")
  expect time(desk) == "0:06" and holding(desk) == [1] and desk.state.walk == before
  review = desk.press("{"_".repeat(waits)}↑1↑\r")
  expect review.contains("in {total}") and review.contains("Mark: {mark}")
}

test "from his tracks, she can ask him to hold, or call another driver clear" {
  (keys, reply) = each(
    ("↑↑yy↑__1", "Van 1: \"Copy, I'm stopping."),
    ("2h↑↑yy↑2", "Tipper 2: \"Copy, you're clear."),
  )
  var desk = trainees_desk(pit())
  expect desk.press(keys).contains(reply) and holding(desk) == [1]
  review = desk.press("↑1↑\r")
  expect review.contains("in 0:08") and review.contains("Mark: pass")
}

// She starts on the first errand's spot, and the other two share one.
fn pit_with_three_errands() -> Desk {
  errands = "errand @ Sign in\nerrand A Post the log\nerrand A Sign the book"
  trainees_desk(site_file.parse(pit_text.replace("errand A Post the log", errands)))
}

test "an errand at the spot where she's standing takes a second of its own" {
  var desk = pit_with_three_errands()
  expect desk.screen().contains("Errand 1 of 3: Sign in (** here)") and time(desk) == "0:00"
  expect desk.press("_").contains("Done. Your next errand is at the top.")
  expect desk.press(waved_walk).contains("Errand 3 of 3: Sign the book (** here)")
  expect time(desk) == "0:07"

  finished = desk.press("_")
  expect finished.contains("All errands done") and finished.contains("You finished your errands.")
  review = desk.press("\r")
  expect review.contains("3 of 3 errands in 0:08") and review.contains("Mark: pass")
}

test "a wave or a call does an errand too, but she's told only what came of it" {
  (key, notice) = each(
    ("h", "Van 1 flashes his lights and holds."),
    ("1", "No answer from 1. A call isn't an acknowledgment."),
  )
  var desk = pit_with_three_errands()
  screen = desk.press(key)
  expect screen.contains("Errand 2 of 3") and screen.contains(notice)
  expect not screen.contains("Done.")
}
