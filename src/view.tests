import ./desk { Desk, review_after, trainees_desk }
import ./fixtures { busy, lanes, yard, yard_text }
import ./quarry
import ./site_file

fn walking(keys: Str) -> Text {
  var desk = trainees_desk(yard())
  desk.press(keys)
}

test "the map shows the truck, the walkways, the trainee and her errand" {
  var desk = trainees_desk(yard(), (40, 11))
  expect desk.press("____").lines()[1..8].map(line => line.trim_end()) == [
    "==================@@====================",
    "  . . ##██1→. . . ▀▀. . . . . . . .",
    "  . . ##████. . . ▀▀. . . . . . . .",
    "  . . ##████. . . ▀▀. . . . . . . .",
    "==================**====================",
    "    ▓▓▓▓",
    "Yard",
  ]
}

test "the arrows walk, and each key takes a second" {
  expect walking("").contains("Errand 1 of 2: Cross the road (** 8 m south)")
  expect walking("→→→_←").contains("(** 8 m southwest)") and walking("→→→_←").contains("0:05")
  expect walking("↑").contains("You can't walk there.") and walking("↑").contains("0:00")
}

test "the radio says whether a call was acknowledged" {
  expect walking("1").contains("No answer from 1.")
  expect walking("___1").contains("Truck 1: \"Copy, I'm stopping.")
    and walking("___1_").contains("holding for you")
  expect walking("___11").contains("you're clear")
    and not walking("___11").contains("holding for you")
  expect walking("7").contains("No vehicle has that number.")
}

test "a vehicle is radioed by its own number, and its own driver replies" {
  var desk = trainees_desk(lanes())
  expect desk.press("7").contains("Van 7: \"Copy, I'm stopping.")
  expect desk.press("4").contains("Crane 4: \"Copy, I'm stopping.")
  expect desk.press("7").contains("Van 7: \"Copy, you're clear.")
  expect desk.screen().contains("4 calls clear") and not desk.screen().contains("7 calls clear")
  expect desk.press("e\r").contains("You never called clear, so vehicle 4 is waiting.")
}

test "each of the nine numbers is a radio key" {
  number = each(1..=9)
  var desk = trainees_desk(
    site_file.parse(yard_text.replace("..1", "..{number}").replace(" 1 ", " {number} "))
  )
  expect desk.press("___{number}").contains("Truck {number}: \"Copy, I'm stopping.")
}

test "each driver that she has to judge is named in turn, and her answers are kept" {
  var desk = trainees_desk(lanes())
  expect desk.press("_↓↓").contains("does the driver of Van 7 know")
  expect desk.press("y").contains("does the driver of Crane 4 know")
  expect not desk.press("n").contains("does the driver")
  expect desk.state.walk.judgments.map(each => (each.second, each.cab, each.said_he_knows))
    == [(2, 1, true), (2, 0, false)]
}

test "she's stopped at the road's edge until she has judged the driver" {
  expect walking("↓↓↓_1").contains("does the driver of Truck 1 know where you are?")
  expect walking("↓↓↓_1").contains("0:00")
  expect walking("↓n").contains("Noted.") and walking("↓n").contains("0:00")
  expect walking("↓n↓").contains("(** 6 m south)")
}

test "Escape puts the question off" {
  var desk = trainees_desk(yard())
  _ = desk.press("↓")
  expect not desk.press("\x1b").contains("know where you are?")
  expect desk.press("↓").contains("know where you are?") and desk.state.walk.judgments.is_empty()
}

test "each way of ending is announced" {
  expect walking("_______↓y↓").contains("You were struck by Truck 1.")
  expect walking("e").contains("You ended the walk.")
  expect walking("↓y↓↓↓↓→→→→→→→→→").contains("You finished your errands.")
}

test "a map that doesn't fit follows the trainee" {
  var desk = trainees_desk(quarry.load(), (30, 12))
  expect desk.press("↓").contains("@@")
  for _ in 0..19 { expect desk.press("→").contains("@@") }
}

// She waits for the truck to pass, trusts its driver, and crosses behind it as it reverses.
const lucky_crossing = "________________↓y↓↓↓↓"

test "the review lists each step of a lucky crossing" {
  expect walking("{lucky_crossing}e\r").lines()[..13].map(line => line.trim_end()) == [
    " Review: You ended the walk.                             1 of 2 errands in 0:20",
    "",
    " Mark: fail (unfinished, in a path, trusted, misjudged)",
    " Not signed off: 0 of 3 passes in a row",
    " 3 steps inside a moving vehicle's path, 3 of them unknown to the driver.",
    " You judged 0 of 1 correctly. You trusted a driver who didn't know 1 time.",
    " Truck 1 saw you 52% of the time, lost you 1 time and waited 0 s.",
    "",
    "─".repeat(80),
    " 0:16  Wrong    Truck 1       you said yes  you were in a blind area",
    " 0:17  IN PATH  Truck 1       reversing     you were in a blind area",
    " 0:18  IN PATH  Truck 1       reversing     you were in a blind area",
    " 0:19  IN PATH  Truck 1       reversing     you were in a blind area",
  ]
}

test "the review credits a crossing by radio, and notices a driver who was left waiting" {
  screen = walking("_______________1↓y↓↓↓↓e\r")
  expect screen.contains("You never stepped inside")
    and screen.contains("You judged 1 of 1 correctly.")
  expect screen.contains("he knew by radio") and screen.contains("waited 4 s.")
  expect screen.contains("You never called clear, so vehicle 1 is waiting.")
}

test "the review lists an accident, and one that's too long for the screen scrolls" {
  var desk = trainees_desk(yard(), (80, 12))
  expect not desk.press("_______________↓n↓______\r").contains("STRUCK")
  expect desk.press("↓↓↓↓↓↓↓").contains("0:22  STRUCK   Truck 1       reversing")
}

test "walking again starts afresh" {
  screen = walking("{lucky_crossing}e\rw")
  expect screen.contains("Errand 1 of 2") and screen.contains("0:00")
}

test "the replay shows the blind areas, the path and where she really was" {
  expect walking("{lucky_crossing}e\r↓↓\r")
      .lines()
      .map(line => line.trim())
      .filter(line => not line.is_empty())[..11]
    == [
      "From the cab of Truck 1, reversing                                0:18 of 0:20",
      "==================??====================",
      "//////////////<><><><><><>!!██1→//.",
      "//////////////<><>()<><><>!!████//.",
      "//////////////<><><><><><>!!████//.",
      "========================================",
      "░░▓▓▓▓",
      "░░░░",
      "━━━━━━━━━━━······!█!·",
      "You vanished at 0:11. You're in a blind area.",
      "He believes you stayed put, 4 m north of where you are.",
    ]
}

test "the replay says when she vanished and where the driver believed she had gone" {
  var desk = trainees_desk(yard())
  _ = desk.press("______→→→→→→←←←__e\rr_")
  expect desk.press("n").contains("You've just vanished in a blind area.")
  screen = desk.press("→→")
  expect screen.contains("You vanished at 0:15.")
    and screen.contains("??")
    and screen.contains("()")
  expect screen.contains("He believes you went west, 4 m west of where you are.")
}

test "the replay doesn't blame a blind area for hiding her from a van that has none" {
  var desk = trainees_desk(lanes())
  review_after(edit desk, "___↓↓")
  expect desk.press("r_\tn").contains("You've just vanished under his vehicle.")
}

test "the replay plays by itself, stops at the end, and goes back to the review" {
  var desk = trainees_desk(yard())
  expect desk.press("→→e\rr").contains("0:00 of 0:02")
  for shown in ["0:01 of", "0:02 of", "0:02 of"] {
    desk.session.advance(300ms)
    expect desk.screen().contains(shown)
  }

  expect desk.press("_").contains("0:00 of")
  expect desk.press("←").contains("0:00 of") and desk.press("→→→→").contains("0:02 of")
  expect desk.press("\x1b").contains("Review:")
}

test "Tab goes to each cab in turn" {
  var desk = trainees_desk(quarry.load())
  _ = desk.press("e\r\r")
  for title in ["Loader 2", "Dump truck 3", "Haul truck 1"] {
    expect desk.press("\t").contains("From the cab of {title}")
  }
}

test "the view can turn with the cab, and then points to her if she's out of it" {
  var desk = trainees_desk(yard(), (80, 14))
  expect desk.press("e\r\r").contains("1→")
  expect desk.press("v").contains("1↑") and desk.screen().contains("@↑")
}

test "the briefing turns each vehicle's blind areas, and leaves the walk as it was" {
  var desk = trainees_desk(quarry.load())
  screen = desk.press("__?")
  expect screen.contains("Haul truck 1: blind areas")
  expect screen.contains(" 1↑████//") and screen.contains("from each cab.")
  expect desk.press("→→→→→").contains("1→") and desk.press("\t←←←←←←←←←←").contains("2←")
  expect desk.press("\r").contains("0:02")
}

test "the briefing tells her how to wave, and what it takes to be signed off" {
  var desk = trainees_desk(quarry.load())
  screen = desk.press("?")
  expect not screen.contains("…")
  text = screen.lines()[1..22].map(line => line.first_bytes(40).trim()).join(" ")
  expect text.starts_with("You can see the trucks.")
  expect text.contains("wave with h: the nearest in 20 m holds if he sees you.")
  expect text.ends_with(
    "3 passes in a row sign you off. To pass, finish your errands, keep out of moving vehicles' paths, get 3/4 of your judgments right, never trust a driver who doesn't know, and call every hold clear within 30 seconds."
  )
}

test "a long task doesn't hide the way to her errand" {
  task = "Take the night shift's log and the keys to the weighbridge"
  var desk = trainees_desk(busy(1, task: task))
  expect desk.screen().lines()[0].trim_end().ends_with("(** 38 m east) 0:00")
}

test "a long name doesn't hide the question, or how to call clear" {
  var desk = trainees_desk(busy(1, "Articulated dump truck"))
  expect desk.press("1").contains("holding for you: 1 calls clear")
  expect desk.press("→→↓").contains(" 1 know where you are?")
}

test "the replay has room for all that a holding driver believed" {
  var desk = trainees_desk(busy(9))
  review_after(edit desk, "→→→→→→→_______↓↑123456789↑↑←←")
  expect desk.press("r_\t\t{"→".repeat(29)}").contains("5 m southeast of where you are.")
}

// A screen's rows of text, without the map, the layout or the instructor's words, which are Xs.
fn own_words(screen: Str) -> List<Text> {
  screen.lines()
    .filter(line => line.bytes.any(byte => byte is 'a'..='z'))
    .map(line => line.replace("X", "").replace("…", "").replace(" ", ""))
}

type Trucks = Int where 1 <= it <= 9
type Letters = Int where 1 <= it <= 90

test "80 by 24 shows all that a larger screen does, but for the ends of names and tasks" (
  trucks: Trucks,
  name: Letters,
  task: Letters,
  is_called: [Bool; 9],
) {
  site = busy(trucks, "X".repeat(name), "X".repeat(task))
  var small = trainees_desk(site), large = trainees_desk(site, (180, 40))
  calls = List.filled_by(trucks, index => if is_called[index] { "{index + 1}" } else { "" })

  // She's questioned, steps out and back, waves, calls, and walks off. Then she looks from the last
  // cab.
  last_cab = "r_{"\t".repeat(trucks - 1)}"
  for keys in [
    "→→→→→→→_______↓",
    "yyyy↓↑",
    "h",
    calls.join(""),
    "↑↑←←",
    "e\r",
    last_cab,
    "→".repeat(30),
  ] {
    expect own_words(small.press(keys)) == own_words(large.press(keys))
  }
}

type Side = Int where 0 <= it <= 90

test "no keys at any size of screen crash the program" (
  columns: Side,
  rows: Side,
  choices: List<u8>,
) {
  var desk = trainees_desk(yard(), (columns, rows / 3))
  for choice in choices.first_items(60) {
    events = desk.session.active_events().filter(event => event is not :key(:char('q'), _))
    if events.is_empty() { return }
    desk.session.send_event(events[choice % events.size])
    desk.session.advance(200ms)
    _ = desk.screen()
  }
}
