import ./desk { Desk, instructors_desk, review_after, trainees_desk }
import ./fixtures { busy_text, crossing_text, good_events }
import ./keys { keys_at }
import ./quarry
import ./site_file
import ./walk { Event }

fn rows(screen: Str) -> List<Text> {
  screen.lines().map(line => "{line.trim_end()}").filter(line => not line.is_empty())
}

test "the list has the site's name, each walk and her standing" {
  var desk = instructors_desk(crossing_text, [good_events, [:end]])
  expect rows(desk.screen()) == [
    " Crossing{" ".repeat(63)}2 walks",
    "Walk 1, 0:06: pass",
    "Walk 2, 0:00: fail (unfinished)",
    "─".repeat(80),
    "Not signed off: 0 of 3 passes in a row",
    "↑↓ choose  enter review  q quit",
  ]
}

test "Enter does nothing in a record with no walks" {
  var desk = instructors_desk(crossing_text, [])
  expect desk.screen() == desk.press("↓\r")
  _ = desk.press("q")
  expect desk.session.has_quit()
}

test "a review has her standing after that walk, and not her latest" {
  var desk = instructors_desk(crossing_text, [good_events, good_events, good_events])
  expect desk.screen().contains("Signed off: walks 1 to 3")
  expect desk.press("↓\r").contains("Not signed off: 2 of 3 passes in a row")
}

test "Esc goes from a replay to its review, and then to the same place in a long list" {
  var desk = instructors_desk(crossing_text, List.filled(40, [Event.end]))
  expect desk.press("{"↓".repeat(39)}\rr").contains("From the cab")
  expect desk.press("\x1b").contains("Review:")
  expect desk.press("\x1b").contains("Walk 40, 0:00") and desk.state.selected == 39
}

test "the longest mark is shown whole" {
  var desk = trainees_desk(site_file.parse(busy_text(9)))
  review_after(edit desk, "→→→→→→→_______↓↑123456789{"_".repeat(30)}")
  var his = instructors_desk(busy_text(9), [desk.state.walk.events])
  expect rows(his.screen())[1..3]
    == ["Walk 1, 0:55:", "  fail (unfinished, in a path, trusted, misjudged, long hold, no clear)"]
}

test "no keys let anybody walk" (choices: List<u8>) {
  var desk = instructors_desk(crossing_text, [good_events[..2], good_events])
  expect not desk.press("\r").contains("walk again")
  expect desk.press("w?e1_").contains("Review:")
  for choice in choices.first_items(40) {
    events = desk.session.active_events().filter(event => event is not :key(:char('q'), _))
    desk.session.send_event(events[choice % events.size])
    screen = desk.screen()
    expect ["Review:", "From the cab", "2 walks"].any(title => screen.contains(title))
  }
}

type Road = Int where 0 <= it < 3
type Key = Int where 0 <= it < 13

// The review, and each second of the replay from each cab. Only the review's keys may differ.
fn all_screens<State>(edit desk: Desk<State>, seconds: Size) -> List<Text> {
  var screens = [desk.screen().lines()[..23].join("\n"), desk.press("r_")] + List<Text>()
  for step in ["→", "←", "→"] {
    for _ in 0..seconds { screens.push(desk.press(step)) }
    screens.push(desk.press("\t"))
  }

  _ = desk.press("\x1b")
  screens
}

test "any walks reopen with the reviews and replays that she had" (
  outings: [(Road, List<Key>); 2],
) {
  set_time_limit(120s)
  var desk = trainees_desk(quarry.load()), walks = List<List<Event>>(), seen = List<List<Text>>()
  for (road, choices) in outings {
    _ = desk.press(["←←←↑↑↑↑", "↓←←←←←←←←←↓", "↓→→→→→→→→→→↓"][road])
    _ = desk.press(keys_at(choices.first_items(25), "↑↓←→_123hyyn↑"))
    _ = desk.press("nnne")

    // The file may end just before the e, as it would after a crash.
    walks.push(desk.state.walk.events.filter(event => event is not :end or road == 0))
    _ = desk.press("\r")
    seen.push(all_screens(edit desk, desk.state.walk.second()))
    _ = desk.press("w")
  }

  var his = instructors_desk(quarry.source, walks)
  for attempt, screens in seen {
    _ = his.press("\r")
    expect all_screens(edit his, his.state.record.walks[attempt].mark.seconds) == screens
    _ = his.press("\x1b")
    _ = his.press("↓")
  }
}
