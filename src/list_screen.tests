import ./desk { Desk }
import ./fixtures { busy_text, crossing_text, good_events, record_of }
import ./keys { keys_at, typed }
import ./quarry
import ./site_file
import ./walk { Event }

// The instructor's terminal.
data Office { state: Browser, session: ui.Session }

fn Office.new(site_text: Str, walks: [List<Event>]) -> Office {
  Office { state: Browser.new(record_of(site_text, walks)), session: ui.Session.new((80, 24)) }
}

fn Office.press(edit self, keys: Str) -> Text {
  @session.send_keys(typed(keys))
  edit state = @state
  @session.render((edit provider) => with ui.View = edit provider { show(edit state) }).text()
}

fn rows(screen: Str) -> List<Text> {
  screen.lines().map(line => "{line.trim_end()}").filter(line => not line.is_empty())
}

test "the list has the site's name, each walk and her standing" {
  var office = Office.new(crossing_text, [good_events, [:end]])
  expect rows(office.press("")) == [
    " Yard{" ".repeat(67)}2 walks",
    "Walk 1, 0:06: pass",
    "Walk 2, 0:00: fail (unfinished)",
    "─".repeat(80),
    "Not signed off: 0 of 3 passes in a row",
    "↑↓ choose  enter review  q quit",
  ]
}

test "Enter does nothing in a record with no walks" {
  var office = Office.new(crossing_text, [])
  expect office.press("") == office.press("↓\r")
  _ = office.press("q")
  expect office.session.has_quit()
}

test "a review has her standing after that walk, and not her latest" {
  var office = Office.new(crossing_text, [good_events, good_events, good_events])
  expect office.press("").contains("Signed off: walks 1 to 3")
  expect office.press("↓\r").contains("Not signed off: 2 of 3 passes in a row")
}

test "Esc goes from a replay to its review, and then to the same place in a long list" {
  var office = Office.new(crossing_text, List.filled(40, [Event.end]))
  expect office.press("{"↓".repeat(39)}\rr").contains("From the cab")
  expect office.press("\x1b").contains("Review:")
  expect office.press("\x1b").contains("Walk 40, 0:00") and office.state.selected == 39
}

test "the longest mark is shown whole" {
  var desk = Desk.new(site_file.parse(busy_text(9)))
  desk.review_after("→→→→→→→_______↓↑123456789{"_".repeat(30)}")
  var office = Office.new(busy_text(9), [desk.state.walk.events])
  expect rows(office.press(""))[1..3]
    == ["Walk 1, 0:55:", "  fail (unfinished, in a path, trusted, misjudged, long hold, no clear)"]
}

test "no keys let anybody walk" (choices: List<u8>) {
  var office = Office.new(crossing_text, [good_events[..2], good_events])
  expect not office.press("\r").contains("walk again")
  expect office.press("w?e1_").contains("Review:")
  for choice in choices.first_items(40) {
    events = office.session.active_events().filter(event => event is not :key(:char('q'), _))
    office.session.send_event(events[choice % events.size])
    screen = office.press("")
    expect ["Review:", "From the cab", "2 walks"].any(title => screen.contains(title))
  }
}

type Road = Int where 0 <= it < 3
type Key = Int where 0 <= it < 13

// The review, and each second of the replay from each cab. Only the review's keys may differ.
fn all_screens(seconds: Size, press: fn(Str) -> Text) -> List<Text> {
  var screens = [press("").lines()[..23].join("\n"), press("r_")] + List<Text>()
  for step in ["→", "←", "→"] {
    for _ in 0..seconds { screens.push(press(step)) }
    screens.push(press("\t"))
  }

  _ = press("\x1b")
  screens
}

test "any walks reopen with the reviews and replays that she had" (
  outings: [(Road, List<Key>); 2],
) {
  set_time_limit(120s)
  var desk = Desk.new(quarry.load()), walks = List<List<Event>>(), seen = List<List<Text>>()
  for (road, choices) in outings {
    _ = desk.press(["←←←↑↑↑↑", "↓←←←←←←←←←↓", "↓→→→→→→→→→→↓"][road])
    _ = desk.press(keys_at(choices.first_items(25), "↑↓←→_123hyyn↑"))
    _ = desk.press("nnne")

    // The file may end just before the e, as it would after a crash.
    walks.push(desk.state.walk.events.filter(event => event is not :end or road == 0))
    _ = desk.press("\r")
    seen.push(all_screens(desk.state.walk.second(), pressed => desk.press(pressed)))
    _ = desk.press("w")
  }

  var office = Office.new(quarry.source, walks)
  for attempt, screens in seen {
    _ = office.press("\r")
    expect all_screens(office.state.record.walks[attempt].mark.seconds, keys => office.press(keys))
      == screens
    _ = office.press("\x1b")
    _ = office.press("↓")
  }
}
