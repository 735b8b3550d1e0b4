// What holds across all the screens. Each one's own tests are beside it.
import ./desk { trainees_desk }
import ./fixtures { busy, yard }

// A screen's rows of text, without the map, the layout or the instructor's words, which are Xs.
fn own_words(screen: Str) -> List<Text> {
  screen.lines()
    .filter(line => line.bytes.any(byte => byte is 'a'..='z'))
    .map(line => line.replace("X", "").replace("…", "").replace(" ", ""))
}

type Trucks = Int where 1 <= it <= 9
type Letters = Int where 1 <= it <= 90

test "80 by 24 shows all that a larger screen does, but for the ends of names and tasks" (
  trucks: Trucks,
  name: Letters,
  task: Letters,
  is_called: [Bool; 9],
) {
  site = busy(trucks, "X".repeat(name), "X".repeat(task))
  var small = trainees_desk(site), large = trainees_desk(site, (180, 40))
  calls = List.filled_by(trucks, index => if is_called[index] { "{index + 1}" } else { "" })

  // She's questioned, steps out and back, waves, calls, and walks off. Then she looks from the last
  // cab.
  last_cab = "r_{"\t".repeat(trucks - 1)}"
  for keys in [
    "→→→→→→→_______↓",
    "yyyy↓↑",
    "h",
    calls.join(""),
    "↑↑←←",
    "e\r",
    last_cab,
    "→".repeat(30),
  ] {
    expect own_words(small.press(keys)) == own_words(large.press(keys))
  }
}

type Side = Int where 0 <= it <= 90

test "no keys at any size of screen crash the program" (
  columns: Side,
  rows: Side,
  choices: List<u8>,
) {
  var desk = trainees_desk(yard(), (columns, rows / 3))
  for choice in choices.first_items(60) {
    events = desk.session.active_events().filter(event => event is not :key(:char('q'), _))
    if events.is_empty() { return }
    desk.session.send_event(events[choice % events.size])
    desk.session.advance(200ms)
    _ = desk.screen()
  }
}
