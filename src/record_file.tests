import ./fixtures { record_text }
import ./keys { actions_for }

const two_walks: List<List<Event>> = [[:act(:radio(1)), :answer(0, true)], [:act(:wait), :end]]

fn sample() -> List<u8> { record_text("site\n", two_walks).into_bytes() }

test "any site's text and any events read back" (site_text: Text, drawn: List<List<Event>>) {
  walks = drawn.filter(events => not events.is_empty())
  file = record_text(site_text, walks)
  contents = read(file)
  expect contents.site_text == site_text and contents.walks == walks
  expect contents.end.size == file.size
}

test "a file that's cut anywhere after its site has just its whole entries" {
  file = sample()
  size = each(blank("site\n").size..=file.size)
  whole = file[..size].count(byte => byte == '\n') - 1
  contents = read(file[..size])
  expect contents.walks.flat_map(events => events) == two_walks.flat_map(events => events)[..whole]
  expect contents.end.size - 1 == file[..size].find_last('\n')
}

test "a last entry that a power cut has left zeros in is dropped" {
  var file = sample()
  start = file.size - each(10, 20)
  for at in start..start + 10 { file[at] = 0 }
  expect read(file).walks == [two_walks[0], [:act(:wait)]]
}

// An event of each kind and length that a walk can have.
fn real_events() -> List<Event> {
  actions_for("↑→↓←_9h").map(action => Event.act(action))
    + [:answer(8, true), :answer(8, false), :end]
}

type Choice = Int where 0 <= it < 10

test "whatever is written over a record or past its end, it's refused or loses one entry at most" (
  choices: [Choice; 4],
  rubbish: u8,
  length: u8,
) {
  events = choices.map(choice => real_events()[choice])
  sound = record_text("site\n", [events[..2], events[2..]]).into_bytes()
  for start in blank("site\n").size..=sound.size {
    for byte in [0, 'x', rubbish] {
      var file = copy sound
      file.grow_to(start + length, byte)
      for at in start..start + length { file[at] = byte }
      contents = read(file) catch _ { continue }
      kept = contents.walks.flat_map(walk => walk)
      expect kept == events or kept == events[..3]
    }
  }
}

// An entry has its walk's number, so the longest grows with the 11th walk, and the 101st.
test "an unreadable end is dropped just if the next entry could be that long" {
  walks: List<List<Event>> = List.filled(each(0, 1, 9, 10, 11, 99, 100), [Event.act(:wait)])
  sound = record_text("site\n", walks)
  longest = real_events()
      .map(event => record_text("site\n", walks + [[event]]).size - sound.size)
      .max()
    else panic("there are events")
  (fill, last) = each(("\0", "\0"), ("x", "x"), ("\0", "\n"))
  for length in 2..=2 * longest {
    file = "{sound}{fill.repeat(length - 1)}{last}"
    if length <= longest {
      expect read(file) == read(sound)
    } else {
      expect read(file) fails Unreadable {}
    }
  }
}

test "a file that has no whole site isn't a record" {
  expect read(sample()[..each(0..blank("site\n").size)]) fails Unreadable {}
  expect read(each("site Yard\nmap\n", "\n", "\0\n")) fails Unreadable {}
}

test "a change to any byte before the last newline is refused" {
  var file = sample()
  file[each(0..file.size - 1)] ^= each(1, 0x80)
  expect read(file) fails Unreadable {}
}

test "a line that's taken out of the middle, or repeated, is refused" {
  var lines = record_text("site\n", two_walks).lines().map(line => "{line}\n")
  at = each(0..lines.size - 1)
  if each(true, false) { _ = lines.remove(at) } else { lines.insert(at, copy lines[at]) }
  expect read(lines.join("")) fails Unreadable {}
}

test "walks that are out of order are refused" {
  var file = record_text("site\n", two_walks), end = read(file).end
  file.add(end.line_for(each(0, 3), :end))
  expect read(file) fails Unreadable {}
}
