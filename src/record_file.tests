import ./fixtures { record_text }

const two_walks: List<List<Event>> = [[:act(:radio(1)), :answer(0, true)], [:act(:wait), :end]]

fn sample() -> List<u8> { record_text("site\n", two_walks).into_bytes() }

test "any site's text and any events read back" (site_text: Text, drawn: List<List<Event>>) {
  walks = drawn.filter(events => not events.is_empty())
  file = record_text(site_text, walks)
  contents = read(file)
  expect contents.site_text == site_text and contents.walks == walks
  expect contents.end.size == file.size
}

test "a file that's cut anywhere after its site has just its whole entries" {
  file = sample()
  size = each(blank("site\n").size..=file.size)
  whole = file[..size].count(byte => byte == '\n') - 1
  contents = read(file[..size])
  expect contents.walks.flat_map(events => events) == two_walks.flat_map(events => events)[..whole]
  expect contents.end.size - 1 == file[..size].find_last('\n')
}

test "a last entry that a power cut has left zeros in is dropped" {
  var file = sample()
  start = file.size - each(10, 20)
  for at in start..start + 10 { file[at] = 0 }
  expect read(file).walks == [two_walks[0], [:act(:wait)]]
}

test "a file that has no whole site isn't a record" {
  expect read(sample()[..each(0..blank("site\n").size)]) fails Unreadable {}
  expect read(each("site Yard\nmap\n", "\n", "\0\n")) fails Unreadable {}
}

test "a change to any byte before the last newline is refused" {
  var file = sample()
  file[each(0..file.size - 1)] ^= each(1, 0x80)
  expect read(file) fails Unreadable {}
}

test "a line that's taken out of the middle, or repeated, is refused" {
  var lines = record_text("site\n", two_walks).lines().map(line => "{line}\n")
  at = each(0..lines.size - 1)
  if each(true, false) { _ = lines.remove(at) } else { lines.insert(at, copy lines[at]) }
  expect read(lines.join("")) fails Unreadable {}
}

test "walks that are out of order are refused" {
  var file = record_text("site\n", two_walks), end = read(file).end
  file.add(end.line_for(each(0, 3), :end))
  expect read(file) fails Unreadable {}
}
