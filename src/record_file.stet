// The bytes of a record. The first line has the site's text, and each later one has an event. Lines
// are only ever added. Each is some JSON, after a checksum of it and of all the JSON above it.
import crc
import json { Json }
import ./walk { Event }

data Header { site_text: Text }

// `attempt` is how many walks came before the one that had this event.
data Entry { attempt: Size, event: Event }

Header is Json { is_saved = true }
Entry is Json { is_saved = true }

// It isn't a record, or it has been damaged.
pub data Unreadable {}

// The end of a file's whole lines, which is where the next one goes.
pub type End { pub readonly size: Size = 0, checksum: u32 = 0 }

pub data Contents { site_text: Text, walks: List<List<Event>>, end: End }

const checksum_digits = 8

// Returns the line that holds `value`, and moves past it.
fn End.line_with(edit self, value: Str) -> Text {
  @checksum = crc.crc32(@checksum, value)
  line = "{Int(@checksum).hex(checksum_digits)} {value}\n"
  @size += line.size
  line
}

pub fn End.line_for(edit self, attempt: Size, event: Event) -> Text {
  @line_with(json.encode(Entry { attempt, event }))
}

// The whole file of a record that has no walks yet.
pub fn blank(site_text: Str) -> Text {
  var end = End {}
  end.line_with(json.encode(Header { site_text }))
}

// The most bytes that an entry can take after this many walks. It would begin the next one, with a
// step north or south, which is the longest event.
fn longest_entry(walks: Size) -> Size {
  var end = End {}
  end.line_for(walks, :act(:step(:north))).size
}

// Returns the JSON in the line that comes next, and moves past it. A last line that looks half
// written counts as none: it has no newline, or a power cut has left zeros in it.
fn End.read_line(edit self, file: [u8]) -> Text? {
  (line, some(rest)) = file[@size..].cut('\n') else return none
  if rest.is_empty() and line.has(0) { return none }
  (_, some(value)) = (line.utf8() else fail Unreadable {}).cut(' ') else fail Unreadable {}
  if @line_with(value).trim_suffix("\n").bytes != line { fail Unreadable {} }
  value
}

pub fn read(file: [u8]) -> Contents {
  var end = End {}, walks = List<List<Event>>()
  first = end.read_line(file) else fail Unreadable {}
  header = json.decode_saved<Header>(first) catch _ { fail Unreadable {} }
  while end.read_line(file) is some(value) {
    entry = json.decode_saved<Entry>(value) catch _ { fail Unreadable {} }
    if entry.attempt == walks.size { walks.push([]) }
    if entry.attempt != walks.size - 1 { fail Unreadable {} }
    walks[entry.attempt].push(entry.event)
  }

  // Each entry is on the disk before the next is begun, so a crash can't leave more than one.
  if file.size - end.size > longest_entry(walks.size) { fail Unreadable {} }
  Contents { site_text: header.site_text, walks, end }
}
