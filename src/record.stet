// The walks that a record holds, with their marks.
import printf
import ./mark { Mark }
import ./record_file { Contents, Unreadable }
import ./site { Site }
import ./site_file
import ./standing { Standing }
import ./walk { Event, Walk }
import ./words { clock }

// A walk's scenes are large, so they're worked out again when they're wanted.
pub data PastWalk { events: List<Event>, mark: Mark }

pub type Record { pub readonly site: Frozen<Site>, pub readonly walks: List<PastWalk> }

pub fn Record.of(contents: Contents) -> Record fails Unreadable {
  // It has every walk in the file, in order, and each one's mark is that of its own events.
  claim if succeeds {
    result.walks.size == contents.walks.size and every attempt, past in result.walks {
      past.events == contents.walks[attempt]
        and past.mark == Mark.of(Walk.retake(result.site, attempt, past.events))
    }
  }

  site = Frozen.of(site_file.parse_recorded(contents.site_text) catch _ { fail Unreadable {} })
  var walks = List<PastWalk>()
  for attempt, events in contents.walks {
    taken = Walk.retake(site, attempt, events) catch _ { fail Unreadable {} }
    walks.push(PastWalk { events, mark: Mark.of(taken) })
  }

  Record { site, walks }
}

pub fn Record.read(file: [u8]) -> Record { Record.of(record_file.read(file)) }

pub fn Record.passes(self) -> List<Bool> { @walks.map(past => past.mark.is_pass()) }

pub fn Record.standing(self) -> Standing {
  // Nothing but three walks in a row with no reason to fail signs her off.
  claim if result is :signed_off(first_walk) {
    every attempt in first_walk - 1..first_walk + 2 { @walks[attempt].mark.reasons.size == 0 }
  }

  claim result == Standing.after(@walks.map(past => past.mark.reasons.size == 0))

  Standing.after(@passes())
}

pub fn Record.walk_line(self, attempt: Size) -> Text {
  mark = @walks[attempt].mark
  "Walk {attempt + 1}, {clock(mark.seconds)}: {mark.verdict()}"
}

pub fn Record.report(self) -> Text {
  var report = "{printf.replace_control_chars(@site.name)}\n"
  for attempt in 0..@walks.size { report.add("{@walk_line(attempt)}\n") }
  "{report}{@standing().line()}\n"
}
