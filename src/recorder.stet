// Adds a run's walks to a record, which no other run may add to meanwhile.
import io
import ./quarry
import ./record { Record }
import ./record_file { End }
import ./site_file
import ./walk { Walk }

pub table Refusal | message: LogLine {
  in_use          | "another run is recording to it"
  other_site      | "it's the record of a different site"
}

pub type Recorder {
  // This one turn lasts for the whole run, and its lock keeps other runs out.
  log: io.Appender,
  end: End,
  // The walk that she's on, and how many of its events the file has.
  attempt: Size,
  kept: Size = 0,
}

// A new record appears whole or not at all, and never for a site that has a mistake.
fn create(path: Path, site_text: Str) {
  _ = site_file.parse(site_text)

  io.save_new(path, record_file.blank(site_text)) catch io.Error { reason: :exists, .. } {
    // Either another run has created it first, or it's a link to nowhere.
    if io.stat(path) is none { fail io.error(path, :missing) }
  }
}

// Also returns the walks so far. `site_text` is that of the site she named, if she named one.
pub fn Recorder.open(path: Path, site_text: Str?) -> (Recorder, Record) {
  if io.stat(path) is none { create(path, site_text else quarry.source) }
  var log = io.open_appender(path, wait: 0s) catch io.Error { reason: :busy, .. } {
    fail Refusal.in_use
  }

  contents = record_file.read(log.file.read_all())
  if site_text is some(named) and named != contents.site_text { fail Refusal.other_site }
  past = Record.of(contents)

  // Only a file that has been accepted loses its half-written entry.
  if log.size > contents.end.size { log.cut_to(contents.end.size) }
  (Recorder { log, end: contents.end, attempt: contents.walks.size }, past)
}

// Adds whatever has happened in this walk since the last call, and waits until it's on the disk.
// After a failure, the recorder can't be used again.
pub fn Recorder.keep(edit self, taken: Walk) {
  // It only adds to the file, and syncs all that it adds.
  claim never uses files except [io.Appender.add, io.Appender.sync]
  claim if succeeds and @log.size != old @log.size { @log.synced_size == @log.size }

  if taken.attempt != @attempt { (@attempt, @kept) = (taken.attempt, 0) }
  for event in taken.events[@kept..] {
    @log.add(@end.line_for(@attempt, event))
    @log.sync()
  }

  @kept = taken.events.size
}
