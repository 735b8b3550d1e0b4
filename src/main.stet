// blindspot [--record FILE] [SITE]
// blindspot --report FILE
// blindspot --open FILE
//
// Where the Driver Can't See, a quarry induction trainer.
import cli
import io
import screen_io { ScreenIo }
import system
import terminal
import extra/term_ui as ui
import ./app { App }
import ./browser { Browser }
import ./list_screen
import ./quarry
import ./record { Record }
import ./record_file
import ./recorder { Recorder }
import ./site_file
import ./view

// Run errands on foot among quarry trucks, and judge whether each driver knows where you are.
data Options {
  site: cli.File?,    // an instructor's site file, in place of the built-in quarry
  print_site: Bool,   // print the built-in quarry's file, to copy and change
  record: cli.File?,  // keep the walks in this file, or carry on from it
  report: cli.File?,  // print the marks and the standing in a record
  open: cli.File?,    // look through a record's reviews and replays
}

Options is cli.Cli {
  site as "SITE",
  print_site as "--print-site",
  record as "--record FILE",
  report as "--report FILE",
  open as "--open FILE"
}

fn Options.conflict(self) -> LogLine? {
  given = [
    @site is not none,
    @print_site,
    @record is not none,
    @report is not none,
    @open is not none,
  ].count(is_given => is_given)
  if given <= 1 { return none }
  if @report is not none {
    "--report takes no other arguments"
  } else if @open is not none {
    "--open takes no other arguments"
  } else if @print_site {
    if @site is none { "--print-site takes no --record" } else { "--print-site takes no SITE" }
  } else {
    none
  }
}

// How long the program has to finish after a signal such as SIGTERM.
const time_to_stop = 5s

const ui_options = ui.Options { uses_mouse: false }

// Takes over the terminal while `run` runs, puts it back, and returns the exit code.
fn on_screen(run: fn(terminal.Screen) -> ui.Ending) -> u8 {
  (ending, received) = terminal.full_screen(time_to_stop, screen => run(screen)) catch e {
    return io.report(1, "blindspot: can't use the terminal: {e}")
  }

  // If a signal stopped the program, it exits by that signal once main has returned.
  if received is some(signal) { Signals.exit_with_signal(signal) }
  match ending {
    :quit => 0
    :interrupted => 130  // as a shell reports Ctrl-C
  }
}

// Shows screens that save nothing. If one panics, that only undoes the key.
fn show<State: Copy + Owned>(
  take start: State,
  pass: concurrent fn(edit State, edit ui.ViewProvider),
) -> u8 {
  var state = start
  on_screen(screen => with ScreenIo = screen.io() { ui.run(edit state, ui_options, pass) })
}

// A panic ends this run. If it were undone, as it is in `show`, she would carry on with a walk
// that isn't the one in the file.
fn train_on_record(path: Path, site_text: Str?) -> u8 {
  var (recorder, past) = Recorder.open(path, site_text)
  var app = App.after(past.site, past.passes()), failure: io.Error? = none
  code = on_screen(screen => with ScreenIo = screen.io() {
    ui.run_without_undo(ui_options, (edit provider) => with ui.View = edit provider {
      // What followed from a key is drawn only after this pass, and never if it wasn't recorded.
      if failure is none {
        view.show(edit app)
        recorder.keep(app.walk) catch e {
          failure = e
          ui.quit()
        }
      }
    })
  })

  if failure is some(e) { io.report(1, "blindspot: can't write the record: {e}") } else { code }
}

fn report_mistake(mistake: site_file.Mistake) -> u8 {
  place = if mistake.line is some(line) {
    "line {line} of the site file"
  } else {
    "in the site file"
  }

  io.report(1, "blindspot: {system.unquoted_line(place)}: {system.unquoted_line(mistake.message)}")
}

// Says why the record can't be used.
fn refuse(options: Options, reason: LogLine) -> u8 {
  file = options.record else options.report else options.open else panic("a record was named")
  io.report(1, "blindspot: {file}: {reason}")
}

fn print(text: Str) -> u8 {
  io.write_stdout(text) catch e { return io.report(1, "blindspot: output was lost: {e}") }

  0
}

fn read_record(path: Path) -> Record { Record.read(io.read(path)) }

fn run(options: Options) -> u8 {
  // Without --record, nothing is saved or changed.
  claim never uses files except [files.read, train_on_record]
  claim if options.record is none { train_on_record never called }

  if options.print_site { return print(quarry.source) }
  if options.report is some(file) { return print(read_record(file.path()).report()) }
  if options.open is some(file) {
    return show(Browser.new(read_record(file.path())), list_screen.pass)
  }

  site_text: Text? = if options.site is some(file) { io.read_text(file.path()) } else { none }
  if options.record is some(file) { return train_on_record(file.path(), site_text) }
  site = if site_text is some(text) { site_file.parse(text) } else { quarry.load() }
  show(App.new(site), view.pass)
}

fn main() -> u8 {
  options = cli.read<Options>("blindspot") catch e { return cli.report(e) }
  if options.conflict() is some(message) { return cli.report(cli.invalid("blindspot", message)) }
  run(options) catch e {
    match e {
      io.Error(reason) => io.report(1, "blindspot: {reason}")
      site_file.Mistake(mistake) => report_mistake(mistake)
      record_file.Unreadable(_) => refuse(options, "it isn't a record, or it's damaged")
      recorder.Refusal(refusal) => refuse(options, refusal.message)
    }
  }
}
