// blindspot [SITE]
// blindspot --report FILE
//
// Where the Driver Can't See, a quarry induction trainer.
import cli
import io
import screen_io { ScreenIo }
import system
import terminal
import extra/term_ui as ui
import ./app { App }
import ./quarry
import ./record { Record }
import ./record_file
import ./site { Site }
import ./site_file
import ./view

// Run errands on foot among quarry trucks, and judge whether each driver knows where you are.
data Options {
  site: cli.File?,    // an instructor's site file, in place of the built-in quarry
  print_site: Bool,   // print the built-in quarry's file, to copy and change
  report: cli.File?,  // print the marks and the standing in a record
}

Options is cli.Cli {
  site as "SITE", print_site as "--print-site", report as "--report FILE"
}

fn Options.conflict(self) -> LogLine? {
  given = [@site is not none, @print_site, @report is not none].count(is_given => is_given)
  if given <= 1 { return none }
  if @report is not none {
    "--report takes no other arguments"
  } else {
    "--print-site takes no SITE"
  }
}

// How long the program has to finish after a signal such as SIGTERM.
const time_to_stop = 5s

// Takes over the terminal, runs the view until it ends, and then puts the terminal back.
fn run_on_screen(edit app: App) -> ui.Ending {
  (ending, received) = terminal.full_screen(time_to_stop, screen => with ScreenIo = screen.io() {
    ui.run(
      edit app,
      ui.Options { uses_mouse: false },
      (edit draft, edit provider) => with ui.View = edit provider { view.show(edit draft) },
    )
  })

  // If a signal stopped the program, it exits by that signal once main has returned.
  if received is some(signal) { Signals.exit_with_signal(signal) }
  ending
}

fn load_site(file: cli.File?) -> Site {
  named = file else return quarry.load()
  site_file.parse(io.read_text(named.path()))
}

fn report_mistake(mistake: site_file.Mistake) -> u8 {
  place = if mistake.line is some(line) {
    "line {line} of the site file"
  } else {
    "in the site file"
  }

  io.report(1, "blindspot: {system.unquoted_line(place)}: {system.unquoted_line(mistake.message)}")
}

// Says why a record can't be used.
fn refuse(file: cli.File, reason: LogLine) -> u8 { io.report(1, "blindspot: {file}: {reason}") }

fn print(text: Str) -> u8 {
  io.write_stdout(text) catch e { return io.report(1, "blindspot: output was lost: {e}") }

  0
}

fn print_report(file: cli.File) -> u8 {
  claim never uses files except [files.read]

  record = Record.of(record_file.read(io.read(file.path()))) catch e {
    return match e {
      io.Error(reason) => io.report(1, "blindspot: {reason}")
      record_file.Unreadable(_) => refuse(file, "it isn't a record, or it's damaged")
    }
  }

  print(record.report())
}

fn main() -> u8 {
  options = cli.read<Options>("blindspot") catch e { return cli.report(e) }
  if options.conflict() is some(message) { return cli.report(cli.invalid("blindspot", message)) }
  if options.print_site { return print(quarry.source) }
  if options.report is some(file) { return print_report(file) }

  chosen = load_site(options.site) catch e {
    return match e {
      io.Error(reason) => io.report(1, "blindspot: {reason}")
      site_file.Mistake(mistake) => report_mistake(mistake)
    }
  }

  var app = App.new(chosen)
  ending = run_on_screen(edit app) catch e {
    return io.report(1, "blindspot: can't use the terminal: {e}")
  }

  match ending {
    :quit => 0
    :interrupted => 130  // as a shell reports Ctrl-C
  }
}
