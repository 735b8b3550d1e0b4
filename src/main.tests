// These tests run the real main on a fake terminal. Time is simulated, so waiting takes no time.
import file_details
import sockets { FakeSignals }
import system { FakeDisk, FakeEnv, FakeLog, FakeStdin, FakeStdout }
import unix { FakeTerminal }
import ./fixtures { crossing_text, good_events, pit_text, record_text, yard_text }

with Env = FakeEnv.new(),
  Fs, Disk, FileInfo, FileControl = FakeDisk.new(),
  Log = FakeLog.new(),
  Signals = FakeSignals.new(),
  Stdin = FakeStdin { input: [], stays_open: true },
  Stdout, Console = FakeStdout.new(),
  Terminal = FakeTerminal.new()

test "q quits, and the terminal is put back" {
  // If the q were lost, the program would rightly keep running.
  run_as_written()
  Stdin.after(1s, "\r")
  Stdin.after(2s, "q")
  expect main() == 0 and Terminal.mode is :normal
  expect Stdout.out.contains("Errand 1")
}

test "Ctrl-C isn't a success" {
  run_as_written()
  Stdin.after(1s, "\x03")
  expect main() == 130
}

test "the terminal is put back after SIGTERM" {
  run_as_written()  // If the signal were lost, the program would rightly keep running.
  Signals.after(1s, :term)
  _ = main()
  expect Terminal.mode is :normal and Signals.exit_signal == :term
}

test "it says so if there's no terminal" {
  Terminal.attached = false
  expect main() == 1 and Log.lines.any(line => line.contains("can't use the terminal"))
}

test "the instructor's site is used" {
  run_as_written()
  Fs.files["yard.txt"] = copy yard_text.bytes
  Env.arguments = ["yard.txt"]
  Stdin.after(1s, "q")
  expect main() == 0 and Stdout.out.contains("Yard")
}

test "a mistake in the site is reported with its line" {
  Fs.files["yard.txt"] = copy yard_text.replace("load 3", "load").bytes
  Env.arguments = ["yard.txt"]
  expect main() == 1
  expect Log.lines == [
    "blindspot: line 21 of the site file: expected an order and a number from 1 to 999, such as reverse left 3",
  ]
}

test "a site needs a vehicle, and each vehicle one route with orders" {
  (text, mistake) = each(
    (copy pit_text.cut_text("vehicle 1").0, "in the site file: there's no vehicle"),
    (copy pit_text.cut_text("  reverse 2").0, "line 23 of the site file: the route has no orders"),
    (
      "{pit_text}\nroute 1 east\n  wait 1",
      "line 27 of the site file: there's more than one route 1",
    ),
  )
  Fs.files["pit.txt"] = copy text.bytes
  Env.arguments = ["pit.txt"]
  expect main() == 1 and Log.lines == ["blindspot: {mistake}"]
}

test "a site that's missing is reported" {
  Env.arguments = ["yard.txt"]
  expect main() == 1 and Log.lines == ["blindspot: \"yard.txt\": no such file or folder"]
}

test "--print-site prints the built-in site" {
  Env.arguments = ["--print-site"]
  expect main() == 0 and Stdout.out == quarry.source.bytes
}

test "--report needs no terminal, and leaves even a half-written entry where it is" {
  Terminal.attached = false
  file = "{record_text(crossing_text, [good_events])}12ab".into_bytes()
  Fs.files["ann"] = file
  Env.arguments = ["--report", "ann"]
  expect main() == 0 and Fs.files["ann"] == file
  expect Stdout.out
    == "Crossing\nWalk 1, 0:06: pass\nNot signed off: 1 of 3 passes in a row\n".bytes
}

test "a missing record is refused, and isn't created" {
  Env.arguments = [each("--report", "--open"), "ann"]
  expect main() == 1 and Log.lines == ["blindspot: \"ann\": no such file or folder"]
  expect Fs.files.is_empty()
}

test "a file that isn't a record is refused" {
  Fs.files["yard.txt"] = copy yard_text.bytes
  Env.arguments = [each("--report", "--open"), "yard.txt"]
  expect main() == 1 and Log.lines == ["blindspot: yard.txt: it isn't a record, or it's damaged"]
}

test "the instructor's options take no other arguments" {
  option = each("--report", "--open")
  Env.arguments = [option, "ann", each("yard.txt", "--print-site", "--record=bob")]
  expect main() == 2 and Log.lines[0].contains("{option} takes no other arguments")
}

test "options that do different jobs can't be combined" {
  (arguments, conflict) = each(
    ("--report a --open a", "--report takes no other arguments"),
    ("--print-site --record a", "--print-site takes no --record"),
    ("--print-site x.txt", "--print-site takes no SITE"),
  )
  Env.arguments = arguments.words().map(word => "{word}")
  expect main() == 2 and Log.lines[0].contains(conflict)
  expect Stdout.out.is_empty() and Fs.files.is_empty()
}

test "a link to nowhere is refused as a record, and leaves no empty file" {
  file_details.make_symlink("nowhere", "ann")
  Env.arguments = ["--record", "ann"]
  expect main() == 1 and not io.exists("nowhere")
  expect Log.lines == ["blindspot: \"ann\": no such file or folder"]
}
