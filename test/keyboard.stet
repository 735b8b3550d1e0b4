// Types into a program on a terminal of its own, for the scripts in this folder.
import exec
import net
import tasks
import extra/tui

// Plays the program's output on `screen`, which is a terminal emulator, until that shows `text`.
fn wait_for(terminal: net.Conn, edit screen: tui.Pane, text: Str) {
  while not screen.frame(0).text().contains(text) {
    output = tasks.limit_waits(20s, () => terminal.next()) catch _ { none }
    _ = screen.push(output else panic("it didn't show {text}, but {screen.frame(0).text()}"))
  }
}

// Waits for the screen to show `first`. Each step is then some keys, and what the screen has to
// show after them. Returns how long each step took.
pub fn drive<E>(
  command: exec.Command,
  first: Str,
  steps: [(Text, Text)],
  finish: fn(exec.Child, net.Conn) fails E,
  size: (u16, u16) = (80, 24),
) -> List<Duration> {
  (columns, rows) = size
  options = exec.Start {
    input: :terminal,
    output: :terminal,
    rows,
    columns,
    input_permit: exec.any_input(),
  }

  :started(child) = exec.start(command, options) else panic("it didn't start")
  terminal = Exec.stream(child, :input) else panic("it has no terminal")
  var screen = tui.Pane.new(columns, rows, 0)
  wait_for(terminal, edit screen, first)
  var times = List<Duration>()
  for (keys, shown) in steps {
    start = Clock.monotonic()
    terminal.add(keys.bytes)
    wait_for(terminal, edit screen, shown)
    times.push(Clock.monotonic() - start)
  }

  finish(child, terminal)
  times
}

// Takes the steps, and quits.
pub fn play(
  command: exec.Command,
  steps: [(Text, Text)],
  first: Str = "blind areas",
  size: (u16, u16) = (80, 24),
) -> List<Duration> {
  drive(command, first, steps, size: size, (child, terminal) => {
    terminal.add("q".bytes)

    // Read to the end, since it can't end while the terminal's buffer is full.
    while tasks.limit_waits(10s, () => terminal.next()) is not none {}
    if not exec.wait_for_end(child) is :exited(0) { panic("it didn't end cleanly") }
  })
}
