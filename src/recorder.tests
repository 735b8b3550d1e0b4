// These tests run the real main, on a simulated machine with a disk and terminals.
import extra/tui
import server/scenarios {
  CommandResult, HostProcess, becomes_true, power_loss, set_disk_fault, wait, read_file,
  remove_file, run_command, start_command, write_file,
}
import ./fixtures {
  crossing_text, good_events, good_walk, pit_text, record_text, roadside_text, waved_walk,
  yard_text,
}
import ./keys { typed }
import ./main
import ./old_records
import ./walk { Event }

const not_signed_off = "Not signed off: 0 of 3 passes in a row"

fn on_machine(scene: fn()) {
  scenarios.run(main.main, autostart: false, () => {
    write_file("site.txt", crossing_text)
    scene()
  })
}

fn screen(program: HostProcess) -> Text {
  var pane = tui.Pane.new(80, 24, 0)
  _ = pane.push(program.terminal_output().bytes)
  pane.frame(0).text()
}

// Types the keys, and waits for the screen to show the text.
fn press(program: HostProcess, keys: Str, shown: Str) {
  program.type_text(typed(keys))
  expect becomes_true(1s, () => screen(program).contains(shown))
}

// It starts just after the briefing.
fn start(arguments: Str) -> HostProcess {
  program = start_command(arguments, has_terminal: true)
  press(program, "", "blind areas")
  press(program, "\r", "0:00")
  program
}

fn quit(program: HostProcess) {
  program.type_text("q")
  expect program.wait_for_exit(1s) == 0
}

fn report() -> List<Text> {
  result = run_command("--report ann")
  expect result.exit_code == 0 and result.stderr == ""
  result.stdout.lines().map(line => "{line}")
}

test "her walks are kept with their marks" with scenarios {
  on_machine(() => {
    program = start("--record ann site.txt")
    press(program, "{good_walk}\r", "1 of 3 passes in a row")
    press(program, "w↑_↑y↑", "You were struck by Van 1.")
    quit(program)
    expect report() == [
      "Crossing",
      "Walk 1, 0:06: pass",
      "Walk 2, 0:03: fail (struck, in a path)",
      not_signed_off,
    ]
  })
}

test "the instructor reopens a walk as she saw it, with no site file" with scenarios {
  on_machine(() => {
    hers = start("--record ann site.txt")
    press(hers, "{good_walk}\rw↑_↑y↑\r", "Review:")
    press(hers, "↓\r", "0:03 of 0:03")
    replay = screen(hers)
    quit(hers)

    remove_file("site.txt")
    before = read_file("ann")
    his = start_command("--open ann", has_terminal: true)
    press(his, "", "Walk 2, 0:03: fail (struck, in a path)")
    press(his, "↓\r", "0:02  Right")
    expect screen(his).contains("0:03  STRUCK")
    press(his, "↓\r", "0:03 of 0:03")
    expect screen(his) == replay
    quit(his)
    expect read_file("ann") == before
  })
}

test "a later run carries on with the next walk's traffic, her passes and the record's site"
    with scenarios {
  on_machine(() => {
    first = start("--record ann site.txt")
    expect screen(first).contains(" 8 m northwest")
    press(first, good_walk, "You finished")
    quit(first)

    remove_file("site.txt")
    second = start("--record ann")
    expect screen(second).contains(" 7 m northwest")
    press(second, "{good_walk}\r", "2 of 3 passes in a row")
    press(second, "w{good_walk}\rwe\r", "You ended the walk.")
    expect screen(second).contains("Signed off: walks 1 to 3")
    quit(second)
    expect report()[1..] == [
      "Walk 1, 0:06: pass",
      "Walk 2, 0:06: pass",
      "Walk 3, 0:06: pass",
      "Walk 4, 0:00: fail (unfinished)",
      "Signed off: walks 1 to 3",
    ]
  })
}

test "walks with waves are kept, sign her off and reopen" with scenarios {
  on_machine(() => {
    write_file("pit.txt", pit_text)
    first = start("--record ann pit.txt")
    press(first, "e\rw{waved_walk}\r", "1 of 3 passes in a row")
    quit(first)

    second = start("--record ann")
    press(second, "{waved_walk}\r", "Not signed off: 2 of 3 passes in a row")
    press(second, "w{waved_walk}\r", "Signed off: walks 2 to 4")
    quit(second)
    expect report() == [
      "Pit",
      "Walk 1, 0:00: fail (unfinished)",
      "Walk 2, 0:06: pass",
      "Walk 3, 0:06: pass",
      "Walk 4, 0:06: pass",
      "Signed off: walks 2 to 4",
    ]

    his = start_command("--open ann", has_terminal: true)
    press(his, "", "4 walks")
    press(his, "↓\rr_→", "0:01 of 0:06")
    expect screen(his).contains("From the cab of Van 1")
    expect screen(his).contains("He's holding, and knows where you are.")
    quit(his)
  })
}

test "in a record with a clear call from the tracks, a new one is refused and isn't recorded"
    with scenarios {
  on_machine(() => {
    write_file("ann", each(old_records.blind_pit, old_records.roadside))
    program = start("--record ann")
    press(program, "↑__1↑yy↑", "0:05")
    expect screen(program).contains("holding for you")
    before = read_file("ann")
    press(program, "1", "Get off his tracks before you call clear.")
    quit(program)
    expect read_file("ann") == before and report()[1].ends_with(": pass")
    expect report()[2] == "Walk 2, 0:05: fail (unfinished, no clear)"
  })
}

test "she carries on with a record whose site would now be refused, named or not" with scenarios {
  on_machine(() => {
    file = each(old_records.roadside, old_records.cross, old_records.wall)
    write_file("ann", file)
    write_file("site.txt", record_file.read(file).site_text)
    program = start("--record ann {each("", "site.txt")}")
    press(program, "_e", "You ended the walk.")
    quit(program)
    expect report()[1].ends_with(": pass") and report()[2] == "Walk 2, 0:01: fail (unfinished)"
  })
}

test "a walk counts from her first second or answer, and not from a refusal or a question"
    with scenarios {
  on_machine(() => {
    write_file("site.txt", yard_text)
    idle = start("--record ann site.txt")
    press(idle, "↑7↓", "know where you are?")
    quit(idle)
    expect report() == ["Yard", not_signed_off]

    answering = start("--record ann site.txt")
    press(answering, "↓y", "Noted.")
    quit(answering)
    expect report() == ["Yard", "Walk 1, 0:00: fail (unfinished)", not_signed_off]
  })
}

test "quitting at the briefing leaves a record with no walks" with scenarios {
  on_machine(() => {
    (arguments, name) = each(("site.txt", "Crossing"), ("", "Kestrel Ridge Quarry"))
    program = start_command("--record ann {arguments}", has_terminal: true)
    press(program, "", "blind areas")
    quit(program)
    expect report() == [name, not_signed_off]
  })
}

fn expect_refusal(arguments: Str, reason: Str) {
  before = (read_file("ann"), read_file("site.txt"))
  expect run_command(arguments) == CommandResult { exit_code: 1, stderr: "blindspot: {reason}\n" }
  expect (read_file("ann"), read_file("site.txt")) == before
}

test "a file that isn't a record is refused, and left untouched" with scenarios {
  on_machine(() => {
    write_file("ann", "")
    file = each("site.txt", "ann")
    expect_refusal(
      "--record {file} {each("", "site.txt")}",
      "{file}: it isn't a record, or it's damaged",
    )
  })
}

test "a site whose text differs is refused, and even a half-written entry is left" with scenarios {
  on_machine(() => {
    write_file("ann", "{record_text(crossing_text, [good_events])}12ab")
    write_file("site.txt", each(crossing_text.replace("Van", "Ute"), "{crossing_text}\n"))
    expect_refusal("--record ann site.txt", "ann: it's the record of a different site")
  })
}

test "no record is created for a site that has a mistake" with scenarios {
  on_machine(() => {
    write_file("site.txt", "site Crossing")
    expect_refusal("--record ann site.txt", "in the site file: there's no map")
    write_file("site.txt", roadside_text())
    expect_refusal(
      "{each("", "--record ann")} site.txt",
      "line 2 of the site file: the last errand leaves no room to call clear",
    )
  })
}

test "a second run is refused while the first is recording, but the instructor may look"
    with scenarios {
  on_machine(() => {
    first = start("--record ann site.txt")
    expect_refusal("--record ann", "ann: another run is recording to it")
    press(first, "1↑", "0:02")
    expect_refusal("--record ann", "ann: another run is recording to it")
    expect report()[1] == "Walk 1, 0:02: fail (unfinished, no clear)"
    press(first, "↑y↑↑1↑", "You finished")
    quit(first)
    expect report()[1] == "Walk 1, 0:06: pass"
  })
}

test "a walk that's cut off stands, and a run with no walk adds nothing" with scenarios {
  on_machine(() => {
    program = start("--record ann site.txt")
    press(program, "1↑", "0:02")
    if each(true, false) { program.signal(each(:kill, :term, :hup)) } else { power_loss() }
    expect program.wait_for_exit(10s) is not none

    cut_off: List<Text> = ["Crossing", "Walk 1, 0:02: fail (unfinished, no clear)", not_signed_off]
    expect report() == cut_off
    quit(start("--record ann"))
    expect report() == cut_off
  })
}

test "a half-written entry is dropped, and the next walk follows the rest" with scenarios {
  on_machine(() => {
    whole = record_text(crossing_text, [good_events])
    write_file("ann", whole[..whole.size - each(1, 20)])
    program = start("--record ann")
    press(program, good_walk, "You finished")
    quit(program)
    expect report()[1..3] == ["Walk 1, 0:05: fail (unfinished)", "Walk 2, 0:06: pass"]
  })
}

// She ends walk 1 in the pit, and passes the next three. The last 56 bytes are one entry.
fn signed_off_record() -> Text {
  write_file("pit.txt", "{pit_text}\n")
  program = start("--record ann pit.txt")
  press(program, "e\r{"w{waved_walk}\r".repeat(3)}", "Signed off: walks 2 to 4")
  quit(program)
  file = read_file("ann") else panic("it was created")
  expect file.size == 1663
  file
}

fn overwritten(file: Str, from: Int, to: Int, rubbish: Str = "\0") -> Text {
  "{file[..from]}{rubbish.repeat(to - from)}{file[to..]}"
}

test "a record whose damaged end is longer than an entry is refused, and left untouched"
    with scenarios {
  on_machine(() => {
    file = signed_off_record()
    end = file.size
    for damaged in [
      overwritten(file, end - 512, end),
      overwritten(file, end - 512, end, "x"),
      overwritten(file, 512, end - 20),
      overwritten(file, end - 57, end - 56),
      overwritten(file, end - 57, end),
      file + "\0".repeat(512),
    ] {
      write_file("ann", damaged)
      for option in ["--report", "--open", "--record"] {
        expect_refusal("{option} ann", "ann: it isn't a record, or it's damaged")
      }
    }
  })
}

test "a record that has lost only its last entry opens, and she carries on" with scenarios {
  on_machine(() => {
    file = signed_off_record()
    write_file("ann", each(overwritten(file, file.size - 56, file.size), file[..file.size - 10]))
    walks: List<Text> = [
      "Walk 2, 0:06: pass",
      "Walk 3, 0:06: pass",
      "Walk 4, 0:05: fail (unfinished)",
    ]
    expect report()[2..] == walks + [not_signed_off]

    program = start("--record ann")
    press(program, "{waved_walk}\r", "1 of 3 passes in a row")
    quit(program)
    expect report()[2..6] == walks + ["Walk 5, 0:06: pass"]
  })
}

// She presses a key that can't be recorded, and isn't shown what followed.
fn expect_stop(program: HostProcess, keys: Str, hidden: Str) {
  before = program.terminal_output().size
  program.type_text(typed(keys))
  expect program.wait_for_exit(1s) == 1

  // The screen is left before the message is printed.
  (drawn, some(after)) = program.terminal_output()[before..].cut_text("\x1b[?1049l")
    else panic("it's still on the screen")
  expect not drawn.contains(hidden)
  expect after.contains("blindspot: can't write the record: ") and after.count("\n") == 1
}

test "the program stops as soon as the disk fails" with scenarios {
  on_machine(() => {
    program = start("--record ann site.txt")
    press(program, "1↑", "0:02")
    set_disk_fault(each(:full, :error))
    expect_stop(program, "1", "you're clear")
    set_disk_fault(:ok)
    expect report()[1] == "Walk 1, 0:02: fail (unfinished, no clear)"
  })
}

test "the program stops if the record is removed or written over" with scenarios {
  on_machine(() => {
    program = start("--record ann site.txt")
    if each(true, false) { remove_file("ann") } else { write_file("ann", "") }
    expect_stop(program, "1", "Copy")
  })
}

test "of two runs that start a record at once, just one records" with scenarios {
  on_machine(() => {
    runs = simulate(only: [], () => {
      started = List.filled_by(2, _ => start_command("--record ann site.txt", has_terminal: true))
      wait(10m)
      started
    })

    [refused] = runs.filter(run => run.exit_code() == 1) else panic("just one is refused")
    expect refused.terminal_output().contains("another run is recording to it")
    [walking] = runs.filter(run => run.exit_code() is none) else panic("just one is running")
    press(walking, "\r{good_walk}", "You finished")
    expect report()[1] == "Walk 1, 0:06: pass"
  })
}

// Starts a run, and waits a second at a time. Returns how many seconds she was shown.
fn seconds_shown(most: Size) -> Size {
  program = start_command("--record ann site.txt", has_terminal: true)
  var shown = 0
  for second in 0..=most {
    program.type_text(typed(if second == 0 { "\r" } else { "_" }))
    wait(1m)
    if not screen(program).contains("0:0{second}") { break }
    shown = second
  }

  program.signal(:kill)
  shown
}

test "whatever fails, the record has every second that she was shown" with scenarios {
  on_machine(() => {
    earlier: List<List<Event>> = each([], [good_events])
    if not earlier.is_empty() {
      write_file("ann", "{record_text(crossing_text, earlier)}12ab")
    }

    shown = simulate(() => seconds_shown(2))

    // The next run can always carry on.
    program = start("--record ann site.txt")
    press(program, "e", "You ended the walk.")
    power_loss()

    var walks = record_file.read(read_file("ann") else panic("it was created")).walks
    expect walks.pop() == [Event.end] and walks[..earlier.size] == earlier
    cut_off = walks[earlier.size..].flat_map(events => events)
    expect walks.size <= earlier.size + 1 and cut_off.all(event => event == :act(:wait))

    // A second may be in the file just before it would have been shown.
    expect shown <= cut_off.size <= shown + 1
  })
}
