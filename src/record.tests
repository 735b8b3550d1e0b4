import ./fixtures { crossing_text, good_events, lax_record, record_text }

fn record_of(site_text: Str, walks: [List<Event>]) -> Record {
  Record.of(record_file.read(record_text(site_text, walks)))
}

test "the report has the site's name, a line for each walk, and her standing" {
  struck: List<Event> = [:act(:step(:north)), :act(:wait), :answer(0, true), :act(:step(:north))]
  expect record_of(crossing_text, [good_events, struck]).report().lines() == [
    "Yard",
    "Walk 1, 0:06: pass",
    "Walk 2, 0:03: fail (struck, in a path)",
    "Not signed off: 0 of 3 passes in a row",
  ]
}

test "a walk that was cut off stands as if she had ended it there" {
  expect record_of(crossing_text, [good_events[..2]]).walk_line(0)
    == "Walk 1, 0:02: fail (unfinished, no clear)"
}

test "a site's name can't write on the instructor's terminal" {
  expect record_of(crossing_text.replace("Yard", "Y\x1b[2J\rd"), []).report().lines()[0]
    == "Y\u{fffd}[2J\u{fffd}d"
}

test "a record is refused if its site has a mistake, or a walk couldn't have happened" {
  expect record_of("site Yard", []) fails Unreadable {}
  expect record_of(crossing_text, [[:act(:step(:south))]]) fails Unreadable {}
}

// A record has only what she did, so a change to the traffic or the drivers would change old walks.
// If this test fails, don't rewrite the file: keep the old rules for the records that had them.
test "a record that the first version wrote has the same walks" {
  file = [
    `0f760f8e {"site_text":"site Yard\nerrand A Post the log\nmap\n  .......A....\n  .......:....\n  .1.....:....\n  .......:....\n  .......@....\nvehicle 1 Van\n  ...\n  .C.\n  .+.\n  .x.\nroute 1 east\n  forward 8\n  reverse 8\n"}`,
    `6f542b60 {"attempt":0,"event":{"act":{"radio":1}}}`,
    `894d0011 {"attempt":0,"event":{"act":{"step":"north"}}}`,
    `49eb6feb {"attempt":0,"event":{"answer":[0,true]}}`,
    `ca480b63 {"attempt":0,"event":{"act":{"step":"north"}}}`,
    `c8fc590e {"attempt":0,"event":{"act":{"step":"north"}}}`,
    `d3630c2b {"attempt":0,"event":{"act":{"radio":1}}}`,
    `7da975c7 {"attempt":0,"event":{"act":{"step":"north"}}}`,
    `15065cd9 {"attempt":1,"event":{"act":{"step":"north"}}}`,
    `92817dda {"attempt":1,"event":{"act":"wait"}}`,
    `282e6e6a {"attempt":1,"event":{"answer":[0,true]}}`,
    `43fdc326 {"attempt":1,"event":{"act":{"step":"north"}}}`,
  ]
    .map(line => "{line}\n")
    .join("")
  record = Record.of(record_file.read(file))
  expect record.walks.map(past => past.mark)
    == [Mark { seconds: 6, reasons: [] }, Mark { seconds: 3, reasons: [:struck, :in_a_path] }]

  second = Walk.retake(record.site, 1, record.walks[1].events)
  expect second.scenes.map(scene => (scene.cabs[0].driver.progress, scene.cabs[0].sight))
    == [(17, :seen), (18, :seen), (19, :seen), (20, :under_vehicle)]
}

// The same goes for this one. She waves from behind the van, and again from where he can see her.
test "a record that the first version with waves wrote has the same walk" {
  file = [
    `0a8de002 {"site_text":"site Yard\nerrand A Go\nmap\n  A......\n  .@.1...\n  .......\nvehicle 1 Van\n  .C.\n  .+.\n  .x.\nroute 1 east\n  load 9\n"}`,
    `4d712a46 {"attempt":0,"event":{"act":"wave"}}`,
    `ce69e8e9 {"attempt":0,"event":{"act":{"step":"north"}}}`,
    `153a9464 {"attempt":0,"event":{"act":"wave"}}`,
    `6c0ccf48 {"attempt":0,"event":{"act":{"radio":1}}}`,
    `ca16f6df {"attempt":0,"event":{"act":{"step":"west"}}}`,
  ]
    .map(line => "{line}\n")
    .join("")
  record = Record.of(record_file.read(file))
  expect record.walk_line(0) == "Walk 1, 0:05: pass"

  taken = Walk.retake(record.site, 0, record.walks[0].events)
  expect taken.scenes.map(scene => scene.cabs[0].driver.is_holding)
    == [false, false, false, true, false, false]
}

// The line that the report has for a record's first walk, and that walk.
fn first_walk(file: Str) -> (Text, Walk) {
  record = Record.of(record_file.read(file))
  (record.walk_line(0), Walk.retake(record.site, 0, record.walks[0].events))
}

test "a clear call that she once made from the tracks stands" {
  (name, time, held) = each(("blind pit", "1:09", "-----hh"), ("roadside", "0:05", "-hhh"))
  (line, taken) = first_walk(lax_record(name))
  expect line == "Walk 1, {time}: pass"
  holds = taken.scenes.map(scene => if scene.cabs[0].driver.is_holding { "h" } else { "-" })
  expect holds.join("") == held.pad_end(taken.scenes.size, '-')
}

test "a van that once drove through a wall or another van still does in its record" {
  (line, taken) = first_walk(lax_record(each("cross", "wall")))
  expect line == "Walk 1, 0:02: pass"
  expect taken.scenes.map(scene => scene.cabs[0].driver.cab()).map(cab => (cab.x, cab.y))
    == [(7, 5), (8, 3), (10, 2)]
}
