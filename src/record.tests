import ./fixtures { crossing_text, good_events, record_of }

test "the report has the site's name, a line for each walk, and her standing" {
  struck: List<Event> = [:act(:step(:north)), :act(:wait), :answer(0, true), :act(:step(:north))]
  expect record_of(crossing_text, [good_events, struck]).report().lines() == [
    "Crossing",
    "Walk 1, 0:06: pass",
    "Walk 2, 0:03: fail (struck, in a path)",
    "Not signed off: 0 of 3 passes in a row",
  ]
}

test "a walk that was cut off stands as if she had ended it there" {
  expect record_of(crossing_text, [good_events[..2]]).walk_line(0)
    == "Walk 1, 0:02: fail (unfinished, no clear)"
}

test "a site's name can't write on the instructor's terminal" {
  expect record_of(crossing_text.replace("Crossing", "Y\x1b[2J\rd"), []).report().lines()[0]
    == "Y\u{fffd}[2J\u{fffd}d"
}

test "a record is refused if its site has a mistake, or a walk couldn't have happened" {
  expect record_of("site Crossing", []) fails Unreadable {}
  expect record_of(crossing_text, [[:act(:step(:south))]]) fails Unreadable {}
}
