import ./desk { trainees_desk }
import ./fixtures { crossing, good_walk, lanes, pit, yard }
import ./quarry
import ./site { Site }
import ./words { clock }

fn marked(site: Site, keys: Str) -> Text {
  var desk = trainees_desk(site)
  _ = desk.press(keys)
  mark = Mark.of(desk.state.walk)
  "{clock(mark.seconds)} {mark.verdict()}"
}

fn crossed(keys: Str) -> Text { marked(crossing(), keys) }

fn waits(seconds: Size) -> Text { "_".repeat(seconds) }

test "a crossing by radio passes" { expect crossed(good_walk) == "0:06 pass" }

test "a walk with errands left is unfinished, unless she was struck" {
  expect crossed(each("", "e")) == "0:00 fail (unfinished)"
  expect marked(yard(), "_______↓n↓") == "0:08 fail (struck, in a path, misjudged)"
}

test "a step in a path fails, though she got away with it" {
  expect crossed("↑↑y↑↑↑") == "0:04 fail (in a path)"
}

test "three quarters of her judgments have to be right" {
  expect crossed("1↑↑n_↑y_↑y_↑y↑↑1↑") == "0:09 pass"
  expect crossed("1↑↑n_↑y_↑y↑↑1↑") == "0:08 fail (misjudged)"
}

test "trusting a driver who can't see her fails" {
  expect marked(quarry.load(), "←←←↑↑↑↑yye") == "0:06 fail (unfinished, trusted, misjudged)"
}

test "a hold may last 30 seconds" {
  expect crossed("1↑↑y↑↑{waits(26)}1↑") == "0:32 pass"
  expect crossed("1↑↑y↑↑{waits(27)}1↑") == "0:33 fail (long hold)"
}

test "a hold that she never clears lasts until the walk ends" {
  expect crossed("1↑↑y↑↑↑") == "0:05 fail (no clear)"
  expect crossed("1↑↑y↑↑{waits(26)}↑") == "0:31 fail (no clear)"
  expect crossed("1↑↑y↑↑{waits(27)}↑") == "0:32 fail (long hold, no clear)"
}

test "each hold is timed by itself, whichever driver it is" {
  expect marked(lanes(), "7{waits(29)}77{waits(29)}7") == "1:02 fail (unfinished)"
  expect marked(lanes(), "7{waits(20)}47{waits(20)}4") == "0:44 fail (unfinished)"
  number = each(4, 7)
  expect marked(lanes(), "{number}{waits(30)}{number}") == "0:32 fail (unfinished, long hold)"
}

test "a wave's hold is timed from the first wave, and has to be called clear" {
  expect marked(pit(), "h↑↑yy↑↑h{waits(25)}1↑") == "0:32 pass"
  expect marked(pit(), "h↑↑yy↑↑h{waits(26)}1↑") == "0:33 fail (long hold)"
  expect marked(pit(), "h↑↑yy↑↑↑") == "0:05 fail (no clear)"
}

type Pause = Int where 0 <= it <= 35

test "a hold is timed from the driver's answer to his next" (calls: List<(Bool, Pause)>) {
  var taken = Walk.new(Frozen.of(lanes()), 0)
  var held_since = Map<Int, Int>(), longest = 0
  for (is_van, pause) in calls.first_items(8) {
    // Neither driver ever loads or tips, so every call is answered.
    number = if is_van { 7 } else { 4 }
    taken.act(:radio(number))
    if held_since.swap_remove(number) is some(start) {
      longest = max(longest, taken.second() - start)
    } else {
      held_since[number] = taken.second()
    }

    for _ in 0..pause { taken.act(:wait) }
  }

  for _, start in held_since { longest = max(longest, taken.second() - start) }
  expect Mark.of(taken).reasons.has(:long_hold) == (longest > 30)
  expect Mark.of(taken).reasons.has(:no_clear) == (held_since.size > 0)
}
