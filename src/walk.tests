import ./fixtures { at, lanes, pit_text, walked }
import ./keys { action_for }
import ./quarry
import ./site_file

test "the errands are done in order, and the last one ends the walk" {
  expect walked("__").errands_done == 0
  expect walked("↓↓↓↓").errand()?.task == "Go along it"
  expect walked("↓↓↓↓→→→→→→→→").outcome is none
  expect walked("↓↓↓↓→→→→→→→→→").outcome == :finished
}

test "every second is recorded" {
  expect walked("→_↓").scenes.map(scene => scene.trainee)
    == [at(9, 0), at(10, 0), at(10, 0), at(10, 1)]
}

test "an accident ends the walk" {
  expect walked("_______↓").outcome == :struck
  expect walked("_______↓_") fails Refusal.over
}

test "she can't walk off the site, into rock or into a vehicle" {
  expect walked("↑") fails Refusal.solid
  expect walked("↓↓↓↓↓←←←←←←") fails Refusal.solid
  expect walked("________↓") fails Refusal.vehicle
}

test "a passing vehicle hides her from another's driver, in just the seconds that it's between them" {
  taken = walked("_".repeat(9), lanes())
  expect taken.scenes[4..].map(scene => scene.cabs[0].sight)
    == [:seen, :behind_vehicle, :behind_vehicle, :behind_vehicle, :seen, :seen]
  expect taken.scenes[4..].map(scene => scene.cabs[0].driver.belief?.age) == [0, 1, 2, 3, 0, 0]
  expect taken.scenes.all(scene => scene.cabs[1].sight is :seen)
}

test "a call reaches the vehicle with that number, and no other" {
  var taken = Walk.new(Frozen.of(lanes()), 0)
  expect taken.act(:radio(each(1, 2))) fails Refusal.nobody
  taken.act(:radio(7))
  expect taken.now().cabs.map(cab => cab.driver.is_holding) == [false, true]
}

test "a wave counts if he sees her in its own second, whatever he saw in the one before" {
  expect walked("{"_".repeat(9)}h").now().cabs[0].reply is :lights

  // She vanishes at 0:11, as the truck passes, and he sees her again as it reverses past.
  for (seconds, sees_her) in [(11, false), (22, true)] {
    [.., before, now] = walked("{"_".repeat(seconds - 1)}h").scenes else panic("it's too short")
    expect (before.cabs[0].sight is :seen) != sees_her and (now.cabs[0].sight is :seen) == sees_her
    expect now.cabs[0].driver.is_holding == sees_her
  }
}

test "a wave that the nearest driver can't see goes to nobody else" {
  site = site_file.parse(pit_text.replace("@.....2", "@...{each("#", "%")}.2"))
  taken = walked("→→h", site)
  expect taken.now().cabs.map(cab => cab.sight is :seen) == [true, false]
  expect not taken.now().cabs.any(cab => cab.driver.is_holding)
}

test "a call to nobody takes no time" {
  var taken = walked("")
  expect taken.act(:radio(2)) fails Refusal.nobody
  expect taken.second() == 0
}

test "abandoning a walk that has ended changes nothing" {
  var ended = walked("↓↓↓↓→→→→→→→→→"), going = walked("↓")
  ended.abandon()
  going.abandon()
  expect ended.outcome == :finished and going.outcome == :abandoned
}

test "she's asked at the edge of a vehicle's tracks, and again if she lets time pass" {
  var taken = walked("")
  expect taken.question_before(each(Action.wait, :radio(1), :wave, :step(:east), :step(:north)))
    is none
  expect taken.question_before(:step(:south)) == 0
  taken.judge(0, true)
  expect taken.question_before(:step(:south)) is none and taken.second() == 0
  taken.act(:wait)
  expect taken.question_before(:step(:south)) == 0
  expect walked("↓").question_before(:step(:south)) is none
}

test "she's asked about the road's own driver first, and then about others who are near" {
  var taken = walked("←←←↑↑↑", quarry.load())
  expect taken.question_before(:step(:north)) == 0
  taken.judge(0, false)
  expect taken.question_before(:step(:north)) == 2
  taken.judge(2, false)
  expect taken.question_before(:step(:north)) is none
}

// Whether she's asked about a parked van as well, whose cab is `east` and `south` cells from her.
fn is_asked_about_van(east: Size, south: Size) -> Bool {
  var rows = ["@A{".".repeat(12)}", "1{".".repeat(13)}"] + List.filled(12, ".".repeat(14))
  rows[south + 1] = "{rows[south + 1][..east]}2{rows[south + 1][east + 1..]}"
  site = site_file.parse("""
    site Depot
    errand A Go
    map
      {rows.join("\n  ")}
    vehicle 1 Cart
      C
      +
    route 1 south
      forward 2
      reverse 2
    vehicle 2 Van
      C
      +
    route 2 north
      wait 1
    """)
  var taken = Walk.new(Frozen.of(site), 0)
  expect taken.question_before(:step(:south)) == 0
  taken.judge(0, true)
  taken.question_before(:step(:south)) == 1
}

test is_asked_about_van {
  10, 0 => true
  6, 8  => true
  10, 3 => true  // 20.9 m, which the screen gives as 20 m
  11, 0 => false
  7, 8  => false  // 21.3 m
}

test "only what changes the walk is an event" {
  var taken = walked("→_")
  expect taken.act(:step(:north)) fails Refusal.solid
  taken.judge(0, true)
  for _ in 0..2 { taken.abandon() }
  expect taken.events == [:act(:step(:east)), :act(:wait), :answer(0, true), :end]
}

type Choice = Int where 0 <= it < 13

test "a walk that's taken again from its events is the one that she would have ended there" (
  attempt: u8,
  choices: List<Choice>,
) {
  var taken = Walk.new(Frozen.of(lanes()), attempt)
  for choice in choices {
    if taken.outcome is not none { break }
    match "↑→↓↓←___47hyn".char_list()[choice] {
      'y' => taken.judge(taken.second() % 2, true)
      'n' => taken.judge(taken.second() % 2, false)
      key => taken.act(action_for(key)) catch _ {}
    }
  }

  again = Walk.retake(taken.site, attempt, taken.events)
  taken.abandon()
  expect again == taken
}

test "events that no walk could have had are refused" {
  events: List<Event> = each(
    [Event.act(:step(:north))],
    [Event.act(:radio(2))],
    [Event.answer(1, true)],
    [Event.end, :answer(0, true)],
    walked("↓↓↓↓→→→→→→→→→").events + [Event.end],
  )
  expect Walk.retake(walked("").site, 0, events) fails ImpossibleEvent {}
}
