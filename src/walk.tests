import ./fixtures { at, walked }

test "the errands are done in order, and the last one ends the walk" {
  expect walked("..").errands_done == 0
  expect walked("ssss").errand()?.task == "Come back"
  expect walked("ssssnnn").outcome is none
  expect walked("ssssnnnn").outcome == :finished
}

test "every second is recorded" {
  expect walked("e.s").scenes.map(scene => scene.trainee)
    == [at(9, 0), at(10, 0), at(10, 0), at(10, 1)]
}

test "an accident ends the walk" {
  expect walked(".......s").outcome == :struck
  expect walked(".......s.") fails Refusal.over
}

test "she can't walk off the site, into rock or into a vehicle" {
  expect walked("n") fails Refusal.solid
  expect walked("ssssswwwwww") fails Refusal.solid
  expect walked("........s") fails Refusal.vehicle
}

test "a call to nobody takes no time" {
  var taken = walked("")
  expect taken.act(:radio(2)) fails Refusal.nobody
  expect taken.second() == 0
}

test "abandoning a walk that has ended changes nothing" {
  var ended = walked("ssssnnnn"), going = walked("s")
  ended.abandon()
  going.abandon()
  expect ended.outcome == :finished and going.outcome == :abandoned
}
