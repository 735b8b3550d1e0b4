import ./fixtures { walked }

fn listed(keys: Str) -> List<Size> { path_steps(walked(keys).scenes).map(step => step.second) }

// The truck has passed the crossing, and starts to reverse toward it at 0:17.
const until_it_has_passed = "_______________"

test "a crossing behind a truck that's driving away isn't listed" {
  expect listed("___________↓↓↓↓").is_empty()
}

test "a crossing behind a reversing truck is listed, though she got away with it" {
  keys = "{until_it_has_passed}_↓↓↓↓______"
  expect walked(keys).outcome is none and listed(keys) == [17, 18, 19]
  expect not driver_knew(walked(keys), Instant { second: each(17, 18, 19), cab: 0 })
}

test "standing in the path is listed for each second, up to the accident" {
  keys = "{until_it_has_passed}↓______"
  expect walked(keys).outcome == :struck and listed(keys) == [16, 17, 18, 19, 20, 21, 22]
}

test "stepping out in front of a driver who sees her is listed, until he has stopped" {
  expect listed("____↓____") == [5]
  expect driver_knew(walked("____↓"), Instant { second: 5, cab: 0 })
}

test "crossing while a driver holds isn't listed" {
  expect listed("{until_it_has_passed}1↓↓↓↓1").is_empty()
}

test "she vanishes as the truck's blind area passes over her" {
  expect vanishings(walked(until_it_has_passed).scenes, 0) == [11]
}

test "judgments and path steps are in one order" {
  var taken = walked("____")
  taken.judge(0, false)
  taken.act(:step(:south))
  taken.judge(0, true)
  (fourth, fifth) = (Instant { second: 4, cab: 0 }, Instant { second: 5, cab: 0 })
  expect findings(taken) == [
    :judgment(Judgment { instant: fourth, said_he_knows: false }),
    :path_step(fifth),
    :judgment(Judgment { instant: fifth, said_he_knows: true }),
  ]
}

// She stands still. The driver sees her at 0:04, and has lost her by 0:15.
fn accuracy_after(seconds: Size, said_he_knows: Bool) -> Accuracy {
  var taken = walked("_".repeat(seconds))
  taken.judge(0, said_he_knows)
  accuracy(taken, taken.judgments[0])
}

test accuracy_after {
  4, true   => :right
  4, false  => :too_wary
  15, true  => :too_trusting
  15, false => :right
}
