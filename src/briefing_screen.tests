import ./desk { trainees_desk }
import ./fixtures { pit }
import ./quarry

test "the briefing turns each vehicle's blind areas, and leaves the walk as it was" {
  var desk = trainees_desk(quarry.load())
  screen = desk.press("__?")
  expect screen.contains("Haul truck 1: blind areas")
  expect screen.contains(" 1↑████//") and screen.contains("from each cab.")
  expect desk.press("→→→→→").contains("1→") and desk.press("\t←←←←←←←←←←").contains("2←")
  expect desk.press("\r").contains("0:02")
}

test "the briefing tells her how to wave, and what it takes to be signed off" {
  var desk = trainees_desk(quarry.load())
  screen = desk.press("?")
  expect not screen.contains("…")
  text = screen.lines()[1..22].map(line => line.first_bytes(40).trim()).join(" ")
  expect text.starts_with("You can see the trucks.")
  expect text.contains("wave with h: the nearest in 20 m holds if he sees you.")
  expect text.ends_with(
    "3 passes in a row sign you off. To pass, finish your errands, keep out of moving vehicles' paths, get 3/4 of your judgments right, never trust a driver who doesn't know, and call every hold clear within 30 seconds."
  )
}

test "the briefing stays as she left it, until she walks again" {
  var desk = trainees_desk(pit())
  left = desk.press("?\t→→→→→")
  expect left.contains("Tipper 2: blind areas") and left.contains("2→")
  expect desk.press("\r?") == left

  fresh = desk.press("\re\rw?")
  expect fresh.contains("Van 1: blind areas") and fresh.contains("1↑")
}
