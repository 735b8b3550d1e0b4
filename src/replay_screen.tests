// What the replay shows from each cab, beside what the record says of that cab's driver.
import ./desk { Desk, review_after, tiles_on, toured_quarry, trainees_desk, yard_screen }
import ./fixtures { busy, lanes, lucky_crossing, pit, yard }
import ./quarry
import ./scene { Scene }
import ./sight { look }
import ./tiles { Tile }

test "the replay shows the blind areas, the path and where she really was" {
  expect yard_screen("{lucky_crossing}e\r↓↓\r")
      .lines()
      .map(line => line.trim())
      .filter(line => not line.is_empty())[..11]
    == [
      "From the cab of Truck 1, reversing                                0:18 of 0:20",
      "==================??====================",
      "//////////////<><><><><><>!!██1→//.",
      "//////////////<><>()<><><>!!████//.",
      "//////////////<><><><><><>!!████//.",
      "========================================",
      "░░▓▓▓▓",
      "░░░░",
      "━━━━━━━━━━━······!█!·",
      "You vanished at 0:11. You're in a blind area.",
      "He believes you stayed put, 4 m north of where you are.",
    ]
}

test "the replay says when she vanished and where the driver believed she had gone" {
  var desk = trainees_desk(yard())
  _ = desk.press("______→→→→→→←←←__e\rr_")
  expect desk.press("n").contains("You've just vanished in a blind area.")
  screen = desk.press("→→")
  expect screen.contains("You vanished at 0:15.")
    and screen.contains("??")
    and screen.contains("()")
  expect screen.contains("He believes you went west, 4 m west of where you are.")
}

test "the replay doesn't blame a blind area for hiding her from a van that has none" {
  var desk = trainees_desk(lanes())
  review_after(edit desk, "___↓↓")
  expect desk.press("r_\tn").contains("You've just vanished under his vehicle.")
}

test "the replay plays by itself, stops at the end, and goes back to the review" {
  var desk = trainees_desk(yard())
  expect desk.press("→→e\rr").contains("0:00 of 0:02")
  for shown in ["0:01 of", "0:02 of", "0:02 of"] {
    desk.session.advance(300ms)
    expect desk.screen().contains(shown)
  }

  expect desk.press("_").contains("0:00 of")
  expect desk.press("←").contains("0:00 of") and desk.press("→→→→").contains("0:02 of")
  expect desk.press("\x1b").contains("Review:")
}

test "Tab goes to each cab in turn" {
  var desk = trainees_desk(quarry.load())
  _ = desk.press("e\r\r")
  for title in ["Loader 2", "Dump truck 3", "Haul truck 1"] {
    expect desk.press("\t").contains("From the cab of {title}")
  }
}

test "the view can turn with the cab, and then points to her if she's out of it" {
  var desk = trainees_desk(yard(), (80, 14))
  expect desk.press("e\r\r").contains("1→")
  expect desk.press("v").contains("1↑") and desk.screen().contains("@↑")
}

test "the view stays as she chose it, until she walks again" {
  var desk = trainees_desk(pit())
  expect desk.press("e\r").contains("You made no judgments.")
  expect desk.press("r").contains("1→")
  expect desk.press("v").contains("1↑")
  _ = desk.press("\x1b")
  expect desk.press("r").contains("1↑")
  _ = desk.press("\x1b")
  expect desk.press("we\rr").contains("1→")
}

test "the replay has room for all that a holding driver believed" {
  var desk = trainees_desk(busy(9))
  review_after(edit desk, "→→→→→→→_______↓↑123456789↑↑←←")
  expect desk.press("r_\t\t{"→".repeat(29)}").contains("5 m southeast of where you are.")
}

// The replay of a tour of the quarry, stopped at its start, after `cab` presses of Tab.
fn replay_from(cab: Size, attempt: Size) -> Desk {
  var desk = toured_quarry(attempt)
  _ = desk.press("r_{"\t".repeat(cab)}")
  desk
}

fn sentence_on_sight(scenes: [Frozen<Scene>], cab: Size, second: Size) -> Text {
  sight = scenes[second].cabs[cab].sight
  if sight is :seen { return "He sees you." }
  var since = second
  while since > 0 and scenes[since - 1].cabs[cab].sight is not :seen { since -= 1 }
  if since == 0 { return "He hasn't seen you yet. You're {sight.phrase}." }
  if since == second { return "You've just vanished {sight.phrase}." }
  "You vanished at {clock(since)}. You're {sight.phrase}."
}

fn sentence_on_belief(scene: Scene, index: Size) -> Text {
  cab = scene.cabs[index]
  belief = cab.driver.belief else return "He believes that nobody is about."
  he = if cab.driver.is_holding { "He's holding, and" } else { "He" }
  if belief.cell != scene.trainee {
    went = if belief.stride is some(direction) { "went {direction.name}" } else { "stayed put" }
    "{he} believes you {went}, {bearing(scene.trainee, belief.cell)} of where you are."
  } else if cab.sight is :seen
      or cab.reply is :radio
      or (cab.driver.is_holding and belief.stride is none) {
    "{he} knows where you are."
  } else {
    "{he} can only guess where you are, and happens to be right."
  }
}

fn tile_for_her(scene: Scene, cab: Size) -> Text {
  if scene.cabs[cab].sight is :seen { return "@@" }
  if scene.cabs[cab].driver.belief?.cell == scene.trainee { "(?" } else { "()" }
}

// The map's tiles, by row and column. Below the title, it has 18 rows of 40.
fn map_on(frame: Frame) -> List<List<Tile>> { tiles_on(frame)[1..19] }

fn places_of(map: [List<Tile>], text: Str) -> List<Cell> {
  var places = List<Cell>()
  for y, row in map {
    for x, tile in row {
      if tile.text == text { places.push(Cell { x, y }) }
    }
  }

  places
}

// The quarry just fits the screen, so each cell is at its own column and row.
test "in every second, each cab has her real place, and its own driver's sight and belief" {
  cab = each(0..3)
  var desk = replay_from(cab, each(0, 4))
  scenes = copy desk.state.walk.scenes
  for second, scene in scenes {
    frame = desk.frame()
    (lines, map) = (frame.text().lines().map(line => "{line.trim()}"), map_on(frame))
    driver = scene.cabs[cab].driver
    expect lines[0].starts_with("From the cab of {driver.vehicle.title()}, {activity(driver)} ")
    expect lines[0].ends_with(" {clock(second)} of {clock(scenes.size - 1)}")
    expect lines[20] == sentence_on_sight(scenes, cab, second)
    expect lines[21] == sentence_on_belief(scene, cab)
    expect places_of(map, tile_for_her(scene, cab)) == [scene.trainee]
    expect places_of(map, "??")
      == if driver.belief is some(belief) and belief.cell != scene.trainee {
        [belief.cell]
      } else {
        []
      }

    desk.send("→")
  }
}

test "each cab's map is shaded by its own driver's blind areas, view and path" {
  cab = each(0..3)
  var desk = replay_from(cab, 4)
  (site, scenes) = (copy desk.state.walk.site, copy desk.state.walk.scenes)
  for second in 0..scenes.size by 7 {
    desk.state.replay.at.second = second
    (map, scene) = (map_on(desk.frame()), scenes[second])
    traffic = scene.cabs.map(each => each.driver)
    driver = traffic[cab]
    for y, row in map {
      for x, tile in row {
        cell = Cell { x, y }
        if cell == scene.trainee or driver.belief?.cell == cell { continue }
        if traffic.any(other => other.covers(cell) or other.cab() == cell) {
          expect tile.text is "██" | "##" | "!!" or tile.text[0].is_digit()
          continue
        }

        is_blind = driver.vehicle.drawing.is_blind(driver.pose().square_of(cell))
        is_blocked = not is_blind and look(site.ground, traffic, driver, cell) is not :seen
        expect (tile.style.background == tiles.blind().style.background) == is_blind
        expect (tile.style.background == tiles.shadow().style.background) == is_blocked
        expect (tile.text == "<>") == driver.path_has(cell)
        expect (tile.text == "==") == (site.ground.at(cell) is :walkway)
      }
    }
  }
}

test "the view that turns with a cab has that vehicle facing up, and her where its driver has her" {
  cab = each(0..3)
  var desk = replay_from(cab, 4)
  scenes = copy desk.state.walk.scenes
  desk.send("v")
  for second in 0..scenes.size by 3 {
    _ = desk.frame()
    desk.state.replay.at.second = second
    (map, scene) = (map_on(desk.frame()), scenes[second])
    driver = scene.cabs[cab].driver
    [seat] = places_of(map, "{driver.vehicle.number}↑") else panic("the cab isn't facing up")
    expect (seat.x - 20).abs() <= 2 and (seat.y - 9).abs() <= 2

    // If she's out of view, she's pointed to from the nearest tile.
    square = driver.pose().square_of(scene.trainee)
    (x, y) = (20 + square.right, 9 - square.ahead)
    arrow = if y < 0 {
      "↑"
    } else if y > 17 {
      "↓"
    } else if x < 0 {
      "←"
    } else if x > 39 {
      "→"
    } else {
      ""
    }

    hers = tile_for_her(scene, cab)
    expect map[y.clamp(0, 17)][x.clamp(0, 39)].text
      == if arrow == "" { hers } else { "{hers[..1]}{arrow}" }
  }
}

// The walk takes 85 seconds, so a column of the strip is one second on the wide screen, and two on
// the other.
test "each cab's strip has the worst of what happened in each column's seconds" {
  cab = each(0..3)
  (columns, seconds) = each((90, 1), (80, 2))
  var desk = replay_from(cab, each(0, 4))
  desk.session.resize((columns, 24))
  desk.state.replay.at.second = 31
  scenes = copy desk.state.walk.scenes
  var strip = List.filled(scenes.size.ceil_div(seconds), "━")
  for second, scene in scenes {
    if scene.cabs[cab].sight is not :seen { strip[second / seconds] = "·" }
  }

  for step in review.path_steps(scenes) {
    if step.cab == cab { strip[step.second / seconds] = "!" }
  }

  strip[31 / seconds] = "█"
  expect desk.screen().lines()[19].trim_end() == strip.join("")
}

test "n goes through the times that this cab's driver lost her, and then starts again" {
  cab = each(0..3)
  var desk = replay_from(cab, 4)
  scenes = copy desk.state.walk.scenes
  seconds = List
    .filled_by(scenes.size, second => second)
    .filter(second => sentence_on_sight(scenes, cab, second).starts_with("You've just vanished"))
  expect seconds.size >= 2
  for second in seconds + [seconds[0]] { expect desk.press("n").contains(" {clock(second)} of ") }
}
