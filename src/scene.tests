import ./fixtures { at, yard, yard_text }
import ./site_file

fn after(actions: [Action], start: Cell = at(9, 0), progress: Size = 0) -> Scene {
  site = yard()
  cab = Cab { driver: Driver.new(site.vehicles[0], progress), sight: :blind_area }
  var scene = Scene { trainee: start, cabs: [cab] }
  for action in actions { scene = scene.next(site.ground, action) }
  scene
}

fn waits(seconds: Size) -> List<Action> { List.filled(seconds, Action.wait) }

// The truck has driven all the way east, and is about to reverse.
const turning_point = 16

test "a driver who sees her on the crossing stops short" {
  scene = after([Action.step(:south)] + waits(30))
  expect scene.struck_by() is none
    and scene.cabs[0].driver.is_stopped
    and scene.cabs[0].sight == :seen
}

test "a driver who reverses can't see her on the crossing, and runs her down" {
  expect after(waits(5), at(9, 2), turning_point).struck_by() is none
  scene = after(waits(6), at(9, 2), turning_point)
  expect scene.struck_by()?.vehicle.number == 1 and scene.cabs[0].driver.belief is none
}

test "a driver who has acknowledged her waits, though he can't see her" {
  scene = after([Action.radio(1)] + waits(30), at(9, 2), turning_point)
  expect scene.struck_by() is none and scene.cabs[0].sight == :blind_area
  expect scene.cabs[0].driver.progress == turning_point + 1
}

test "a call that isn't answered is no different from waiting" {
  expect after([:radio(1)]).cabs == after([:wait]).cabs
  expect after([:radio(2)], progress: 5).cabs == after([:wait], progress: 5).cabs
  expect after([:radio(1)], progress: 5).cabs[0].reply is :radio
}

test "a second call is a call of clear" {
  expect after([:radio(1), :radio(1), :wait], progress: 5).cabs[0].driver.has_moved()
}

test "a driver needs a second to react" {
  expect after([:wait, :step(:south)], at(9, 0), 6).struck_by() is not none
}

test "each attempt starts the traffic somewhere else" {
  expect Scene.opening(yard(), 0).cabs[0].driver.pose()
    != Scene.opening(yard(), 1).cabs[0].driver.pose()
}

test "no walk starts a vehicle where an earlier one did, until every leg has had its turn" {
  (number, loading) = (each(1..=9), each(1..=40))
  site = site_file.parse(
    yard_text
      .replace("14", "1")
      .replace("..1", "..{number}")
      .replace("e 1 ", "e {number} ")
      .replace("load 3", "load {loading}")
  )
  legs = site.vehicles[0].route.legs.size
  starts =
    List.filled_by(legs, attempt => Scene.opening(site, attempt).cabs[0].driver.progress % legs)
  expect Set.of(starts).size == legs
}

test "the third walk on a route of 34 seconds isn't the first one again" {
  site = site_file.parse(yard_text.replace("load 3", "load 6"))
  expect site.vehicles[0].route.legs.size == 34
  expect Scene.opening(site, 2).cabs[0].driver.progress % 34
    != Scene.opening(site, 0).cabs[0].driver.progress
}

test "a driver who sees her wave holds just as if he had answered her call" {
  (waved, called) = (after([:wave], progress: 5).cabs[0], after([:radio(1)], progress: 5).cabs[0])
  expect waved.reply == :lights and called.reply == :radio
  expect waved.driver == called.driver
}

test "a wave holds a driver who's loading, until she calls clear" {
  expect after([Action.wave] + waits(30)).cabs[0].driver.progress == 1
  expect not after([:wave, :radio(1)]).cabs[0].driver.is_holding
}

test "a second wave doesn't end a hold" {
  cab = after([each(Action.wave, :radio(1)), :wave], progress: 5).cabs[0]
  expect cab.reply is :lights and cab.driver.is_holding
}

test "a wave from a blind area is no different from waiting, even if he's holding" {
  first = each(Action.wait, :radio(1))
  scene = after([first, :wave], at(9, 2), turning_point)
  expect scene.cabs[0].sight == :blind_area and scene.is_wave_for(scene.cabs[0].driver)
  expect scene == after([first, :wait], at(9, 2), turning_point)
}
