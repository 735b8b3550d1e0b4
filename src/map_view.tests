import ./desk { tiles_on }
import ./quarry

test "the briefing's picture of the blind areas turns with the vehicle" {
  site = quarry.load()
  (vehicle, heading) = (site.vehicles[each(0..3)], each(0..20))
  var frame = Frame.new((80, 19))
  draw_card(edit frame, vehicle, heading)
  pose = Pose.at(Cell { x: 20, y: 9 }, heading)
  for y, row in tiles_on(frame) {
    for x, tile in row {
      cell = Cell { x, y }
      if cell == pose.cell_of(vehicle.drawing.cab) { continue }
      expect match vehicle.drawing.zone_at(pose, cell) {
        :blind => tile.text == "//"
        :clear => tile.text == "  "
        :body => tile.text is "██" | "##"
      }
    }
  }
}

test "the walk's map shows every vehicle's tracks, and a walkway only where there is one" {
  var site = quarry.load()
  site.signs = []
  scene = Scene.opening(site, 0)
  var frame = Frame.new((80, 19))
  draw_walk(edit frame, site, scene, none)
  for y, row in tiles_on(frame) {
    for x, tile in row {
      cell = Cell { x, y }
      if cell == scene.trainee or scene.cabs.any(cab => cab.driver.covers(cell)) { continue }
      is_driven = site.vehicles.any(vehicle => vehicle.route.passes_over(cell))
      expect (tile.text == ". ") == (is_driven and site.ground.at(cell) is :open)
      expect (tile.text == "==") == (site.ground.at(cell) is :walkway)
    }
  }
}
