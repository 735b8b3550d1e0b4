import ./quarry

// The text of each tile in a frame of 40 by 19 of them, by row and column.
fn tiles_drawn_by(draw: fn(edit Frame)) -> List<List<Text>> {
  var frame = Frame.new((80, 19))
  draw(edit frame)
  frame.text().lines().map(line => {
    chars = line.pad_end(80).char_list()
    List.filled_by(40, x => "{chars[2 * x]}{chars[2 * x + 1]}")
  })
}

test "the briefing's picture of the blind areas turns with the vehicle" {
  site = quarry.load()
  (vehicle, heading) = (site.vehicles[each(0..3)], each(0..20))
  map = tiles_drawn_by((edit frame) => draw_card(edit frame, vehicle, heading))
  pose = Pose.at(Cell { x: 20, y: 9 }, heading)
  for y, row in map {
    for x, text in row {
      cell = Cell { x, y }
      if cell == pose.cell_of(vehicle.drawing.cab) { continue }
      expect match vehicle.drawing.mark_at(pose, cell) {
        :blind => text == "//"
        :clear => text == "  "
        :body => text is "██" | "##"
      }
    }
  }
}

test "the walk's map shows every vehicle's tracks, and a walkway only where there is one" {
  var site = quarry.load()
  site.signs = []
  scene = Scene.opening(site, 0)
  map = tiles_drawn_by((edit frame) => draw_walk(edit frame, site, scene, none))
  for y, row in map {
    for x, text in row {
      cell = Cell { x, y }
      if cell == scene.trainee or scene.cabs.any(cab => cab.driver.covers(cell)) { continue }
      is_driven = site.vehicles.any(vehicle => vehicle.route.passes_over(cell))
      expect (text == ". ") == (is_driven and site.ground.at(cell) is :open)
      expect (text == "==") == (site.ground.at(cell) is :walkway)
    }
  }
}
