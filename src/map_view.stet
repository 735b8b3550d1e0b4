// Draws the site from above.
import extra/tui { Frame }
import ./geometry { Cell, Heading, Pose, Square, turned }
import ./scene { Scene }
import ./sight { look }
import ./site { Site, Vehicle }
import ./tiles { Tile }

// What a frame shows: `pose` is in its middle, facing up the screen.
data Camera { pose: Pose, columns: Int, rows: Int }

// Where the middle of a screen `size` cells long goes: on `focus`, but never far enough to show
// what's beyond the map, and in the middle of a map that fits.
fn middle(focus: Int, map_size: Int, size: Int) -> Int {
  if map_size <= size { return map_size / 2 }
  focus.clamp(size / 2, map_size - size + size / 2)
}

// North is up.
fn Camera.over(site: Site, focus: Cell, frame: Frame) -> Camera {
  (columns, rows) = (frame.columns / 2, frame.rows)
  center = Cell {
    x: middle(focus.x, site.ground.width(), columns),
    y: middle(focus.y, site.ground.height(), rows),
  }

  Camera { pose: Pose.at(center, 0), columns, rows }
}

// What stands at `pose` is in the middle, and faces up.
fn Camera.riding(pose: Pose, frame: Frame) -> Camera {
  Camera { pose, columns: frame.columns / 2, rows: frame.rows }
}

fn Camera.square_at(self, column: Int, row: Int) -> Square {
  Square { right: column - @columns / 2, ahead: @rows / 2 - row }
}

fn Camera.put(self, edit frame: Frame, square: Square, tile: Tile) {
  frame.put(2 * (square.right + @columns / 2), @rows / 2 - square.ahead, tile.text, tile.style)
}

fn Camera.mark(self, edit frame: Frame, cell: Cell, tile: Tile) {
  @put(edit frame, @pose.square_of(cell), tile)
}

// Marks a cell. If it's out of view, the mark goes at the frame's edge, with an arrow.
fn Camera.pin(self, edit frame: Frame, cell: Cell, tile: Tile) {
  square = @pose.square_of(cell)
  (first, last) = (@square_at(0, 0), @square_at(@columns - 1, @rows - 1))
  edge = Square {
    right: max(first.right, min(square.right, last.right)),
    ahead: max(last.ahead, min(square.ahead, first.ahead)),
  }

  @put(
    edit frame,
    edge,
    match ((square.right - edge.right).sign(), (square.ahead - edge.ahead).sign()) {
      (_, 1) => tile.pointing("↑")
      (_, -1) => tile.pointing("↓")
      (1, _) => tile.pointing("→")
      (-1, _) => tile.pointing("←")
      else => tile
    },
  )
}

fn Camera.fill(self, edit frame: Frame, tile_for: fn(Cell) -> Tile?) {
  for row in 0..@rows {
    for column in 0..@columns {
      square = @square_at(column, row)
      if tile_for(@pose.cell_of(square)) is some(tile) { @put(edit frame, square, tile) }
    }
  }
}

fn Camera.draw_vehicle(self, edit frame: Frame, vehicle: Vehicle, pose: Pose, is_reversing: Bool) {
  @fill(edit frame, cell => {
    if vehicle.drawing.zone_at(pose, cell) is not :body { return none }
    tiles.body(vehicle, pose.square_of(cell), is_reversing)
  })

  @mark(
    edit frame,
    pose.cell_of(vehicle.drawing.cab),
    tiles.cab(vehicle, turned(pose.heading, -@pose.heading)),
  )
}

fn Camera.draw_vehicles(self, edit frame: Frame, scene: Scene) {
  for driver in scene.traffic() {
    is_reversing = driver.has_moved() and driver.leg().work is :reversing
    @draw_vehicle(edit frame, driver.vehicle, driver.pose(), is_reversing)
  }
}

// One vehicle and its blind areas, on empty ground.
pub fn draw_card(edit frame: Frame, vehicle: Vehicle, heading: Heading) {
  origin = Cell { x: 0, y: 0 }
  camera = Camera.riding(Pose.at(origin, 0), frame)
  pose = Pose.at(origin, heading)
  camera.fill(edit frame, cell => if vehicle.drawing.zone_at(pose, cell) is :clear {
    tiles.terrain(:open)
  } else {
    tiles.blind()
  })

  camera.draw_vehicle(edit frame, vehicle, pose, false)
}

// The site as the trainee sees it, with the spot that she's heading for.
pub fn draw_walk(edit frame: Frame, site: Site, scene: Scene, goal: Cell?) {
  camera = Camera.over(site, scene.trainee, frame)
  camera.fill(edit frame, cell => tiles.ground(site, cell))
  for sign in site.signs { camera.mark(edit frame, sign.cell, tiles.sign(sign.text)) }
  if goal is some(spot) { camera.mark(edit frame, spot, tiles.errand()) }
  camera.draw_vehicles(edit frame, scene)
  camera.mark(edit frame, scene.trainee, tiles.trainee())
}

// Shades the site by what one driver can see of it, and shows his path.
fn Camera.draw_sight(self, edit frame: Frame, site: Site, scene: Scene, cab: Size) {
  traffic = scene.traffic()
  driver = traffic[cab]
  @fill(edit frame, cell => {
    if site.ground.at(cell) is :outside { return none }
    lit = if driver.path_has(cell) { tiles.path() } else { tiles.ground(site, cell) }
    match look(site.ground, traffic, driver, cell) {
      :seen => lit
      :blind_area => tiles.hidden(lit, tiles.blind())
      :under_vehicle | :behind_rock | :behind_building | :behind_vehicle =>
        tiles.hidden(lit, tiles.shadow())
    }
  })
}

// The site as one driver had it, with where she was and where he believed she was.
pub fn draw_replay(edit frame: Frame, site: Site, scene: Scene, cab: Size, is_north_up: Bool) {
  driver = scene.cabs[cab].driver
  camera = if is_north_up {
    Camera.over(site, scene.trainee, frame)
  } else {
    Camera.riding(driver.pose(), frame)
  }

  camera.draw_sight(edit frame, site, scene, cab)
  camera.draw_vehicles(edit frame, scene)

  believed = driver.belief?.cell
  if believed is some(cell) { camera.pin(edit frame, cell, tiles.belief()) }
  camera.pin(
    edit frame,
    scene.trainee,
    if scene.cabs[cab].sight is :seen {
      tiles.trainee()
    } else if believed == scene.trainee {
      tiles.believed_trainee()
    } else {
      tiles.unseen_trainee()
    },
  )
}
