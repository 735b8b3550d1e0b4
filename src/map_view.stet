// Draws the site from above.
import extra/tui { Frame }
import ./geometry { Cell, Pose, Square, turned }
import ./scene { Scene }
import ./site { Site }
import ./tiles { Tile }

// What a frame shows: `pose` is in its middle, facing up the screen.
data Camera { pose: Pose, columns: Int, rows: Int }

// Where the middle of a screen `size` cells long goes: on `focus`, but never far enough to show
// what's beyond the map, and in the middle of a map that fits.
fn middle(focus: Int, map_size: Int, size: Int) -> Int {
  if map_size <= size { return map_size / 2 }
  focus.clamp(size / 2, map_size - size + size / 2)
}

// North is up.
fn Camera.over(site: Site, focus: Cell, frame: Frame) -> Camera {
  (columns, rows) = (frame.columns / 2, frame.rows)
  center = Cell {
    x: middle(focus.x, site.ground.width(), columns),
    y: middle(focus.y, site.ground.height(), rows),
  }

  Camera { pose: Pose.at(center, 0), columns, rows }
}

fn Camera.square_at(self, column: Int, row: Int) -> Square {
  Square { right: column - @columns / 2, ahead: @rows / 2 - row }
}

fn Camera.put(self, edit frame: Frame, square: Square, tile: Tile) {
  frame.put(2 * (square.right + @columns / 2), @rows / 2 - square.ahead, tile.text, tile.style)
}

fn Camera.mark(self, edit frame: Frame, cell: Cell, tile: Tile) {
  @put(edit frame, @pose.square_of(cell), tile)
}

fn Camera.fill(self, edit frame: Frame, tile_for: fn(Cell) -> Tile?) {
  for row in 0..@rows {
    for column in 0..@columns {
      square = @square_at(column, row)
      if tile_for(@pose.cell_of(square)) is some(tile) { @put(edit frame, square, tile) }
    }
  }
}

fn Camera.draw_vehicles(self, edit frame: Frame, scene: Scene) {
  for cab in scene.cabs {
    driver = cab.driver
    @fill(edit frame, cell => if driver.covers(cell) {
      tiles.body(driver, driver.pose().square_of(cell))
    } else {
      none
    })

    @mark(
      edit frame,
      driver.cab(),
      tiles.cab(driver, turned(driver.pose().heading, -@pose.heading)),
    )
  }
}

// The site as the trainee sees it, with the spot that she's heading for.
pub fn draw_walk(edit frame: Frame, site: Site, scene: Scene, goal: Cell?) {
  camera = Camera.over(site, scene.trainee, frame)
  camera.fill(edit frame, cell => tiles.ground(site, cell))
  for sign in site.signs { camera.mark(edit frame, sign.cell, tiles.sign(sign.text)) }
  if goal is some(spot) { camera.mark(edit frame, spot, tiles.errand()) }
  camera.draw_vehicles(edit frame, scene)
  camera.mark(edit frame, scene.trainee, tiles.trainee())
}
