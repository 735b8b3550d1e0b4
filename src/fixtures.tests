import ./geometry { Cell }
import ./site { Site }
import ./site_file

// A small site for tests. A truck loads for three seconds, drives east over a crossing, and
// reverses back. It's blind behind, and just in front.
pub const yard_text = """
  site Yard
  map
    =========@==========
    .........:..........
    ..1......:..........
    .........:..........
    =========A=======B==
    ..##................
    ....................
  sign 0 6 Yard
  errand A Cross the road
  errand @ Come back
  vehicle 1 Truck
    .......
    ..xxx..
    ..C##..
    ..#+#..
    ..###..
    .xxxxx.
  route 1 east
    load 3
    forward 14
    reverse 14
  """

pub fn yard() -> Site { site_file.parse(yard_text) }

pub fn at(x: Int, y: Int) -> Cell { Cell { x, y } }
