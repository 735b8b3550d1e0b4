// A site as the instructor laid it out. site_file reads one from text.
import ./drawing { Drawing }
import ./geometry { Cell }
import ./ground { Ground }
import ./route { Route }

// `number` is its call sign, and the key that radios it.
pub data Vehicle { number: Int, name: Text, drawing: Drawing, route: Route }

pub data Errand { spot: Cell, task: Text }

// Words painted on the map, starting at `cell`.
pub data Sign { cell: Cell, text: Text }

// Why a layout is refused. A vehicle is given by its position, and an order by that in its route.
pub type Flaw =
  | routes_meet(vehicle: Size, other: Size, Cell)
  | blocked(vehicle: Size, order: Size, Cell)
  | no_room_to_call_clear

pub type Site {
  pub name: Text,
  pub readonly ground: Ground,
  pub start: Cell,
  pub readonly errands: List<Errand>,
  // Every second of a walk refers to these, so they're shared.
  pub readonly vehicles: List<Frozen<Vehicle>> = [],
  // Each cell that a vehicle ever drives over, with that vehicle's position in `vehicles`.
  pub readonly tracks: Map<Cell, Size> = Map(),
  pub signs: List<Sign>,
} where errands.size > 0
  claim every vehicle in @vehicles { vehicle.route.keeps_to_roads(@ground) }

  // The tracks are just the ground that the routes pass over, and no two routes share any.
  claim every index, vehicle in @vehicles {
    every leg in vehicle.route.legs {
      every cell in leg.swept { @tracks.get(cell) == index }
    }
  }

  claim every cell, index in @tracks {
    index < @vehicles.size and any leg in @vehicles[index].route.legs { leg.swept.has(cell) }
  }

// It has no vehicles yet.
pub fn Site.new(
  name: Str,
  take ground: Ground,
  start: Cell,
  take errands: List<Errand>,
  take signs: List<Sign>,
) -> Site {
  require errands.size > 0

  Site { name, ground, start, errands, signs }
}

// Drivers stop only for the trainee, so two on the same ground would sooner or later collide.
pub fn Site.add_vehicle(edit self, take vehicle: Vehicle) fails Flaw {
  proved require vehicle.route.keeps_to_roads(@ground)

  (index, cells) = (@vehicles.size, vehicle.route.tracks())
  for cell in cells {
    if @tracks.get(cell) is some(other) { fail Flaw.routes_meet(index, other, cell) }
  }

  for cell in cells {
    invariant every place: Cell {
      @tracks.get(place)
        == if cells.has(place) and not _rest.has(place) { index } else { (old @tracks).get(place) }
    }

    @tracks[cell] = index
  }

  @vehicles.push(Frozen.of(vehicle))
}

pub fn Vehicle.title(self) -> Text { "{@name} {@number}" }
