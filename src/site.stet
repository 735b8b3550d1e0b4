// A site as the instructor laid it out. site_file reads one from text.
import ./drawing { Drawing }
import ./geometry { Cell }
import ./ground { Ground }
import ./route { Route }

// `number` is its call sign, and the key that radios it.
pub data Vehicle { number: Int, name: Text, drawing: Drawing, route: Route }

pub data Errand { spot: Cell, task: Text }

// Words painted on the map, starting at `cell`.
pub data Sign { cell: Cell, text: Text }

pub type Site {
  pub name: Text,
  pub readonly ground: Ground,
  pub start: Cell,
  pub errands: List<Errand>,
  // Every second of a walk refers to these, so they're shared.
  pub readonly vehicles: List<Frozen<Vehicle>>,
  // The ground that any vehicle ever drives over.
  pub readonly tracks: Set<Cell>,
  pub signs: List<Sign>,
}
  claim every vehicle in @vehicles { vehicle.route.keeps_to_roads(@ground) }

pub fn Site.new(
  name: Str,
  take ground: Ground,
  start: Cell,
  take errands: List<Errand>,
  take vehicles: List<Frozen<Vehicle>>,
  take tracks: Set<Cell>,
  take signs: List<Sign>,
) -> Site {
  proved require every vehicle in vehicles { vehicle.route.keeps_to_roads(ground) }

  Site { name, ground, start, errands, vehicles, tracks, signs }
}

pub fn Vehicle.title(self) -> Text { "{@name} {@number}" }
