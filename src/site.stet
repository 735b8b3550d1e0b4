// A site as the instructor laid it out. site_file reads one from text.
import ./drawing { Drawing }
import ./geometry { Cell }
import ./ground { Ground }
import ./route { Route }

// `number` is its call sign, and the key that radios it.
pub data Vehicle { number: Int, name: Text, drawing: Drawing, route: Route }

pub data Errand { spot: Cell, task: Text }

// Words painted on the map, starting at `cell`.
pub data Sign { cell: Cell, text: Text }

pub data Site {
  name: Text,
  ground: Ground,
  start: Cell,
  errands: List<Errand>,
  // Every second of a walk refers to these, so they're shared.
  vehicles: List<Frozen<Vehicle>>,
  // The ground that any vehicle ever drives over.
  tracks: Set<Cell>,
  signs: List<Sign>,
}

pub fn Vehicle.title(self) -> Text { "{@name} {@number}" }
