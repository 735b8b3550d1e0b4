// Every test spells a walk as the keys that she presses, such as "h↑↑yy↑_↑1↑". The arrows are
// ↑ ↓ ← and →, and _ is Space. Any other character is its own key, so Enter is \r and Esc is \x1b.
import ./scene { Action }

// What a terminal sends for these keys.
pub fn typed(keys: Str) -> Text {
  keys
    .replace("↑", "\x1b[A")
    .replace("↓", "\x1b[B")
    .replace("→", "\x1b[C")
    .replace("←", "\x1b[D")
    .replace("_", " ")
}

// What a key does on a walk, for the tests that have no screen.
pub fn action_for(key: Char) -> Action {
  match key {
    '↑' => :step(:north)
    '→' => :step(:east)
    '↓' => :step(:south)
    '←' => :step(:west)
    '_' => :wait
    'h' => :wave
    else => :radio(key.to_digit(10) else panic("{key} isn't a key that takes a second"))
  }
}

pub fn actions_for(keys: Str) -> List<Action> { keys.char_list().map(key => action_for(key)) }

// Turns a test's generated numbers into keys. Each is a position in `offered`.
pub fn keys_at(choices: [Int], offered: Str) -> Text {
  choices.map(choice => "{offered.char_list()[choice]}").join("")
}
