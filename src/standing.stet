// How near she is to being signed off.

pub const passes_needed = 3

pub type Standing =
  | learning(in_a_row: Size)
  | signed_off(first_walk: Size)  // by that walk and the two after it, counting from 1

// The walk at this position and the two after it all passed.
spec fn has_three_from(passes: [Bool], first: Int) -> Bool {
  0 <= first
    and first + 3 <= passes.size
    and passes[first]
    and passes[first + 1]
    and passes[first + 2]
}

// `passes` says of each of her walks, in order, whether it passed.
pub fn Standing.after(passes: [Bool]) -> Standing {
  // She's signed off by the first three passes in a row, whatever came after them.
  claim if result is :signed_off(first_walk) {
    has_three_from(passes, first_walk - 1)
      and every earlier in 0..first_walk - 1 { not has_three_from(passes, earlier) }
  }

  // Until then, it counts the passes since her last fail.
  claim if result is :learning(in_a_row) {
    (every first in 0..passes.size { not has_three_from(passes, first) })
      and in_a_row <= passes.size
      and (every index in passes.size - in_a_row..passes.size { passes[index] })
      and (in_a_row == passes.size or not passes[passes.size - in_a_row - 1])
  }

  var in_a_row = 0
  for index, has_passed in passes {
    in_a_row = if has_passed { in_a_row + 1 } else { 0 }
    if in_a_row == passes_needed { return :signed_off(index + 2 - passes_needed) }
  }

  :learning(in_a_row)
}

pub fn Standing.line(self) -> Text {
  match self {
    :learning(in_a_row) => "Not signed off: {in_a_row} of {passes_needed} passes in a row"
    :signed_off(first) => "Signed off: walks {first} to {first + passes_needed - 1}"
  }
}
