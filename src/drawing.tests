import ./geometry { Direction, Heading }

type Offset = Int where 0 <= it < 25

// It's blind in front on the right, and all the way behind.
fn lopsided() -> Drawing {
  Drawing.parse([".....", "..xx.", ".C#x.", ".#+..", ".##..", ".xx.."])
}

// The five by five cells around a pivot at (2, 2).
fn picture(heading: Heading) -> List<Text> {
  drawing = lopsided()
  pose = Pose.at(Cell { x: 2, y: 2 }, heading)
  List.filled_by(5, y => {
    List
      .filled_by(5, x => match drawing.zone_at(pose, Cell { x, y }) {
        :clear => "."
        :blind => "x"
        :body => "#"
      })
      .join("")
  })
}

test "the blind areas turn with the body" {
  expect picture(Direction.north.heading) == ["..xx.", ".##x.", ".##..", ".##..", ".xx.."]
  expect picture(Direction.east.heading) == [".....", "x###.", "x###x", "...xx", "....."]
  expect picture(Direction.south.heading) == ["..xx.", "..##.", "..##.", ".x##.", ".xx.."]
  expect picture(Direction.west.heading) == [".....", "xx...", "x###x", ".###x", "....."]
}

test "only a blind area that reaches the paper's edge carries on" {
  expect lopsided().zone(Square { right: 0, ahead: -40 }) == :blind
  expect lopsided().zone(Square { right: 1, ahead: -40 }) == :clear
  expect lopsided().zone(Square { right: 0, ahead: 40 }) == :clear
  expect lopsided().zone(Square { right: 40, ahead: 1 }) == :clear
}

// Any five by five drawing, with a cab and a pivot in its second row.
test "any drawing is blind just where it was drawn, and onward from each edge" (is_x: [Bool; 25]) {
  symbols = List.filled_by(25, at => match at {
    6 => "C"
    7 => "+"
    else => if is_x[at] { "x" } else { "." }
  })

  drawing = Drawing.parse(List.filled_by(5, row => symbols[5 * row..5 * row + 5].join("")))
  for row in [-900, -1, 0, 1, 2, 3, 4, 5, 900] {
    for column in [-900, -1, 0, 1, 2, 3, 4, 5, 900] {
      expect drawing.is_blind(Square { right: column - 2, ahead: 1 - row })
        == (symbols[5 * row.clamp(0, 4) + column.clamp(0, 4)] == "x")
    }
  }
}

test "the footprint is every cell that's drawn as body" (heading: Heading, x: Offset, y: Offset) {
  (drawing, pose) = (lopsided(), Pose { x, y, heading })
  footprint = drawing.footprint(Passage.between(pose, pose, 0, 1))
  for row in -5..=5 {
    for column in -5..=5 {
      cell = Cell { x: column, y: row }
      expect footprint.has(cell) == (drawing.zone_at(pose, cell) == :body)
    }
  }
}

expect lopsided().cab == Square { right: -1, ahead: 1 }
expect Drawing.parse([]) fails Flaw.not_one_cab
expect Drawing.parse(["C+C"]) fails Flaw.not_one_cab
expect Drawing.parse(["C#"]) fails Flaw.not_one_pivot
expect Drawing.parse(["C+", "x"]) fails Flaw.ragged
expect Drawing.parse(["C+X"]) fails Flaw.unknown_symbol
