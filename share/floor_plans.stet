// Ready-made floors, which a host can use as they are or rearrange.
import ./floor { Floor, Spot }
import ./grid
import ./grid { Direction, Square }

pub table Plan | title: Str {
  stockroom    | "Stockroom"
  pinwheel     | "Pinwheel"
  aisles       | "Long aisles"
  bare         | "Bare floor"
}

// Each has the square of the forklift's rack, and a drawing with an arrow for the way each rack
// leans.
pub fn Plan.floor(self) -> Floor {
  match self {
    :stockroom => from_drawing(
      "C3",
      """
        ......
        .>>.v.
        .^>.v.
        ......
        .^<.<.
        ......
        """,
    )
    :pinwheel => from_drawing(
      "C3",
      """
        .>.v..
        .>..vv
        >.>v..
        ..^<.<
        ^^..<.
        ..^.<.
        """,
    )
    :aisles => from_drawing(
      "B2",
      """
        ......
        >>>.>v
        .v..^v
        v<<.<<
        ......
        >>.>>^
        """,
    )
    :bare => Floor {}
  }
}

fn from_drawing(target: Str, drawing: Str) -> Floor {
  rows = drawing.lines()
  spots = grid.squares().filter_map(square => {
    Spot { square, lean: try lean_of(rows[square.row][square.column]) }
  })

  Floor { spots, target: grid.squares().first_where(square => square.name() == target) }
}

table lean_of(arrow: u8) -> Direction? {
  '^'  => :north
  '>'  => :east
  'v'  => :south
  '<'  => :west
  else => none
}

expect Plan.all.map(plan => plan.floor().spots.size) == [9, 16, 18, 0]
expect Plan.all.map(plan => plan.floor().target?.name() else "") == ["C3", "C3", "B2", ""]
expect Plan.pinwheel.floor().spots[..3].map(spot => spot.lean) == [:east, :south, :east]
