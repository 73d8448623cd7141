// Where the host has set out the racks, and which one the forklift will bump.
import ./grid { Direction, Square }
import ./racks { Rack }

pub const max_racks = 20

// A rack as it's set out, which is always empty.
pub data Spot { square: Square, lean: Direction }

pub data Floor { spots: List<Spot> = [], target: Square? = none }
  where spots.size <= max_racks and is_one_to_a_square(spots),
    target is not some(square) or spots.any(spot => spot.square == square)

fn is_one_to_a_square(spots: [Spot]) -> Bool {
  spots.all(spot => spots.count(other => other.square == spot.square) == 1)
}

pub fn Floor.has_rack(self, square: Square) -> Bool { @spots.any(spot => spot.square == square) }

// The racks before the first move.
pub fn Floor.empty_racks(self) -> List<Rack> {
  @spots.map(spot => Rack { square: spot.square, lean: spot.lean })
}

// Puts a rack on the square, or turns the one that's there. It's none if the floor is full.
pub fn Floor.with_rack(self, square: Square, lean: Direction) -> Floor? {
  var spots = @spots.filter(spot => spot.square != square)
  if spots.size >= max_racks { return none }
  spots.push(Spot { square, lean })
  spots.sort_by(spot => (spot.square.row, spot.square.column))
  Floor { spots, target: @target }
}

pub fn Floor.without_rack(self, square: Square) -> Floor {
  Floor {
    spots: @spots.filter(spot => spot.square != square),
    target: if @target == square { none } else { @target },
  }
}

// It's none if there's no rack on the square.
pub fn Floor.with_target(take self, square: Square) -> Floor? {
  if @has_rack(square) { Floor { spots: @spots, target: square } } else { none }
}
