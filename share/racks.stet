// The racks, and the crates on them.
import ./grid { Direction, Square }

pub const max_players = 6

// A player's place in the order that they sat down, which gives them their color.
pub type Seat = Int where 0 <= it < max_players

// The host sits down first, and can't leave.
pub const host_seat: Seat = 0

// `crates` has each crate's owner, from the bottom up.
pub data Rack { square: Square, lean: Direction, crates: List<Seat> = [] }

// Whether this rack, as it falls, would topple one that stands on `square`.
pub fn Rack.reaches(self, square: Square) -> Bool {
  claim result == any steps in 1..=@crates.size {
    square.column == @square.column + steps * @lean.across
      and square.row == @square.row + steps * @lean.down
  }

  @square.steps_to(square, @lean) is some(steps) and steps <= @crates.size
}

// How many squares its fall covers, which is fewer than it has crates if the wall is in the way.
pub fn Rack.reach(self) -> Int { min(@crates.size, @square.room(@lean)) }

pub fn rack_on(racks: [Rack], square: Square) -> Rack? {
  racks.first_where(rack => rack.square == square)
}
