// Taking turns. Only the moves are saved, and the racks are worked out from them.
import ./floor { Floor }
import ./grid { Direction, Square }
import ./racks { Rack, Seat, max_players }

pub const rounds = 10

pub type PlayerCount = Int where 1 <= it <= max_players

// A move doesn't say whose it is, since that follows from its place in the list. So nobody can
// stack a crate of another's color.
pub type Move = stack(Square) | turn(Square, Direction)

pub fn Move.square(self) -> Square {
  match self {
    :stack(square) | :turn(square, _) => square
  }
}

// Turns and rounds are counted from 0 here, and from 1 on the page.
pub fn seat_at(turn: Size, players: PlayerCount) -> Seat { turn % players }

pub fn play(edit racks: [Rack], seat: Seat, move: Move) {
  for edit rack in racks {
    if rack.square != move.square() { continue }
    match move {
      :stack(_) => rack.crates.push(seat)
      :turn(_, lean) => rack.lean = lean
    }
  }
}

pub fn racks_after(floor: Floor, moves: [Move], players: PlayerCount) -> List<Rack> {
  var racks = floor.spots.map(spot => Rack { square: spot.square, lean: spot.lean })
  for turn, move in moves { play(edit racks, seat_at(turn, players), move) }
  racks
}

// A move needs a rack, and a turn has to change the way that it leans.
pub fn is_legal(racks: [Rack], move: Move) -> Bool {
  match move {
    :stack(square) => racks.any(rack => rack.square == square)
    :turn(square, lean) => racks.any(rack => rack.square == square and rack.lean != lean)
  }
}
