// Taking turns. Only the moves are saved, and the racks are worked out from them.
import ./floor { Floor }
import ./grid { Direction, Square }
import ./racks { Rack, Seat, max_players }

pub const rounds = 10

pub type PlayerCount = Int where 1 <= it <= max_players

// A move doesn't say whose it is, since that follows from its place in the list. So nobody can
// stack a crate of another's color.
pub type Move = stack(Square) | turn(Square, Direction)

pub fn Move.square(self) -> Square {
  match self {
    :stack(square) | :turn(square, _) => square
  }
}

// Turns and rounds are counted from 0 here, and from 1 on the page.
pub fn seat_at(turn: Size, players: PlayerCount) -> Seat { turn % players }

pub fn play(edit racks: [Rack], seat: Seat, move: Move) {
  claim racks.size == (old racks).size
  claim every i, was in old racks { is_played_on(was, racks[i], seat, move) }

  for edit rack in racks {
    if rack.square != move.square() { continue }
    match move {
      :stack(_) => rack.crates.push(seat)
      :turn(_, lean) => rack.lean = lean
    }
  }
}

// A move adds one crate of the player's color to its rack, or turns it, and does nothing else.
spec fn is_played_on(was: Rack, now: Rack, seat: Seat, move: Move) -> Bool {
  now.square == was.square and match move {
    :stack(square) if square == was.square =>
      now.lean == was.lean and now.crates == was.crates + [seat]
    :turn(square, lean) if square == was.square => now.lean == lean and now.crates == was.crates
    else => now == was
  }
}

pub fn racks_after(floor: Floor, moves: [Move], players: PlayerCount) -> List<Rack> {
  // Racks stay where they were set out, and no crate is ever lost or comes from nowhere.
  claim result.size == floor.spots.size
  claim every i, rack in result {
    rack.square == floor.spots[i].square
      and rack.crates.size == moves.count(move => move == Move.stack(rack.square))
  }

  var racks = floor.spots.map(spot => Rack { square: spot.square, lean: spot.lean })
  for turn, move in moves { play(edit racks, seat_at(turn, players), move) }
  racks
}

// A move needs a rack, and a turn has to change the way that it leans.
pub fn is_legal(racks: [Rack], move: Move) -> Bool {
  match move {
    :stack(square) => racks.any(rack => rack.square == square)
    :turn(square, lean) => racks.any(rack => rack.square == square and rack.lean != lean)
  }
}
