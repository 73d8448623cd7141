// Taking turns. Only the moves are saved, and the racks are worked out from them.
import ./floor { Floor, Spot }
import ./grid { Direction, Square }
import ./racks { Rack, Seat, max_players }

pub const rounds = 10

pub type PlayerCount = Int where 1 <= it <= max_players

// A move doesn't say whose it is, since that follows from its place in the list. So nobody can
// stack a crate of another's color.
pub type Move = stack(Square) | turn(Square, Direction)

pub fn Move.square(self) -> Square {
  match self {
    :stack(square) | :turn(square, _) => square
  }
}

// Play goes round the seats, beginning with `first`. Turns and rounds are counted from 0 here, and
// from 1 on the page.
pub fn seat_at(turn: Size, players: PlayerCount, first: Seat) -> Seat { (first + turn) % players }

pub fn play(edit racks: [Rack], seat: Seat, move: Move) {
  claim racks.size == (old racks).size
  claim every i, was in old racks { is_played_on(was, racks[i], seat, move) }

  for edit rack in racks {
    if rack.square != move.square() { continue }
    match move {
      :stack(_) => rack.crates.push(seat)
      :turn(_, lean) => rack.lean = lean
    }
  }
}

pub fn with_move(racks: [Rack], seat: Seat, move: Move) -> List<Rack> {
  claim result.size == racks.size
  claim every i, was in racks { is_played_on(was, result[i], seat, move) }

  var played: List<Rack> = racks
  play(edit played, seat, move)
  played
}

// A move adds one crate of the player's color to its rack, or turns it, and does nothing else.
spec fn is_played_on(was: Rack, now: Rack, seat: Seat, move: Move) -> Bool {
  now.square == was.square and match move {
    :stack(square) if square == was.square =>
      now.lean == was.lean and now.crates == was.crates + [seat]
    :turn(square, lean) if square == was.square => now.lean == lean and now.crates == was.crates
    else => now == was
  }
}

// `first` is the seat that moved first, which differs in each game of a match.
pub fn racks_after(floor: Floor, moves: [Move], players: PlayerCount, first: Seat) -> List<Rack> {
  // Racks stay where they were set out, and each has exactly the crates that were stacked on it.
  claim result.size == floor.spots.size
  claim every i, rack in result {
    rack.square == floor.spots[i].square
      and rack.crates.size == moves.count(move => move == Move.stack(rack.square))
  }

  claim every i, rack in result {
    is_after(rack, floor.spots[i], moves, moves.size, players, first)
  }

  var racks = floor.empty_racks()
  for turn, move in moves {
    // No rack has come or gone, and each is as the turns so far have left it.
    invariant racks.size == floor.spots.size
    invariant every i, rack in racks { is_after(rack, floor.spots[i], moves, turn, players, first) }

    play(edit racks, seat_at(turn, players, first), move)
  }

  racks
}

spec fn is_after(
  rack: Rack,
  spot: Spot,
  moves: [Move],
  turns: Int,
  players: PlayerCount,
  first: Seat,
) -> Bool {
  rack.square == spot.square
    and rack.crates == crates_after(spot, moves, turns, players, first)
    and rack.lean == lean_after(spot, moves, turns)
}

// A rack has a crate for each turn that stacked on it, in the color of whoever's turn that was.
spec fn crates_after(
  spot: Spot,
  moves: [Move],
  turns: Int,
  players: PlayerCount,
  first: Seat,
) -> [Seat] {
  if not 0 < turns <= moves.size { return [] }
  earlier = crates_after(spot, moves, turns - 1, players, first)
  if moves[turns - 1] == Move.stack(spot.square) {
    earlier + [Seat((first + turns - 1) % players)]
  } else {
    earlier
  }
}

// It leans the way that it was last turned, or else as it was set out.
spec fn lean_after(spot: Spot, moves: [Move], turns: Int) -> Direction {
  if not 0 < turns <= moves.size { return spot.lean }
  if moves[turns - 1] is :turn(square, lean) and square == spot.square { return lean }
  lean_after(spot, moves, turns - 1)
}

// A move needs a rack, and a turn has to change the way that it leans.
pub fn is_legal(racks: [Rack], move: Move) -> Bool {
  // The mutation and the store's rule both go by this, so only these claims would notice a slip.
  claim result == any rack in racks {
    move == Move.stack(rack.square)
      or any lean: Direction { lean != rack.lean and move == Move.turn(rack.square, lean) }
  }

  match move {
    :stack(square) => racks.any(rack => rack.square == square)
    :turn(square, lean) => racks.any(rack => rack.square == square and rack.lean != lean)
  }
}

pub fn legal_moves(racks: [Rack]) -> List<Move> {
  claim every move: Move { result.has(move) == is_legal(racks, move) }

  candidates = racks.flat_map(rack => {
    [Move.stack(rack.square)] + Direction.all.map(lean => Move.turn(rack.square, lean))
  })

  candidates.filter(move => is_legal(racks, move))
}

// A proof that nobody can pass, and that every move which changes a rack is allowed.
pub fn changes_racks_if_legal(racks: [Rack], seat: Seat, move: Move) -> Bool fails nothing {
  claim result

  var played: List<Rack> = racks
  play(edit played, seat, move)
  is_legal(racks, move) == (played != racks)
}

// Over a match's games, each of which begins from another seat, everyone has the first move in just
// one and the last move in just one.
pub proof fn everyone_is_first_and_last_once(players: PlayerCount, seat: Seat) {
  require seat < players
  claim range_list(0, players).count(first => seat_at(0, players, Seat(first)) == seat) == 1
  claim range_list(0, players)
      .count(first => seat_at(10 * players - 1, players, Seat(first)) == seat)
    == 1
}
