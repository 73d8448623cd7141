// "Suggest a move", which looks one move ahead. The page works it out, so asking sends nothing.
import ./collapse
import ./collapse { has_fallen }
import ./grid { Square }
import ./moves
import ./moves { Move }
import ./racks { Rack, Seat }
import ./scoring

// A move, and how things would stand if the forklift came straight after it.
pub data Suggestion { move: Move, points: Int, others_standing: Int }

// `insured` is none to leave out the payout. The result is none only if there are no racks.
pub fn best(racks: [Rack], bumped: Square, seat: Seat, insured: Square?) -> Suggestion? {
  // The move is legal, and is worth what's said.
  claim (result is none) == racks.is_empty()
  claim if result is some(found) {
    moves.is_legal(racks, found.move) and found == try_out(racks, bumped, seat, insured, found.move)
  }

  // It beats every other legal move, which leaves no room for luck.
  claim every move: Move {
    if result is some(found) and moves.is_legal(racks, move) and move != found.move {
      beats(found, try_out(racks, bumped, seat, insured, move))
    }
  }

  options = moves.legal_moves(racks).map(move => try_out(racks, bumped, seat, insured, move))
  options.min_by(option => rank(option))
}

fn try_out(racks: [Rack], bumped: Square, seat: Seat, insured: Square?, move: Move) -> Suggestion {
  spec after = moves.with_move(racks, seat, move)
  spec fallen = collapse.trace(after, bumped)
  spec own = scoring.score(after, fallen, seat, insured)
  claim result.move == move and result.points == own.standing + own.payout
  claim result.others_standing + own.standing
    == after.sum(rack => if has_fallen(fallen, rack.square) { 0 } else { rack.crates.size })

  played = moves.with_move(racks, seat, move)
  falls = collapse.trace(played, bumped)
  standing = played.filter(rack => not has_fallen(falls, rack.square))
  Suggestion {
    move,
    points: scoring.score(played, falls, seat, insured).total(),
    others_standing: standing.sum(rack => rack.crates.count(owner => owner != seat)),
  }
}

// The lowest is the best. No two moves rank alike, so the order of the racks doesn't matter.
fn rank(option: Suggestion) -> (Int, Int, Bool, Int, Int, Int) {
  square = option.move.square()
  way = if option.move is :turn(_, lean) { Int(lean) } else { 0 }
  (
    -option.points,
    option.others_standing,
    option.move is :turn(_, _),
    square.row,
    square.column,
    way,
  )
}

spec fn beats(one: Suggestion, other: Suggestion) -> Bool {
  if one.points != other.points { return one.points > other.points }
  if one.others_standing != other.others_standing {
    return one.others_standing < other.others_standing
  }

  match (one.move, other.move) {
    (:stack(_), :turn(_, _)) => true
    (:turn(_, _), :stack(_)) => false
    (:stack(square), :stack(other_square)) => is_read_before(square, other_square)
    (:turn(square, lean), :turn(other_square, other_lean)) => is_read_before(square, other_square)
      or (square == other_square
        and (lean, other_lean) is (:north, :east | :south | :west)
          | (:east, :south | :west)
          | (:south, :west))
  }
}

spec fn is_read_before(square: Square, other: Square) -> Bool {
  6 * square.row + square.column < 6 * other.row + other.column
}
