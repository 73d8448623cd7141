// "Suggest a move", which looks one move ahead. The page works it out, so asking sends nothing.
import ./collapse
import ./collapse { has_fallen }
import ./grid { Square }
import ./moves
import ./moves { Move }
import ./racks { Rack, Seat }
import ./scoring

// A move, and how things would stand if the forklift came straight after it.
pub data Suggestion { move: Move, points: Int, others_standing: Int }

// `insured` is none to leave out the payout. The result is none only if there are no racks.
pub fn best(racks: [Rack], bumped: Square, seat: Seat, insured: Square?) -> Suggestion? {
  options = moves.legal_moves(racks).map(move => try_out(racks, bumped, seat, insured, move))
  options.min_by(option => rank(option))
}

fn try_out(racks: [Rack], bumped: Square, seat: Seat, insured: Square?, move: Move) -> Suggestion {
  var played: List<Rack> = racks
  moves.play(edit played, seat, move)
  falls = collapse.trace(played, bumped)
  standing = played.filter(rack => not has_fallen(falls, rack.square))
  Suggestion {
    move,
    points: scoring.score(played, falls, seat, insured).total(),
    others_standing: standing.sum(rack => rack.crates.count(owner => owner != seat)),
  }
}

// The lowest is the best. No two moves rank alike, so the order of the racks doesn't matter.
fn rank(option: Suggestion) -> (Int, Int, Bool, Int, Int, Int) {
  square = option.move.square()
  way = if option.move is :turn(_, lean) { Int(lean) } else { 0 }
  (
    -option.points,
    option.others_standing,
    option.move is :turn(_, _),
    square.row,
    square.column,
    way,
  )
}
