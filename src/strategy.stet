// How a robot picks its move. It looks one move ahead, and knows nobody else's insurance.
import random
import ../share/collapse
import ../share/collapse { Fall }
import ../share/grid { Square }
import ../share/moves
import ../share/moves { Move, rounds }
import ../share/scoring
import ./game { Game }

// The luck keeps a robot from playing the same game twice, or giving its rack away too plainly.
pub fn choose_move(game: Game, insured: Square?, edit luck: random.Rng) -> Move {
  claim moves.is_legal(game.racks(), result)

  options = moves.legal_moves(game.racks())
  ratings = options.map(move => worth(game, move, insured) + luck.below(6))
  best = ratings.max() else panic("a game can't start without racks")
  options[ratings.find(best) else panic("that's one of the ratings")]
}

// How good the move is for the player whose turn it is, in tenths of a point.
fn worth(game: Game, move: Move, insured: Square?) -> Int {
  seat = game.seat_to_move()
  var racks = game.racks()
  moves.play(edit racks, seat, move)
  falls = collapse.trace(racks, game.bumped())
  own = scoring.score(racks, falls, seat, insured)
  standing = racks.sum(rack => rack.crates.size) - falls.sum(fall => fall.rack.crates.size)
  rivals = 10 * (standing - own.standing) / max(1, game.players.size - 1)
  rounds_left = rounds - 1 - game.moves.size / game.players.size
  10 * own.total() - rivals + rounds_left * promise(falls, insured)
}

// One move ahead, a crate on a falling rack looks wasted. So while there's time, a robot also
// values a long chain, and one that comes close to its own rack.
fn promise(falls: [Fall], insured: Square?) -> Int {
  length = falls.size + 2 * falls.sum(fall => fall.rack.reach())
  square = insured else return length
  gap = falls.map(fall => distance(fall.rack.square, square)).min() else 0
  length - 3 * gap
}

fn distance(a: Square, b: Square) -> Int { (a.column - b.column).abs() + (a.row - b.row).abs() }
