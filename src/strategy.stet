// How a robot picks its move. It looks one move ahead, and knows nobody else's insurance.
import random
import ../share/collapse
import ../share/collapse { Fall }
import ../share/grid { Direction, Square }
import ../share/moves
import ../share/moves { Move, rounds }
import ../share/racks { Rack }
import ../share/scoring
import ./game { Game }

// The luck keeps a robot from playing the same game twice, or giving its rack away too plainly.
pub fn choose_move(game: Game, insured: Square?, edit luck: random.Rng) -> Move {
  racks = game.racks()
  rated = legal_moves(racks).map(move => {
    var after = copy racks
    moves.play(edit after, game.seat_to_move(), move)
    (worth(game, after, insured) + luck.below(6), move)
  })

  best = rated.max_by(((rating, _)) => rating) else panic("a game can't start without racks")
  best.1
}

fn legal_moves(racks: [Rack]) -> List<Move> {
  racks.flat_map(rack => {
    turns =
      Direction.all.filter(lean => lean != rack.lean).map(lean => Move.turn(rack.square, lean))
    [Move.stack(rack.square)] + turns
  })
}

// How good these racks are for the player who is moving, in tenths of a point.
fn worth(game: Game, racks: [Rack], insured: Square?) -> Int {
  falls = collapse.trace(racks, game.bumped())
  seat = game.seat_to_move()
  own = scoring.score(racks, falls, seat, insured)
  standing = racks.sum(rack => rack.crates.size) - falls.sum(fall => fall.rack.crates.size)
  rivals = 10 * (standing - own.standing) / max(1, game.players.size - 1)
  rounds_left = rounds - 1 - game.moves.size / game.players.size
  10 * own.total() - rivals + rounds_left * promise(falls, insured)
}

// One move ahead, a crate on a falling rack looks wasted. So while there's time, a robot also
// values a long chain, and one that comes close to its own rack.
fn promise(falls: [Fall], insured: Square?) -> Int {
  length = falls.size + 2 * falls.sum(fall => fall.rack.reach())
  square = insured else return length
  gap = falls.map(fall => distance(fall.rack.square, square)).min() else 0
  length - 3 * gap
}

fn distance(a: Square, b: Square) -> Int { (a.column - b.column).abs() + (a.row - b.row).abs() }
