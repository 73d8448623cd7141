// How a game came out, which is when everyone's insurance is revealed.
import ../share/collapse
import ../share/grid { Square }
import ../share/match_table { Result }
import ../share/moves
import ../share/racks { Seat }
import ../share/scoring
import ../share/scoring { Score }
import ./access
import ./game { Game }
import ./state { State }

pub data Outcome { key seat: Seat, insured: Square, score: Score, place: Int }

// Returns one for each seat, or none at all before the crash.
pub fn outcomes(db: State, id: Str, game: Game) -> List<Outcome> {
  claim if db.games.row(id) == game { are_right(result, db, id, game) }

  insured = access.revealed_policies(db, id) else return []
  racks = game.racks()
  falls = collapse.trace(racks, game.bumped())
  scores = List.filled_by(insured.size, seat => scoring.score(racks, falls, seat, insured[seat]))
  List.filled_by(scores.size, seat => Outcome {
    seat,
    insured: insured[seat],
    score: scores[seat],
    place: scoring.place(scores, scores[seat]),
  })
}

// Each player is scored by their own color and their own policy, on the racks as the last move left
// them, and is placed behind just those who scored more.
pub spec fn are_right(outcomes: [Outcome], db: State, id: Str, game: Game) -> Bool {
  if game.stage() is not :crashed { return outcomes.is_empty() }
  bumped = game.floor.target else return false
  racks = moves.racks_after(game.floor, game.moves, game.players.size, game.earlier.size)
  falls = collapse.trace(racks, bumped)
  outcomes.size == game.players.size and every seat, own in outcomes {
    own.seat == seat
      and own.insured == access.policy_of(db, id, game.players[seat].id)
      and own.score == scoring.score(racks, falls, own.seat, own.insured)
      and own.place == 1 + outcomes.count(other => points(other) > points(own))
  }
}

spec fn points(outcome: Outcome) -> Int { outcome.score.standing + outcome.score.payout }

// The finished games of the match that this one is in, in order. A single game has none.
pub fn of_match(db: State, id: Str) -> List<Result> {
  (latest_id, latest) = access.latest_in_match(db.games, id)
  if not latest.is_match { return [] }
  (latest.earlier + [latest_id]).filter_map(game_id => result_of(db, game_id))
}

fn result_of(db: State, id: Str) -> Result? {
  game = db.games.get(id) else panic("a game that has started is never deleted")
  if game.stage() is not :crashed { return none }
  points = outcomes(db, id, game).map(outcome => outcome.score.total())
  Result { id, number: game.number(), points }
}
