// How a game came out, which is when everyone's insurance is revealed.
import ../share/collapse
import ../share/grid { Square }
import ../share/match_table { Result }
import ../share/moves
import ../share/racks { Seat }
import ../share/scoring
import ../share/scoring { Score }
import ./access
import ./game { Game }
import ./match_history
import ./state { State }
import ./validity

pub data Outcome { key seat: Seat, insured: Square, score: Score, place: Int }

// Returns one for each seat, or none at all before the crash.
pub fn outcomes(db: State, id: Str, game: Game) -> List<Outcome> {
  claim if db.games.row(id) == game { are_right(result, db, id, game) }

  scored(game, access.revealed_policies(db, id))
}

fn scored(game: Game, revealed: List<Square>?) -> List<Outcome> {
  insured = revealed else return []
  racks = game.racks()
  falls = collapse.trace(racks, game.bumped())
  scores = List.filled_by(insured.size, seat => scoring.score(racks, falls, seat, insured[seat]))
  List.filled_by(scores.size, seat => Outcome {
    seat,
    insured: insured[seat],
    score: scores[seat],
    place: scoring.place(scores, scores[seat]),
  })
}

// Each player is scored by their own color and their own policy, on the racks as the last move left
// them, and is placed behind just those who scored more.
pub spec fn are_right(outcomes: [Outcome], db: State, id: Str, game: Game) -> Bool {
  if game.stage() is not :crashed { return outcomes.is_empty() }
  bumped = game.floor.target else return false
  racks = moves.racks_after(game.floor, game.moves, game.players.size, game.earlier.size)
  falls = collapse.trace(racks, bumped)
  outcomes.size == game.players.size and every seat, own in outcomes {
    own.seat == seat
      and own.insured == access.policy_of(db, id, game.players[seat].id)
      and own.score == scoring.score(racks, falls, own.seat, own.insured)
      and own.place == 1 + outcomes.count(other => points(other) > points(own))
  }
}

spec fn points(outcome: Outcome) -> Int { outcome.score.standing + outcome.score.payout }

// The finished games of the match that this one is in, in order. A single game has none.
pub fn of_match(db: State, id: Str) -> List<Result> {
  claim if validity.is_valid(db) and db.games.row(id)?.is_match == true {
    are_all_of_match(result, db, id)
  }

  claim if validity.is_valid(db) and db.games.row(id)?.is_match == false { result.is_empty() }

  finished = match_history.finished(db.games, id)
  tallied(finished, access.revealed_in_each(db, finished.map(((game_id, _)) => game_id)))
}

fn tallied(games: [(Text, Game)], revealed: [List<Square>?]) -> List<Result> {
  List.filled_by(games.size, i => {
    (id, game) = games[i]
    Result {
      id,
      number: game.number(),
      points: scored(game, revealed[i]).map(own => own.score.total()),
    }
  })
}

// These have each of the match's finished games once, with the points that it was scored, and no
// other game.
pub spec fn are_all_of_match(results: [Result], db: State, id: Str) -> Bool {
  opaque

  (every i, own in results {
    match_history.is_game(db.games, id, own.id, i)
      and own.number == i + 1
      and db.games.row(own.id) is some(game)
      and game.stage() is :crashed
      and own.points == outcomes(db, own.id, game).map(outcome => points(outcome))
  })
    and every other_id: Text {
      if db.games.row(other_id) is some(other)
          and other.stage() is :crashed
          and match_history.is_game(db.games, id, other_id, other.earlier.size) {
        results.get(other.earlier.size)?.id == other_id
      }
    }
}
