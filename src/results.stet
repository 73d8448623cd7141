// How a game came out, which is when everyone's insurance is revealed.
import ../share/collapse
import ../share/grid { Square }
import ../share/racks { Seat }
import ../share/scoring
import ../share/scoring { Score }
import ./access
import ./game { Game }
import ./state { State }

pub data Outcome { key seat: Seat, insured: Square, score: Score, place: Int }

// Returns one for each seat, or none at all before the crash.
pub fn outcomes(db: State, id: Str, game: Game) -> List<Outcome> {
  insured = access.revealed_policies(db, id) else return []
  racks = game.racks()
  falls = collapse.trace(racks, game.bumped())
  scores = List.filled_by(insured.size, seat => scoring.score(racks, falls, seat, insured[seat]))
  List.filled_by(scores.size, seat => Outcome {
    seat,
    insured: insured[seat],
    score: scores[seat],
    place: scoring.place(scores, scores[seat]),
  })
}
