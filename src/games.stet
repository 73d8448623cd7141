// What a player is shown of one game.
import server/backend { User }
import ../share/floor { Floor }
import ../share/grid { Square }
import ../share/match_table { Result }
import ../share/moves { Move }
import ../share/pace { Pace }
import ../share/racks { Seat }
import ./access
import ./game { Control, Player, Stage }
import ./match_history
import ./results
import ./results { Outcome }
import ./state { State }
import ./validity

pub data ShownPlayer { key id: Text, seat: Seat, name: Text, control: Control, is_insured: Bool }

pub data ShownGame {
  key id: Text,
  name: Text,
  code: Text,
  pace: Pace,
  is_match: Bool,
  players: List<ShownPlayer>,
  my_seat: Seat,
  first_seat: Seat,
  floor: Floor,
  stage: Stage,
  my_offers: List<Square>,
  my_policy: Square?,
  moves: List<Move>,
  outcomes: List<Outcome>,  // This is empty until the crash.
  rematch_host: Text?,

  // A match's games are numbered from 1. The results are those of all that have finished.
  number: Int,
  latest_number: Int,
  results: List<Result>,
}

export query show(user: User, db: State, id: Text) -> ShownGame {
  // Only its players see a game, and they see it as it's saved, with their own secrets.
  claim succeeds == access.is_player(db, user.id, id)
  claim if succeeds and db.games.row(id) is some(game) {
    result.floor == game.floor
      and result.moves == game.moves
      and result.is_match == game.is_match
      and result.first_seat == game.earlier.size
      and result.stage == game.stage()
      and game.players[result.my_seat].id == user.id
      and result.my_policy == access.policy_of(db, id, user.id)
      and is_permutation(result.my_offers, access.offers_of(db, id, user.id))
      and results.are_right(result.outcomes, db, id, game)
  }

  claim if succeeds and validity.is_valid(db) and result.is_match {
    results.are_all_of_match(result.results, db, id)
  }

  // Moves and results only have a seat, so it's this list that says whose they are.
  claim if succeeds and db.games.row(id) is some(game) {
    result.players.size == game.players.size and every seat, shown in result.players {
      shown.seat == seat
        and game.players[seat] == Player {
          id: shown.id,
          name: shown.name,
          control: shown.control,
          is_insured: shown.is_insured,
        }
    }
  }

  (game, my_seat) = access.seated(db, user.id, id)
  players = List.filled_by(game.players.size, seat => {
    player = game.players[seat]
    ShownPlayer {
      id: player.id,
      seat,
      name: player.name,
      control: player.control,
      is_insured: player.is_insured,
    }
  })

  ShownGame {
    id,
    name: game.name,
    code: game.code,
    pace: game.pace,
    is_match: game.is_match,
    players,
    my_seat,
    first_seat: game.first_seat(),
    floor: game.floor,
    stage: game.stage(),
    my_offers: access.own_offers(db, user, id).sorted_by(square => (square.column, square.row)),
    my_policy: access.own_policy(db, user, id),
    moves: game.moves,
    outcomes: results.outcomes(db, id, game),
    rematch_host: access.rematch_of(db, user.id, id, game)?.1.host().name,
    number: game.number(),
    latest_number: match_history.latest(db.games, id).1.number(),
    results: results.of_match(db, id),
  }
}
