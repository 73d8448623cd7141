// The lists of a player's games.
import server/backend { User }
import ../share/grid { Square }
import ../share/match_table
import ../share/match_table { Standing }
import ../share/racks { Rack, Seat }
import ./access
import ./game { Game, Stage }
import ./results
import ./state { State }

const page_size = 10

pub data ListedGame {
  key id: Text,
  name: Text,
  players: List<Text>,
  racks: List<Rack>,
  target: Square?,
  stage: Stage,
  round: Int,
  is_waiting_for_me: Bool,
  my_outcome: results.Outcome?,

  // A match is listed by its latest game. It has a standing once the last has crashed.
  is_match: Bool,
  number: Int,
  my_standing: Standing?,
}

// `next` is what to pass as `before` for the following page, if there is one.
pub data GamePage { games: List<ListedGame>, next: Text? }

// Those that are waiting for the user come first, and otherwise the newest do.
export query unfinished(user: User, db: State) -> List<ListedGame> {
  claim if succeeds {
    every shown in result { is_own(shown, db, user) }
  }

  games = access.open_games(db, user).map(((id, game)) => listed(db, user, id, game))
  games.sorted_by(game => not game.is_waiting_for_me)
}

export query finished(user: User, db: State, before: Text?) -> GamePage {
  claim if succeeds {
    every shown in result.games { is_own(shown, db, user) }
  }

  page = access.finished_games(db, user, before else "", page_size)
  GamePage { games: page.items.map(((id, game)) => listed(db, user, id, game)), next: page.next }
}

// A list only has games that the user is in, each with the user's own result, and a match with
// their own standing.
spec fn is_own(shown: ListedGame, db: State, user: User) -> Bool {
  db.games.row(shown.id) is some(game) and any seat, player in game.players {
    player.id == user.id
      and shown.my_outcome == results.outcomes(db, shown.id, game).get(seat)
      and (shown.my_standing is none
        or shown.my_standing
          == match_table.standings(results.of_match(db, shown.id), game.players.size).get(seat))
  }
}

fn listed(db: State, user: User, id: Str, game: Game) -> ListedGame {
  seat = game.seat_of(user.id) else panic("the indexes only find a player's own games")
  ListedGame {
    id,
    name: game.name,
    players: game.players.map(player => player.name),
    racks: game.racks(),
    target: game.floor.target,
    stage: game.stage(),
    round: game.moves.size / game.players.size + 1,
    is_waiting_for_me: (game.awaits(seat) or game.is_between_games())
      and game.players[seat].control is :person,
    my_outcome: results.outcomes(db, id, game).get(seat),
    is_match: game.is_match,
    number: game.number(),
    my_standing: final_standing(db, id, game, seat),
  }
}

fn final_standing(db: State, id: Str, game: Game, seat: Seat) -> Standing? {
  if not game.is_match or not game.is_last() or game.stage() is not :crashed { return none }
  match_table.standings(results.of_match(db, id), game.players.size)[seat]
}
