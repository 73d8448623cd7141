// Who may see and do what. Queries and mutations get their rows from these functions, and don't
// test the user themselves.
import calls
import ../share/racks { Seat }
import ./codes
import ./game { Game }
import ./state { State }

// The games that the user is in, by id, with the newest first.
pub fn open_games(db: State, user_id: Str) -> List<(Text, Game)> {
  db.games.all_with_key(it => it.open, user_id).reversed().to_list()
}

// A game and the user's seat in it. Anyone else gets the same answer as if there were no such game.
pub fn seated(db: State, user_id: Str, id: Str) -> (Game, Seat) {
  if db.games.get(id) is some(game) and game.seat_of(user_id) is some(seat) { return (game, seat) }
  fail calls.not_found("You aren't in that game, or its host has deleted it.")
}

// A game that the user hosts.
pub fn to_set_up(db: State, user_id: Str, id: Str) -> Game {
  (game, seat) = seated(db, user_id, id)
  if seat != 0 { fail calls.forbidden("Only the host can do that.") }
  game
}

// The game that an invitation is to, and its id.
pub fn invited_to(db: State, code: Str) -> (Text, Game) {
  db.games.find(it => it.code, codes.from_typed(code))
    else fail calls.not_found("No game has that code. Ask the host for a new invitation.")
}
