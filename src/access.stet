// Who may see and do what. Queries and mutations get their rows from these functions, and don't
// test the user themselves.
import calls
import server/private_rows
import server/private_rows { Private }
import ../share/grid { Square }
import ../share/racks { Seat }
import ./codes
import ./game { Game }
import ./state { State }

// The games that the user is in, by id, with the newest first.
pub fn open_games(db: State, user_id: Str) -> List<(Text, Game)> {
  db.games.all_with_key(it => it.open, user_id).reversed().to_list()
}

// A game and the user's seat in it. Anyone else gets the same answer as if there were no such game.
pub fn seated(db: State, user_id: Str, id: Str) -> (Game, Seat) {
  if db.games.get(id) is some(game) and game.seat_of(user_id) is some(seat) { return (game, seat) }
  fail calls.not_found("You aren't in that game, or its host has deleted it.")
}

// A game that the user hosts, and that hasn't started.
pub fn to_set_up(db: State, user_id: Str, id: Str) -> Game {
  (game, seat) = seated(db, user_id, id)
  if seat != 0 { fail calls.forbidden("Only the host can do that.") }
  check_not_started(game)
  game
}

pub fn check_not_started(game: Game) {
  if game.is_started { fail calls.invalid("That game has already started.") }
}

// The game that an invitation is to, and its id. Once it has started, that's only for its players.
pub fn invited_to(db: State, user_id: Str, code: Str) -> (Text, Game) {
  (id, game) = db.games.find(it => it.code, codes.from_typed(code))
    else fail calls.not_found("No game has that code. Ask the host for a new invitation.")
  if game.seat_of(user_id) is none { check_not_started(game) }
  (id, game)
}

// ## Secrets

// Returns none if the row is someone else's.
pub fn own<T>(user_id: Str, stored: Private<T>) -> read T? {
  from stored

  claim if result is not none { stored.owner == user_id }

  stored.read(private_rows.read_as(user_id))
}

pub fn own_offers(db: State, user_id: Str, id: Str) -> List<Square> {
  stored = db.offers.get((id, user_id)) else return []
  own(user_id, stored)?.squares else []
}

pub fn own_policy(db: State, user_id: Str, id: Str) -> Square? {
  own(user_id, try db.policies.get((id, user_id)))?.square
}

// What each seat insured. It's none until the crash.
pub fn revealed_policies(db: State, id: Str) -> List<Square>? {
  claim if result is not none { db.games.row(id)?.stage() == :crashed }

  game = try db.games.get(id)
  if game.stage() is not :crashed { return none }
  game.players.map(player => {
    own_policy(db, player.id, id) else panic("nobody moves until everyone has insured")
  })
}
