// Who may see and do what. Queries and mutations get their rows from these functions, and don't
// test the user themselves.
import calls
import server/backend { Tx, User }
import server/private_rows
import server/private_rows { Private }
import server/store
import ../share/grid { Square }
import ../share/racks { Seat, host_seat }
import ./codes
import ./game { Game, Player, robots_job }
import ./older_rematches
import ./state { State }

// The user's unfinished games, by id, with the newest first.
pub fn open_games(db: State, user: User) -> List<(Text, Game)> {
  db.games.all_with_key(it => it.open, user.id).reversed().to_list()
}

pub fn finished_games(db: State, user: User, cursor: Str, limit: Int) -> store.Page<(Text, Game)> {
  newest_first = db.games.all_with_key(it => it.finished, user.id).reversed()
  newest_first.page(cursor, limit, (id, game) => some((copy id, copy game)))
}

pub spec fn is_player(db: State, user_id: Str, id: Str) -> Bool {
  db.games.row(id) is some(game) and any player in game.players { player.id == user_id }
}

// A game and the user's seat in it. Anyone else gets the same answer as if there were no such game.
pub fn seated(db: State, user_id: Str, id: Str) -> (Game, Seat) {
  claim succeeds == is_player(db, user_id, id)
  claim if succeeds {
    db.games.row(id) == result.0 and result.0.players[result.1].id == user_id
  }

  if db.games.get(id) is some(game) and game.seat_of(user_id) is some(seat) { return (game, seat) }
  fail calls.not_found("You aren't in that game, or its host has deleted it.")
}

// A game that the user hosts, and that hasn't started.
pub fn to_set_up(db: State, user_id: Str, id: Str) -> Game {
  (game, seat) = seated(db, user_id, id)
  if seat != host_seat { fail calls.forbidden("Only the host can do that.") }
  check_not_started(game)
  game
}

// A game in which the user is making their own moves.
pub fn to_play(db: State, user_id: Str, id: Str) -> (Game, Seat) {
  (game, seat) = seated(db, user_id, id)
  if game.players[seat].control is not :person {
    fail calls.invalid("A robot is playing for you. Take your seat back first.")
  }

  (game, seat)
}

pub fn check_not_started(game: Game) {
  if game.is_started { fail calls.invalid("That game has already started.") }
}

// The game that an invitation is to, and its id. Once it has started, that's only for its players.
pub fn invited_to(db: State, user_id: Str, code: Str) -> (Text, Game) {
  claim if succeeds {
    db.games.row(result.0) == result.1
      and result.1.code == codes.from_typed(code)
      and (not result.1.is_started or is_player(db, user_id, result.0))
  }

  (id, game) = db.games.find(it => it.code, codes.from_typed(code))
    else fail calls.not_found("No game has that code. Ask the host for a new invitation.")
  if game.seat_of(user_id) is none { check_not_started(game) }
  (id, game)
}

// The user's rematch of a game, and its id. That's the one that they have a seat in, or else the
// oldest that's waiting for them. There can be several, since someone who was removed from the
// first, or came too late for it, may host another. One that an older release saved comes first.
pub fn rematch_of(db: State, user_id: Str, id: Str, game: Game) -> (Text, Game)? {
  if older_rematches.find(db, user_id, game) is some(older) { return older }

  rematches = db.games.all_with_key(it => it.follows, id).to_list()
  rematches.first_where(((_, next)) => next.seat_of(user_id) is not none)
    else rematches.first_where(((_, next)) => not next.is_started and next.invited.has(user_id))
}

// ## Secrets
// These are the only ways to look inside an offer or a policy, as a claim in main.stet says. Those
// that take a Tx are for changes, and a query can't call them.

// What a player was offered, and what they insured. These are only for claims.
pub spec fn offers_of(db: State, id: Str, player_id: Str) -> [Square] {
  db.offers.row((id, player_id))?.read(private_rows.read_as(player_id))?.squares else []
}

pub spec fn policy_of(db: State, id: Str, player_id: Str) -> Square? {
  db.policies.row((id, player_id))?.read(private_rows.read_as(player_id))?.square
}

// Returns none if the row is someone else's.
pub fn own<T>(user: User, stored: Private<T>) -> read T? {
  from stored

  claim if result is not none { stored.owner == user.id }

  stored.read(private_rows.read_as(user.id))
}

pub fn own_offers(db: State, user: User, id: Str) -> List<Square> {
  stored = db.offers.get((id, user.id)) else return []
  own(user, stored)?.squares else []
}

pub fn own_policy(db: State, user: User, id: Str) -> Square? {
  own(user, try db.policies.get((id, user.id)))?.square
}

// A seat's offers, for whoever is insuring it. That's its player, or a robot.
pub fn offers_to_pick_from(db: State, tx: Tx, id: Str, seat: Seat) -> List<Square> {
  claim if not result.is_empty() {
    db.games.row(id) is some(game)
      and seat < game.players.size
      and game.players[seat].is_played_by(tx.user_id)
      and result == offers_of(db, id, game.players[seat].id)
  }

  player = player_at(db, id, seat) else return []
  if not player.is_played_by(tx.user_id) { return [] }
  stored = db.offers.get((id, player.id)) else return []
  stored.read(private_rows.read_as(player.id))?.squares else []
}

// A robot plays toward its own insurance. A stand-in isn't told the person's, since its moves
// would give that away. Only the robots' job is told, and no user's call is.
pub fn robots_policy(db: State, tx: Tx, id: Str, seat: Seat) -> Square? {
  claim result == if tx.user_id == robots_job { robots_policy_of(db, id, seat) } else { none }

  player = try player_at(db, id, seat)
  if player.control is not :robot or not player.is_played_by(tx.user_id) { return none }
  db.policies.get((id, player.id))?.read(private_rows.read_as(player.id))?.square
}

pub spec fn robots_policy_of(db: State, id: Str, seat: Int) -> Square? {
  player = try db.games.row(id)?.players.get(seat)
  if player.control is :robot { policy_of(db, id, player.id) } else { none }
}

fn player_at(db: State, id: Str, seat: Seat) -> Player? { db.games.get(id)?.players.get(seat) }

// What `revealed_policies` returns, in a form that secrecy.stet can compare between two stores.
pub spec fn revealed_of(db: State, id: Str) -> List<Square>? {
  game = try db.games.row(id)
  if game.stage() is not :crashed { return none }
  game.players.filter_map(player => policy_of(db, id, player.id))
}

// What each seat insured. It's none until the crash.
pub fn revealed_policies(db: State, id: Str) -> List<Square>? {
  claim identical(result, revealed_of(db, id))
  claim (result is not none) == (db.games.row(id)?.stage() == :crashed)
  claim if result is some(insured) and db.games.row(id) is some(game) {
    insured.size == game.players.size
      and every seat, player in game.players { insured[seat] == policy_of(db, id, player.id) }
  }

  game = try db.games.get(id)
  if game.stage() is not :crashed { return none }
  game.players.map(player => {
    stored = db.policies.get((id, player.id))
    stored?.read(private_rows.read_as(player.id))?.square else panic("everyone has insured")
  })
}

// The same for several games. The proofs in secrecy.stet need a match's to be fetched in one go.
pub fn revealed_in_each(db: State, ids: [Text]) -> List<List<Square>?> {
  claim identical(result, revealed_of_each(db, ids))

  ids.map(id => revealed_policies(db, id))
}

pub spec fn revealed_of_each(db: State, ids: [Text]) -> List<List<Square>?> {
  ids.map(id => revealed_of(db, id))
}
