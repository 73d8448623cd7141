// Who is in a game: hosting one, joining by invitation, and leaving before it starts.
import calls
import server/backend { Tx, User }
import ../share/pace { Pace }
import ../share/racks { host_seat }
import ./access
import ./account
import ./codes
import ./game { Game, GameName, Player }
import ./older_rematches
import ./state { State }

// This keeps the list of one's games short enough to read, and to send.
const max_open_games = 30

// Returns the new game's id.
export mutation host(edit db: State, edit tx: Tx, name: GameName, pace: Pace = :brisk) -> Text {
  id = tx.new_id()
  db.games.insert(id, new_game(db, edit tx, name, pace))
  id
}

// A game with a bare floor, in which the user is alone.
pub fn new_game(db: State, edit tx: Tx, name: GameName, pace: Pace) -> Game {
  Game { name, code: codes.from_secret(tx.new_id()), pace, players: [new_player(db, tx.user_id)] }
}

fn new_player(db: State, user_id: Str) -> Player {
  if db.games.count_by(it => it.open, user_id) >= max_open_games {
    fail calls.invalid("You're in {max_open_games} games already. Finish or leave one first.")
  }

  Player { id: user_id, name: account.name_of(db, user_id) }
}

// `game_id` is only given to someone who has a seat.
pub data Invitation {
  name: Text,
  pace: Pace,
  is_match: Bool,
  players: List<Text>,
  is_full: Bool,
  game_id: Text?,
}

export query invitation(user: User, db: State, code: Text) -> Invitation {
  (id, game) = access.invited_to(db, user.id, code)
  Invitation {
    name: game.name,
    pace: game.pace,
    is_match: game.is_match,
    players: game.players.map(player => player.name),
    is_full: game.is_full(),
    game_id: if game.seat_of(user.id) is not none { id } else { none },
  }
}

// Returns the game's id. Someone who has a seat already just keeps it.
export mutation join(edit db: State, edit tx: Tx, code: Text) -> Text {
  // Nobody gets a seat without that game's code.
  claim if succeeds {
    (old db).games.row(result)?.code == codes.from_typed(code)
      and access.is_player(db, tx.user_id, result)
  }

  (id, game) = access.invited_to(db, tx.user_id, code)
  sit_down(edit db, tx, id, game)
  id
}

pub fn sit_down(edit db: State, tx: Tx, id: Str, take game: Game) {
  if game.seat_of(tx.user_id) is not none { return }
  if game.is_full() { fail calls.invalid("Every seat in that game is taken.") }
  game.players.push(new_player(db, tx.user_id))
  db.games.put(id, game)
}

export mutation leave(edit db: State, edit tx: Tx, id: Text) {
  var (game, seat) = access.seated(db, tx.user_id, id)
  access.check_not_started(game)
  if seat == host_seat {
    fail calls.invalid("The host can't leave, but can delete the game.")
  }

  _ = game.players.remove(seat)
  db.games.put(id, game)
}

// A person loses their invitations too, or they could walk straight back in.
export mutation remove(edit db: State, edit tx: Tx, id: Text, player_id: Text) {
  var game = access.to_set_up(db, tx.user_id, id)
  seat = game.seat_of(player_id) else fail calls.invalid("They've already left.")
  if seat == host_seat {
    fail calls.invalid("The host can't leave, but can delete the game.")
  }

  if game.players.remove(seat).control is not :robot { game.code = codes.from_secret(tx.new_id()) }
  game.invited.retain(other => other != player_id)
  db.games.put(id, game)
}

// Ends the invitations that have been sent. Those to a rematch need no code, so they last.
export mutation change_code(edit db: State, edit tx: Tx, id: Text) {
  claim succeeds
    == ((old db).games.row(id) is some(was) and was.host().id == tx.user_id and not was.is_started)

  // The game gets a different code, and is otherwise as it was.
  claim if succeeds {
    (old db).games.row(id) is some(was)
      and db.games.row(id) is some(now)
      and now == Game { ..was, code: now.code }
      and now.code != was.code
  }

  var game = access.to_set_up(db, tx.user_id, id)
  old_code = replace(edit game.code, codes.from_secret(tx.new_id()))
  if game.code == old_code { panic("one draw in a trillion repeats the code") }
  older_rematches.follow_new_code(edit db, tx.user_id, old_code, game.code)
  db.games.put(id, game)
}

export mutation delete_game(edit db: State, edit tx: Tx, id: Text) {
  _ = access.to_set_up(db, tx.user_id, id)
  db.games.remove(id)
}
