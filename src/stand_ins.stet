// One absent player mustn't hold up the rest, so a robot can stand in until they're back.
import calls
import server/backend { Now, Tx, User }
import ../share/names { isolated }
import ../share/racks { Seat }
import ./access
import ./game { Game }
import ./state { State }

// The other people whose time has run out. The server says, since a page's clock may be wrong.
export query overdue(user: User, db: State, now: Now, id: Text) -> List<Seat> {
  (game, my_seat) = access.seated(db, user.id, id)
  seats = List.filled_by(game.players.size, seat => Seat(seat))
  seats.filter(seat => seat != my_seat and game.is_overdue(seat, now))
}

// A player may hand over their own seat at any time.
export mutation hand_over(edit db: State, edit tx: Tx, id: Text, seat: Seat) {
  // Nobody can hold up a game, or be kept in one.
  claim if (old db).games.row(id) is some(was)
      and is_under_way(was)
      and was.seat_of(tx.user_id) is some(own)
      and (seat == own or was.is_overdue(seat, tx.now)) {
    succeeds and db.games.row(id) is some(now) and now.players[seat].control is not :person
  }

  var (game, my_seat) = access.seated(db, tx.user_id, id)
  check_under_way(game)
  player = game.players.get(seat) else fail calls.invalid("Nobody has that seat.")
  if player.control is not :person { return }
  if seat != my_seat and not game.is_overdue(seat, tx.now) {
    fail calls.invalid("{isolated(player.name)} isn't out of time, so they keep their seat.")
  }

  game.players[seat].control = :stand_in
  db.games.put(id, game)
}

// The clock isn't reset, and a turn whose time is up stays the stand-in's. Otherwise a player could
// stall for ever by stepping away and coming back.
export mutation take_back(edit db: State, edit tx: Tx, id: Text) {
  claim if (old db).games.row(id) is some(was)
      and is_under_way(was)
      and was.seat_of(tx.user_id) is some(own)
      and was.players[own].control is :stand_in
      and not was.has_run_out(own, tx.now) {
    succeeds and db.games.row(id) is some(now) and now.players[own].control is :person
  }

  var (game, seat) = access.seated(db, tx.user_id, id)
  check_under_way(game)
  if game.players[seat].control is not :stand_in { return }
  if game.has_run_out(seat, tx.now) {
    fail calls.invalid(
      "Your time ran out, so the robot is playing this turn. Try again in a moment."
    )
  }

  game.players[seat].control = :person
  db.games.put(id, game)
}

// Between games, a match's latest game says who will play each seat in the next.
spec fn is_under_way(game: Game) -> Bool {
  game.stage() is :insuring | :playing or game.is_between_games()
}

fn check_under_way(game: Game) {
  if game.stage() is :setting_up { fail calls.invalid("The game hasn't started yet.") }
  if game.stage() is not :crashed { return }
  if game.is_last() {
    fail calls.invalid("The forklift has been, and the game is over.")
  }

  if game.next is not none {
    fail calls.invalid("The next game has started. Go to it first.")
  }
}
