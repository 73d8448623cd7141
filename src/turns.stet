// Taking a turn.
import calls
import server/backend { Tx }
import ../share/moves
import ../share/moves { Move }
import ../share/names { isolated }
import ../share/racks { Seat }
import ./access
import ./game { Game }
import ./state { State }
import ./validity

// `turn` is how many moves the player had seen. Without it, a move from a screen that's a round
// behind would be made on racks that they haven't looked at.
export mutation take_turn(edit db: State, edit tx: Tx, id: Text, turn: Int, move: Move) {
  // The store's rules would all hold if every move were refused, or if another were saved in its
  // place. A move is taken just when it's fair, and is saved as it was sent.
  claim if (old db).games.row(id) is some(was) and validity.has_one_seat_each(was.players) {
    succeeds == is_fair(was, tx.user_id, turn, move)
  }

  claim if succeeds {
    (old db).games.row(id) is some(was)
      and db.games.row(id) is some(now)
      and now.moves == was.moves + [move]
  }

  var (game, seat) = access.to_play(db, tx.user_id, id)
  check_turn(game, seat, turn)
  check_move(game, move)
  game.add_move(move, tx.now)
  db.games.put(id, game)
}

spec fn is_fair(game: Game, user_id: Str, turn: Int, move: Move) -> Bool {
  mover = game.players[(game.earlier.size + game.moves.size) % game.players.size]
  game.stage() is :playing
    and turn == game.moves.size
    and mover.id == user_id
    and mover.control is :person
    and moves.is_legal(game.racks(), move)
}

fn check_turn(game: Game, seat: Seat, turn: Int) {
  claim succeeds
    == (game.stage() is :playing
      and turn == game.moves.size
      and seat == (game.earlier.size + turn) % game.players.size)

  match game.stage() {
    :setting_up => fail calls.invalid("The game hasn't started yet.")
    :insuring => fail calls.invalid("Nobody can move until everyone has insured a rack.")
    :crashed => fail calls.invalid("The forklift has been, and the game is over.")
    :playing => {}
  }

  if game.seat_to_move() != seat {
    fail calls.invalid("It's {isolated(game.players[game.seat_to_move()].name)}'s turn.")
  }

  if turn != game.moves.size {
    fail calls.invalid("The game had moved on from what you saw. Have another look.")
  }
}

fn check_move(game: Game, move: Move) {
  name = move.square().name()
  if not game.floor.has_rack(move.square()) { fail calls.invalid("There's no rack on {name}.") }
  if not moves.is_legal(game.racks(), move) { fail calls.invalid("{name} already leans that way.") }
}
