// The host sets out the floor. Each call says how one square should end up, and leaves the others
// alone, so one from a screen that's behind doesn't undo what was done since.
import calls { Seen }
import server/backend { Tx }
import ../share/floor { Floor, max_racks }
import ../share/floor_plans { Plan }
import ../share/grid { Direction, Square }
import ./access
import ./game { Game }
import ./state { State }

// A match has a game for each player.
export mutation set_match(edit db: State, edit tx: Tx, id: Text, is_match: Bool) {
  claim succeeds
    == ((old db).games.row(id) is some(was) and was.host().id == tx.user_id and not was.is_started)
  claim if succeeds {
    (old db).games.row(id) is some(was) and db.games.row(id) == Game { ..was, is_match }
  }

  var game = access.to_set_up(db, tx.user_id, id)
  game.is_match = is_match
  db.games.put(id, game)
}

// This also turns a rack that's there already.
export mutation place_rack(edit db: State, edit tx: Tx, id: Text, square: Square, lean: Direction) {
  var game = access.to_set_up(db, tx.user_id, id)
  game.floor = game.floor.with_rack(square, lean)
    else fail calls.invalid("The floor only holds {max_racks} racks. Remove one first.")
  db.games.put(id, game)
}

export mutation remove_rack(edit db: State, edit tx: Tx, id: Text, square: Square) {
  var game = access.to_set_up(db, tx.user_id, id)
  game.floor = game.floor.without_rack(square)
  db.games.put(id, game)
}

export mutation aim_forklift(edit db: State, edit tx: Tx, id: Text, square: Square) {
  var game = access.to_set_up(db, tx.user_id, id)
  game.floor = game.floor.with_target(square)
    else fail calls.invalid("There's no rack on {square.name()} for the forklift to bump.")
  db.games.put(id, game)
}

// This replaces the whole floor, so it has to be the one that the host was looking at.
export mutation use_plan(edit db: State, edit tx: Tx, id: Text, seen: Seen<Floor>, plan: Plan) {
  var game = access.to_set_up(db, tx.user_id, id)
  seen.check_unchanged(game.floor)
  game.floor = plan.floor()
  db.games.put(id, game)
}
