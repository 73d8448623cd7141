// Playing again with the same people.
import calls
import server/backend { Tx }
import ./access
import ./game { Player }
import ./seats
import ./state { State }

// The first to ask hosts the new game, and the others join it. Returns its id.
export mutation play_again(edit db: State, edit tx: Tx, id: Text) -> Text {
  var (last, _) = access.seated(db, tx.user_id, id)
  if last.stage() is not :crashed { fail calls.invalid("This game isn't over yet.") }
  if access.rematch_of(db, tx.user_id, last) is some(planned) {
    return seats.sit_down(edit db, tx, planned.code)
  }

  var next = seats.new_game(db, edit tx, last.name, last.pace)
  next.floor = last.floor
  for player in last.players {
    if player.control is :robot { next.players.push(Player { ..player, is_insured: false }) }
  }

  next_id = tx.new_id()
  last.rematch_code = next.code
  db.games.put(id, last)
  db.games.insert(next_id, next)
  next_id
}
