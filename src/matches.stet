// A match, which goes from one game to the next until everyone has moved last.
import calls
import server/backend { Tx }
import ./access
import ./codes
import ./game { Game, Player }
import ./insurance
import ./state { State }

// Returns the id of the game to go to. Only the first to ask starts one, and from then on this
// leads to the match's latest.
export mutation next_game(edit db: State, edit tx: Tx, id: Text) -> Text {
  (last, _) = access.seated(db, tx.user_id, id)
  if last.next is not none { return access.latest_in_match(db.games, id).0 }
  if last.stage() is not :crashed { fail calls.invalid("This game isn't over yet.") }
  if last.is_last() { fail calls.invalid("That was the last game.") }

  next = Game {
    name: last.name,
    code: codes.from_secret(tx.new_id()),
    pace: last.pace,
    is_match: true,
    players: last.players.map(player => reseated(player, tx.user_id)),
    floor: last.floor,
    is_started: true,
    waiting_since: tx.now,
    earlier: last.earlier + [id],
    next: none,
  }

  next_id = tx.new_id()
  insurance.deal(edit db, edit tx, next_id, next)
  db.games.insert(next_id, next)
  db.games.put(id, Game { ..last, next: next_id })
  next_id
}

// A stand-in stays on, unless it's for the player who is starting the game.
fn reseated(player: Player, starter_id: Str) -> Player {
  is_back = player.control is :stand_in and player.id == starter_id
  Player { ..player, control: if is_back { :person } else { player.control }, is_insured: false }
}
