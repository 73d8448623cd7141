// A match, which goes from one game to the next until everyone has moved last.
import calls
import server/backend { Tx }
import ./access
import ./codes
import ./game { Game, Player }
import ./insurance
import ./match_history
import ./state { State }
import ./validity

// Returns the id of the game to go to. Only the first to ask starts one, and from then on this
// leads to the match's latest.
export mutation next_game(edit db: State, edit tx: Tx, id: Text) -> Text {
  spec was = (old db).games.row(id)

  // Any of its players can go on from any crash of a match but the last, and nobody else can.
  claim if validity.is_valid(old db) {
    succeeds
      == (access.is_player(old db, tx.user_id, id)
        and was is some(game)
        and game.is_match
        and game.stage() is :crashed
        and game.earlier.size < game.players.size - 1)
  }

  // If there's a later game already, this starts nothing.
  claim if succeeds and was?.next is not none { identical(db, old db) }
  claim if succeeds and was?.next is none {
    not (old db).games.has(result)
      and db.games.row(id)?.next == result
      and db.games.row(result) is some(next)
      and next.earlier.last() == id
      and next.stage() is :insuring
  }

  claim if succeeds and validity.is_valid(old db) { validity.is_valid(db) }

  (last, _) = access.seated(db, tx.user_id, id)
  if last.next is not none { return match_history.latest(db.games, id).0 }
  if last.stage() is not :crashed { fail calls.invalid("This game isn't over yet.") }
  if last.is_last() { fail calls.invalid("That was the last game.") }

  next = Game {
    name: last.name,
    code: codes.from_secret(tx.new_id()),
    pace: last.pace,
    is_match: true,
    players: last.players.map(player => reseated(player, tx.user_id)),
    floor: last.floor,
    is_started: true,
    waiting_since: tx.now,
    earlier: last.earlier + [id],
    next: none,
  }

  next_id = tx.new_id()
  insurance.deal(edit db, edit tx, next_id, next)
  db.games.insert(next_id, next)
  db.games.put(id, Game { ..last, next: next_id })
  next_id
}

// A stand-in stays on, unless it's for the player who is starting the game.
fn reseated(player: Player, starter_id: Str) -> Player {
  is_back = player.control is :stand_in and player.id == starter_id
  Player { ..player, control: if is_back { :person } else { player.control }, is_insured: false }
}
