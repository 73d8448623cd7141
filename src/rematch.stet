// Playing again with the same people.
import calls
import server/backend { Tx }
import ./access
import ./game { Game, Player }
import ./seats
import ./state { State }
import ./validity

// The first to ask hosts the new game, and the others join it. Returns its id.
export mutation play_again(edit db: State, edit tx: Tx, id: Text) -> Text {
  claim if succeeds {
    access.is_player(old db, tx.user_id, id)
      and (old db).games.row(id) is some(last)
      and last.stage() is :crashed
      and (not last.is_match or last.earlier.size == last.players.size - 1)
  }

  claim if succeeds and not (old db).games.has(result) {
    (old db).games.row(id) is some(last)
      and db.games.row(result) is some(next)
      and is_rematch(next, last, tx.user_id)
      and next.follows == id
  }

  // This only leads to the player's own rematch, and nobody who has one hosts another.
  claim if succeeds and (old db).games.has(result) { is_theirs(old db, result, id, tx.user_id) }
  claim if succeeds and not (old db).games.has(result) {
    every other_id: Text { not is_theirs(old db, other_id, id, tx.user_id) }
  }

  claim if succeeds { access.is_player(db, tx.user_id, result) }
  claim if succeeds and validity.is_valid(old db) { validity.is_valid(db) }

  (last, _) = access.seated(db, tx.user_id, id)
  if last.stage() is not :crashed { fail calls.invalid("This game isn't over yet.") }
  if not last.is_last() {
    fail calls.invalid("Only a match's last game has a rematch.")
  }

  if access.rematch_of(db, tx.user_id, id, last) is some((planned_id, planned)) {
    seats.sit_down(edit db, tx, planned_id, planned)
    return planned_id
  }

  var next = seats.new_game(db, edit tx, last.name, last.pace)
  next.is_match = last.is_match
  next.floor = copy last.floor
  next.follows = id
  next.invited =
    last.players.filter(player => player.control is not :robot).map(player => player.id)
  robots = last.players.filter(player => player.control is :robot)
  if robots.any(robot => robot.id == tx.user_id) { panic("a robot has no account") }
  next.players.append(robots.map(robot => Player { ..robot, is_insured: false }))
  prove if validity.has_one_seat_each(last.players) { validity.has_one_seat_each(robots) }
  prove if validity.has_one_seat_each(last.players) { validity.has_one_seat_each(next.players) }

  next_id = tx.new_id()
  db.games.insert(next_id, next)
  next_id
}

// Whether `next_id` is a rematch of `id` that the user has a seat in, or is still invited to. Only
// one from older_rematches.stet is found by its code.
spec fn is_theirs(db: State, next_id: Str, id: Str, user_id: Str) -> Bool {
  next = db.games.row(next_id) else return false
  is_older = db.games.row(id)?.rematch_code == next.code
  is_invited = not next.is_started and (is_older or next.invited.has(user_id))
  (next.follows == id or is_older) and (access.is_player(db, user_id, next_id) or is_invited)
}

// It has the same floor, time limit and robots, and is a match if the last was. The same people are
// invited, and only its host is seated yet.
spec fn is_rematch(next: Game, last: Game, host_id: Str) -> Bool {
  robots = last.players.filter(player => player.control is :robot)
  next.name == last.name
    and next.floor == last.floor
    and next.pace == last.pace
    and next.is_match == last.is_match
    and not next.is_started
    and next.players[0].id == host_id
    and next.players[1..] == robots.map(robot => Player { ..robot, is_insured: false })
    and every player in last.players { player.control is :robot or next.invited.has(player.id) }
    and every person in next.invited { last.seat_of(person) is not none }
}
