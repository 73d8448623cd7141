// Rematches that an older release saved. Nothing makes one now, so most readers can skip this file.
//
// Such a rematch has no `follows` or `invited`. The last game has its code instead, as
// `rematch_code`, and that invites all of the last game's players. Removing one of them changes the
// code and leaves the last game alone, so it ends every invitation.
import ./game { Game }
import ./state { State }

// The rematch of `last` and its id, if the user has a seat in it or it hasn't started.
pub fn find(db: State, user_id: Str, last: Game) -> (Text, Game)? {
  (id, next) = try db.games.find(it => it.code, try last.rematch_code)
  if next.seat_of(user_id) is not none or not next.is_started { (id, next) } else { none }
}

// When a host asks for a new code, this keeps the invitations, if that game is such a rematch.
pub fn follow_new_code(edit db: State, host_id: Str, old_code: Str, new_code: Str) {
  (last_id, last) = db.games.find(it => it.rematch_code, old_code) else return

  // Only its players may change the last game. A rematch's host is always one, but the proof can't
  // know that, and a stranger's game could draw a code that a deleted rematch left behind.
  if last.seat_of(host_id) is none { return }
  db.games.put(last_id, Game { ..last, rematch_code: new_code })
}
