// The ways in which a saved game may change. `State.rules` applies these to every change. Each
// takes the game as it was and as it would be, and either is none if there's no such game.
import ./game { Game }

pub fn host_sets_up(was: Game?, now: Game?, user_id: Str) -> Bool {
  before = was else return now?.host().id == user_id
  after = now else return before.host().id == user_id
  is_set_up_alike = after.floor == before.floor and after.is_started == before.is_started
  after.host().id == before.host().id and (is_set_up_alike or before.host().id == user_id)
}

pub fn start_is_final(was: Game?, now: Game?) -> Bool {
  if was is not some(before) or not before.is_started { return true }
  after = now else return false
  after.is_started and after.floor == before.floor and has_same_players(before, after)
}

fn has_same_players(before: Game, after: Game) -> Bool {
  after.players.map(player => player.id) == before.players.map(player => player.id)
}
