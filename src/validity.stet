// What's true of all the saved rows at once. `State.rules` proves that every change keeps it true,
// and `State.invariants` tests the rows that an earlier build saved.
import ./game { Game, Player }
import ./state { State }

pub spec fn is_valid(db: State) -> Bool {
  every id: Text {
    if db.games.row(id) is some(game) {
      has_one_seat_each(game.players) and has_rack_to_bump(game)
    }
  }
}

pub proof fn new_state_is_valid() { claim is_valid(State {}) }

pub fn has_one_seat_each(players: [Player]) -> Bool {
  claim result == every seat, player in players {
    every earlier in 0..seat { players[earlier].id != player.id }
  }

  for seat, player in players {
    if players[..seat].any(earlier => earlier.id == player.id) { return false }
  }

  true
}

// A Floor's own type says that its target is one of its racks.
pub fn has_rack_to_bump(game: Game) -> Bool { not game.is_started or game.floor.target is not none }
