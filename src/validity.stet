// What's true of all the saved rows at once. `State.rules` proves that every change keeps it true,
// and `State.invariants` tests the rows that an earlier build saved.
import server/private_rows
import ../share/grid { Square }
import ./access { offers_of, policy_of }
import ./game { Game, Player }
import ./match_history
import ./state { State }

pub spec fn is_valid(db: State) -> Bool {
  match_history.are_linked(db.games) and every id: Text {
    if db.games.row(id) is some(game) {
      has_one_seat_each(game.players) and has_rack_to_bump(game) and is_well_insured(db, id, game)
    }
  }
}

pub proof fn new_state_is_valid() { claim is_valid(State {}) }

pub fn has_one_seat_each(players: [Player]) -> Bool {
  claim result == every seat, player in players {
    every earlier in 0..seat { players[earlier].id != player.id }
  }

  for seat, player in players {
    if players[..seat].any(earlier => earlier.id == player.id) { return false }
  }

  true
}

// A Floor's own type says that its target is one of its racks.
pub fn has_rack_to_bump(game: Game) -> Bool { not game.is_started or game.floor.target is not none }

// Whoever has insured has one of their own offers, and no rack was offered to two players.
spec fn is_well_insured(db: State, id: Str, game: Game) -> Bool {
  (not game.is_started or is_well_dealt(db, id, game)) and every player in game.players {
    if player.is_insured {
      game.is_started
        and policy_of(db, id, player.id) is some(square)
        and offers_of(db, id, player.id).has(square)
    }
  }
}

pub spec fn is_well_dealt(db: State, id: Str, game: Game) -> Bool {
  every seat, player in game.players {
    offers_of(db, id, player.id).size >= 2 and every square in offers_of(db, id, player.id) {
      game.floor.has_rack(square)
        and square != game.floor.target
        and every earlier in 0..seat { not offers_of(db, id, game.players[earlier].id).has(square) }
    }
  }
}

// This tests what `is_well_insured` says. It looks inside the secrets, so main.stet only lets
// `State.invariants` call it.
pub fn has_sound_insurance(db: State, id: Str, game: Game) -> Bool {
  claim result == is_well_insured(db, id, game)

  if not game.is_started { return game.players.all(player => not player.is_insured) }
  for seat, player in game.players {
    hand = saved_offers(db, id, player.id)
    if hand.size < 2 { return false }
    if hand.any(square => not game.floor.has_rack(square) or square == game.floor.target) {
      return false
    }

    for earlier in game.players[..seat] {
      if saved_offers(db, id, earlier.id).any(square => hand.has(square)) { return false }
    }

    policy = db.policies.get((id, player.id))?.read(private_rows.read_as(player.id))?.square
    if player.is_insured and (policy is not some(square) or not hand.has(square)) { return false }
  }

  true
}

fn saved_offers(db: State, id: Str, player_id: Str) -> List<Square> {
  claim result == offers_of(db, id, player_id)

  db.offers.get((id, player_id))?.read(private_rows.read_as(player_id))?.squares else []
}

// No two players insure the same rack.
pub proof fn policies_differ(db: State, id: Text, game: Game, seat: Int, other: Int) {
  require is_valid(db), db.games.row(id) == game
  require 0 <= seat < other < game.players.size
  require game.players[seat].is_insured and game.players[other].is_insured
  claim policy_of(db, id, game.players[seat].id) != policy_of(db, id, game.players[other].id)
}
