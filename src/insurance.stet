// Starting a game, which deals each player their offers, and insuring one of those.
import calls
import sha256
import server/backend { Tx }
import server/private_rows { Private }
import server/saved_state { ChangeTime }
import ../share/grid { Square }
import ../share/offers
import ../share/racks { Seat }
import ./access
import ./game { Game }
import ./rules
import ./state { Offers, Policy, State }
import ./validity

export mutation start(edit db: State, edit tx: Tx, id: Text) {
  // The host can start any game that's ready.
  claim succeeds
    == ((old db).games.row(id) is some(was)
      and was.host().id == tx.user_id
      and not was.is_started
      and offers.reason_not_to_start(was.floor, was.players.size) is none)

  // Nothing of the deal gets into a table that others are shown.
  claim identical(db.names, (old db).names)
  claim if succeeds {
    db.games.differs_only_at((old db).games, id)
      and (old db).games.row(id) is some(was)
      and db.games.row(id) == Game { ..was, is_started: true, waiting_since: tx.now }
  }

  claim if succeeds
      and db.games.row(id) is some(game)
      and validity.has_one_seat_each(game.players) {
    validity.is_well_dealt(db, id, game)
  }

  var game = access.to_set_up(db, tx.user_id, id)
  if offers.reason_not_to_start(game.floor, game.players.size) is some(reason) {
    fail calls.invalid(reason)
  }

  deal(edit db, edit tx, id, game)
  game.is_started = true
  game.waiting_since = tx.now
  db.games.put(id, game)
}

// Saves each player's offers for a game that's starting.
pub fn deal(edit db: State, edit tx: Tx, id: Str, game: Game) {
  require offers.reason_not_to_start(game.floor, game.players.size) is none

  claim identical(db.games, (old db).games) and identical(db.names, (old db).names)
  claim identical(db.policies, (old db).policies)
  claim if validity.has_one_seat_each(game.players) { validity.is_well_dealt(db, id, game) }
  claim every key: (Text, Text) {
    key.0 == id or identical(db.offers.row(key), (old db).offers.row(key))
  }

  // The shuffle goes by a new id, and not by anything that a player could know.
  claim before shuffled(_, secret) { last Tx.new_id returned fresh and secret == fresh }

  deck = shuffled(offers.insurable(game.floor), secret: tx.new_id())
  hands = offers.deal(deck, game.players.size)

  // The hands are well dealt, and the loop only has to save each under its player.
  prove every hand in hands { hand.size >= 2 }
  prove every hand in hands {
    every square in hand { game.floor.has_rack(square) and square != game.floor.target }
  }

  prove every seat in 0..hands.size {
    every earlier in 0..seat {
      every square in hands[seat] { not hands[earlier].has(square) }
    }
  }

  for seat, hand in hands {
    invariant identical(db.games, (old db).games) and identical(db.names, (old db).names)
    invariant if validity.has_one_seat_each(game.players) {
      every dealt in 0..seat {
        access.offers_of(db, id, game.players[dealt].id) == hands[dealt]
      }
    }

    player_id = game.players[seat].id
    db.offers.put((id, player_id), Private(player_id, Offers { squares: hand }))
  }
}

// Nobody can work out the order without `secret`, which is never shown or saved.
fn shuffled(squares: [Square], secret: Str) -> List<Square> {
  claim is_permutation(result, squares)
  claim if offers.has_no_repeats(squares) { offers.has_no_repeats(result) }

  squares.sorted_by(square => sha256.sha256("{secret} {square.name()}"))
}

export mutation insure(edit db: State, edit tx: Tx, id: Text, square: Square) {
  // Whoever has yet to insure can have any of their own offers, and gets the one that they chose.
  claim if (old db).games.row(id) is some(was) and validity.has_one_seat_each(was.players) {
    succeeds
      == (is_to_insure(was, tx.user_id) and access.offers_of(old db, id, tx.user_id).has(square))
  }

  claim if succeeds { access.policy_of(db, id, tx.user_id) == square }
  claim if succeeds {
    db.games.row(id) is some(now)
      and any player in now.players { player.id == tx.user_id and player.is_insured }
  }

  (game, seat) = access.to_play(db, tx.user_id, id)
  if not game.is_started { fail calls.invalid("The game hasn't started yet.") }
  if game.players[seat].is_insured {
    fail calls.invalid("You've already insured a rack, and that can't be changed.")
  }

  if not access.offers_to_pick_from(db, tx, id, seat).has(square) {
    fail calls.invalid("{square.name()} isn't one of the racks that you were offered.")
  }

  lock_in(edit db, tx.now, id, seat, square)
}

spec fn is_to_insure(game: Game, user_id: Str) -> Bool {
  game.is_started and any player in game.players {
    player.id == user_id and player.control is :person and not player.is_insured
  }
}

pub fn lock_in(edit db: State, now: ChangeTime, id: Str, seat: Seat, square: Square) {
  spec was = (old db).games.row(id)
  claim if validity.is_valid(old db)
      and was is some(game)
      and game.is_started
      and access.offers_of(old db, id, game.players[seat].id).has(square) {
    validity.is_valid(db)
  }

  // The store's rule needs this spelled out.
  claim if was is some(game) and game.stage() is :insuring {
    rules.nobody_stalls(was, db.games.row(id), now)
  }

  var game = db.games.get(id) else panic("the caller has just read it")
  player_id = copy game.players[seat].id
  db.policies.insert((id, player_id), Private(player_id, Policy { square }))
  game.players[seat].is_insured = true
  if game.stage() is :playing { game.waiting_since = now }
  db.games.put(id, game)

  // That policy is the only secret that has changed.
  prove access.policy_of(db, id, player_id) == square
  prove every any_id: Text {
    every anyone: Text {
      identical(access.offers_of(db, any_id, anyone), access.offers_of(old db, any_id, anyone))
        and ((any_id == id and anyone == player_id)
          or access.policy_of(db, any_id, anyone) == access.policy_of(old db, any_id, anyone))
    }
  }
}
