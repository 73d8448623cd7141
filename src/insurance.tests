import tasks
import server/private_rows
import server/saved_state
import server/scenarios
import ../share/floor { floor_of }
import ../share/grid { at }
import ./account { joined }
import ./game { Control, Game, Player }
import ./games
import ./main { play }
import ./party { gather }
import ./seats
import ./setup { floor_changes }

with scenarios

test "each player is offered their own racks, and never the forklift's" {
  play(() => {
    party = gather(["ann", "bo", "cy", "di"])
    party.start(:pinwheel)
    hands = [0, 1, 2, 3].map(seat => party.shown(seat).my_offers)
    offered = Set.of(hands.flat_map(hand => hand))
    expect hands.all(hand => hand.size == 3) and offered.size == 12 and not offered.has(at("C3"))
  })
}

test "the same floor is dealt differently each time" {
  play(() => {
    first = gather(["ann", "bo"])
    hands = [first.another(), first.another(), first.another()].map(party => {
      party.start(:aisles)
      party.shown(0).my_offers
    })

    expect Set.of(hands).size > 1
  })
}

// A store in which Ann has just started "friday", and dealt its four racks. Every fake Tx makes the
// same ids, so keep one for many deals. Those ids are then all that differs between them.
pub fn just_dealt(edit tx: Tx, bos_control: Control = :person) -> State {
  var db = State {}
  db.games.insert("friday", Game {
    name: "Friday",
    code: "ABCD2345",
    players: [
      Player { id: "ann", name: "Ann" },
      Player { id: "bo", name: "Bo", control: bos_control },
    ],
    floor: floor_of(["A1", "B1", "C1", "D1", "E1"]),
  })

  saved_state.act_as(edit tx, "ann")
  start(edit db, edit tx, "friday")
  db
}

// The racks that a player was offered, in the order of their names, such as "B1 D1".
pub fn hand_of(db: State, player_id: Str) -> Text {
  stored = db.offers.get(("friday", player_id)) else never
  hand = stored.read(private_rows.read_as(player_id)) else never
  hand.squares.map(square => square.name()).sorted().join(" ")
}

pub fn insured_by(db: State, player_id: Str) -> Square? {
  db.policies.get(("friday", player_id))?.read(private_rows.read_as(player_id))?.square
}

// Expects there to be `kinds` different values, none with under half of its even share.
pub fn expect_even_spread(draws: [Text], kinds: Int) {
  expect Set.of(draws).size == kinds
  for kind in Set.of(draws) {
    expect draws.count(draw => draw == kind) * kinds * 2 >= draws.size
  }
}

// The test above would pass if the deal followed from the game's address, its code or the time.
test "someone who knows all that's saved, and the time, still can't foresee the deal" {
  var tx = saved_state.fake_tx("ann", Moment.epoch())
  expect_even_spread(List.filled_by(600, _ => hand_of(just_dealt(edit tx), "ann")), kinds: 6)
}

test "only the host starts a game, and only when it's ready" {
  play(() => {
    party = gather(["ann", "bo", "cy", "di", "ed"])
    expect party.start(:stockroom) fails e and e.message.starts_with("5 players need at least 11")
    expect party.players[1].send(Server.insurance.start(party.id)) fails e and e.kind is :forbidden
    expect party.players[1].send(Server.insurance.insure(party.id, at("B2"))) fails e
      and e.message == "The game hasn't started yet."
  })
}

test "after the start, nobody joins, leaves, deals again or changes the floor" {
  play(() => {
    party = gather(["ann", "bo"])
    party.start()
    (ann, bo, shown) = (party.players[0], party.players[1], party.shown(0))
    too_late = "That game has already started."
    others = [
      Server.insurance.start(party.id),
      Server.seats.remove(party.id, shown.players[1].id),
      Server.seats.delete_game(party.id),
    ]

    for call in floor_changes(party.id, shown.floor) + others {
      expect ann.send(call) fails e and e.message == too_late
    }

    cy = joined("cy")
    expect bo.send(Server.seats.leave(party.id)) fails e and e.message == too_late
    expect cy.send(Server.seats.join(shown.code)) fails e and e.message == too_late
    expect cy.send(Server.seats.invitation(shown.code)) fails e and e.message == too_late
  })
}

test "a player insures one of their own offers, once, and play waits for everyone" {
  play(() => {
    party = gather(["ann", "bo"])
    party.start()
    (ann, offered) = (party.players[0], party.shown(0).my_offers)
    for square in [at("C3"), at("A1"), party.shown(1).my_offers[0]] {
      expect ann.send(Server.insurance.insure(party.id, square)) fails e
        and e.message == "{square.name()} isn't one of the racks that you were offered."
    }

    ann.send(Server.insurance.insure(party.id, offered[1]))
    expect party.insure(0) fails e and e.message.starts_with("You've already insured")
    expect party.shown(0).my_policy == offered[1] and party.shown(1).my_policy is none
    expect party.shown(1).stage is :insuring
    party.insure(1)
    expect party.shown(1).stage is :playing
  })
}

test "of a player's tabs that each insure a rack at once, one wins" {
  play(() => {
    party = gather(["ann", "bo"])
    party.start()
    offered = party.shown(0).my_offers
    simulate(only: [], () => {
      statuses = tasks.map_index(offered.size, i => {
        party.players[0].post_call(Server.insurance.insure(party.id, offered[i])).status()
      })

      expect statuses.count(status => status == 200) == 1
      expect party.shown(0).my_policy == offered[statuses.find(200) else never]
    })
  })
}

test "someone who joins as the host starts is either dealt in or turned away" {
  play(() => {
    (party, cy) = (gather(["ann", "bo"]), joined("cy"))
    (ann, shown) = (party.players[0], party.shown(0))
    ann.send(Server.setup.use_plan(party.id, calls.Seen.of(shown.floor), :stockroom))
    simulate(only: [], () => {
      (starting, joining) = tasks.all(
        () => ann.post_call(Server.insurance.start(party.id)),
        () => cy.post_call(Server.seats.join(shown.code)),
      )

      expect starting.status() == 200
      if joining.status() == 200 {
        expect cy.send(Server.games.show(party.id)).my_offers.size == 2
        expect party.shown(0).players.size == 3 and party.shown(0).my_offers.size == 2
      } else {
        expect joining.contains("That game has already started.")
        expect party.shown(0).players.size == 2 and party.shown(0).my_offers.size == 4
      }
    })
  })
}

test "players who all insure at once each get the rack that they asked for" {
  play(() => {
    party = gather(["ann", "bo", "cy"])
    party.start()
    simulate(only: [], () => {
      _ = tasks.map_index(3, seat => party.insure(seat))
      screens = [0, 1, 2].map(seat => party.shown(seat))
      expect screens.all(shown => shown.stage is :playing and shown.my_policy == shown.my_offers[0])
    })
  })
}
