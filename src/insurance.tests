import tasks
import server/scenarios
import ../share/grid { at }
import ./account { joined }
import ./main { play }
import ./seats { gather }
import ./setup { floor_changes }

with scenarios

test "each player is offered their own racks, and never the forklift's" {
  play(() => {
    party = gather(["ann", "bo", "cy", "di"])
    party.start(:pinwheel)
    hands = [0, 1, 2, 3].map(seat => party.shown(seat).my_offers)
    offered = Set.of(hands.flat_map(hand => hand))
    expect hands.all(hand => hand.size == 3) and offered.size == 12 and not offered.has(at("C3"))
  })
}

test "the same floor is dealt differently each time" {
  play(() => {
    first = gather(["ann", "bo"])
    hands = [first.another(), first.another(), first.another()].map(party => {
      party.start(:aisles)
      party.shown(0).my_offers
    })

    expect Set.of(hands).size > 1
  })
}

test "only the host starts a game, and only when it's ready" {
  play(() => {
    party = gather(["ann", "bo", "cy", "di", "ed"])
    expect party.start(:stockroom) fails e and e.message.starts_with("5 players need at least 11")
    expect party.players[1].send(Server.insurance.start(party.id)) fails e and e.kind is :forbidden
    expect party.players[1].send(Server.insurance.insure(party.id, at("B2"))) fails e
      and e.message == "The game hasn't started yet."
  })
}

test "after the start, nobody joins, leaves, deals again or changes the floor" {
  play(() => {
    party = gather(["ann", "bo"])
    party.start()
    (ann, bo, shown) = (party.players[0], party.players[1], party.shown(0))
    too_late = "That game has already started."
    others = [
      Server.insurance.start(party.id),
      Server.seats.remove(party.id, shown.players[1].id),
      Server.seats.delete_game(party.id),
    ]

    for call in floor_changes(party.id, shown.floor) + others {
      expect ann.send(call) fails e and e.message == too_late
    }

    cy = joined("cy")
    expect bo.send(Server.seats.leave(party.id)) fails e and e.message == too_late
    expect cy.send(Server.seats.join(shown.code)) fails e and e.message == too_late
    expect cy.send(Server.seats.invitation(shown.code)) fails e and e.message == too_late
  })
}

test "a player insures one of their own offers, once, and play waits for everyone" {
  play(() => {
    party = gather(["ann", "bo"])
    party.start()
    (ann, offered) = (party.players[0], party.shown(0).my_offers)
    for square in [at("C3"), at("A1"), party.shown(1).my_offers[0]] {
      expect ann.send(Server.insurance.insure(party.id, square)) fails e
        and e.message == "{square.name()} isn't one of the racks that you were offered."
    }

    ann.send(Server.insurance.insure(party.id, offered[1]))
    expect party.insure(0) fails e and e.message.starts_with("You've already insured")
    expect party.shown(0).my_policy == offered[1] and party.shown(1).my_policy is none
    expect party.shown(1).stage is :insuring
    party.insure(1)
    expect party.shown(1).stage is :playing
  })
}

test "of a player's tabs that each insure a rack at once, one wins" {
  play(() => {
    party = gather(["ann", "bo"])
    party.start()
    offered = party.shown(0).my_offers
    simulate(only: [], () => {
      statuses = tasks.map_index(offered.size, i => {
        party.players[0].post_call(Server.insurance.insure(party.id, offered[i])).status()
      })

      expect statuses.count(status => status == 200) == 1
      expect party.shown(0).my_policy == offered[statuses.find(200) else never]
    })
  })
}
