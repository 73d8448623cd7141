import tasks
import server/scenarios { TestClient, anonymous }
import ./account { joined }
import ./game_lists
import ./games
import ./main { play }
import ./party { Party, gather }
import ./setup

with scenarios

fn Party.names(self) -> List<Text> { @shown(0).players.map(player => player.name) }

test "friends sit in the order that they join, and joining twice takes one seat" {
  play(() => {
    party = gather(["ann", "bo", "cy"])
    typed = party.shown(0).code.lower_ascii()
    expect party.players[1].send(Server.seats.join(typed)) == party.id
    expect party.names() == ["ann", "bo", "cy"] and party.shown(2).my_seat == 2
  })
}

test "a stranger can't see a game, and an invitation shows only who is in it" {
  play(() => {
    (party, mal) = (gather(["ann", "bo"]), joined("mal"))
    expect mal.send(Server.games.show(party.id)) fails e and e.kind is :not_found
    expect mal.send(Server.game_lists.unfinished()).is_empty()
    expect mal.send(Server.seats.join("AAAAAAAA")) fails e and e.message.starts_with("No game has")

    asking = Server.seats.invitation(party.shown(0).code)
    expect anonymous().send(asking) fails e and e.kind is :signed_out
    expect mal.send(asking) == Invitation {
      name: "Friday",
      pace: :brisk,
      is_match: false,
      players: ["ann", "bo"],
      is_full: false,
      game_id: none,
    }
  })
}

test "four people race for the last two seats, and two get them" {
  play(() => {
    party = gather(["ann", "bo", "cy", "di"])
    joining = Server.seats.join(party.shown(0).code)
    late = ["ed", "flo", "gus", "hal"].map(name => joined(name))
    simulate(only: [], () => {
      replies = tasks.map_index(late.size, i => late[i].post_call(joining))
      expect replies.count(reply => reply.status() == 200) == 2
      expect replies.count(reply => reply.contains("Every seat in that game is taken.")) == 2
      expect party.names().size == 6
    })
  })
}

test "a friend can leave and come back, but the host can't leave" {
  play(() => {
    party = gather(["ann", "bo", "cy"])
    party.players[1].send(Server.seats.leave(party.id))
    expect party.names() == ["ann", "cy"]
    _ = party.players[1].send(Server.seats.join(party.shown(0).code))
    expect party.names() == ["ann", "cy", "bo"]
    expect party.players[0].send(Server.seats.leave(party.id)) fails e and e.kind is :invalid
  })
}

test "someone who is removed can't come back with their old invitation" {
  play(() => {
    party = gather(["ann", "bo"])
    before = party.shown(1)
    party.players[0].send(Server.seats.remove(party.id, before.players[1].id))
    expect party.shown(1) fails e and e.kind is :not_found
    expect party.players[1].send(Server.seats.join(before.code)) fails e and e.kind is :not_found
  })
}

test "a new code shuts out someone who has left, and changes nothing else" {
  play(() => {
    party = gather(["ann", "bo", "cy"])
    (ann, cy) = (party.players[0], party.players[2])
    ann.send(Server.setup.use_plan(party.id, calls.Seen.of(party.shown(0).floor), :stockroom))
    cy.send(Server.seats.leave(party.id))
    before = party.shown(1)
    ann.send(Server.seats.change_code(party.id))
    expect cy.send(Server.seats.invitation(before.code)) fails e and e.kind is :not_found
    expect cy.send(Server.seats.join(before.code)) fails e and e.message.starts_with("No game has")

    after = party.shown(1)
    expect after == games.ShownGame { ..before, code: after.code }
    expect joined("di").send(Server.seats.join(after.code)) == party.id
    expect party.names() == ["ann", "bo", "di"]
  })
}

test "only the host changes the code, and only before the start" {
  play(() => {
    party = gather(["ann", "bo"])
    (changing, code) = (Server.seats.change_code(party.id), party.shown(0).code)
    expect party.players[1].send(changing) fails e and e.kind is :forbidden
    expect joined("mal").send(changing) fails e and e.kind is :not_found
    party.start()
    expect party.players[0].send(changing) fails e and e.message == "That game has already started."
    expect party.shown(0).code == code
  })
}

test "someone who joins as the code changes is either seated or refused, and nobody is lost" {
  play(() => {
    (party, cy) = (gather(["ann", "bo"]), joined("cy"))
    code = party.shown(0).code
    simulate(only: [], () => {
      replies = tasks.map_index(2, i => {
        if i == 0 {
          cy.post_call(Server.seats.join(code))
        } else {
          party.players[0].post_call(Server.seats.change_code(party.id))
        }
      })

      expect replies[1].status() == 200 and party.shown(0).code != code
      expect (replies[0].status(), party.names().join(" ")) is (200, "ann bo cy") | (404, "ann bo")
    })
  })
}

test "only the host removes a player or deletes the game" {
  play(() => {
    party = gather(["ann", "bo", "cy"])
    (bo, cys_id) = (party.players[1], party.shown(1).players[2].id)
    expect bo.send(Server.seats.remove(party.id, cys_id)) fails e and e.kind is :forbidden
    expect bo.send(Server.seats.delete_game(party.id)) fails e and e.kind is :forbidden
    party.players[0].send(Server.seats.delete_game(party.id))
    expect bo.send(Server.game_lists.unfinished()).is_empty()
  })
}

test "nobody is in more than 30 unfinished games" {
  play(() => {
    (ann, code) = (joined("ann"), gather(["bo"]).shown(0).code)
    for _ in 0..30 { _ = ann.send(Server.seats.host("Again")) }
    expect ann.send(Server.seats.host("Again")) fails e and e.message.contains("30 games")
    expect ann.send(Server.seats.join(code)) fails e and e.message.contains("30 games")
  })
}
