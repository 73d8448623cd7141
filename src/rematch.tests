import tasks
import server/scenarios { becomes_true }
import ../share/pace { Pace }
import ./account { joined }
import ./main { play }
import ./robots
import ./seats { Party, gather }
import ./stand_ins

with scenarios

fn Party.again(self, seat: Int) -> Party {
  Party { id: @players[seat].send(Server.rematch.play_again(@id)), players: @players }
}

test "a rematch has the same floor, time limit and robots, and nothing else of the last game" {
  pace = each(Pace.brisk, Pace.relaxed)
  play(() => {
    party = gather(["ann", "bo"], pace)
    party.players[0].send(Server.robots.add(party.id))
    party.start()
    expect party.again(0) fails e and e.message == "This game isn't over yet."
    for seat in 0..2 {
      party.players[seat].send(Server.stand_ins.hand_over(party.id, seat))
    }

    expect becomes_true(2m, () => party.shown(0).stage is :crashed)
    expect joined("mal").send(Server.rematch.play_again(party.id)) fails e and e.kind is :not_found

    next = party.again(1).shown(1)
    expect next.players.map(player => (player.name, player.control, player.is_insured))
      == [("bo", :person, false), ("Stax", :robot, false)]
    expect next.floor == party.shown(0).floor and next.moves.is_empty() and next.my_policy is none
    expect next.pace == pace and next.code != party.shown(0).code
  })
}

test "players who ask at once end up in the same rematch" {
  play(() => {
    party = gather(["ann", "bo", "cy"])
    party.play_through()
    simulate(only: [], () => {
      rematches = tasks.map_index(3, seat => party.again(seat))
      expect Set.of(rematches.map(next => next.id)).size == 1
      expect rematches[0].shown(0).players.size == 3
    })
  })
}

test "someone who is removed from a rematch can't get back in through the old game" {
  play(() => {
    party = gather(["ann", "bo"])
    party.play_through()
    (next, _) = (party.again(0), party.again(1))
    party.players[0].send(Server.seats.remove(next.id, next.shown(0).players[1].id))
    expect party.shown(1).rematch_host is none and party.again(1).id != next.id
  })
}

test "removing someone from a rematch doesn't split up the others, or let them take it over" {
  play(() => {
    party = gather(["ann", "bo", "cy", "di"])
    party.play_through()
    (next, _, _) = (party.again(0), party.again(1), party.again(2))
    party.players[0].send(Server.seats.remove(next.id, next.shown(0).players[2].id))
    expect party.again(2).id != next.id

    // Ann and Bo have seats, and Di has yet to ask for hers.
    for seat in [0, 1, 3] {
      expect party.shown(seat).rematch_host == "ann" and party.again(seat).id == next.id
    }
  })
}

test "a rematch is no way past the limit of 30 unfinished games" {
  play(() => {
    party = gather(["ann", "bo"])
    party.play_through()
    for _ in 0..30 { _ = party.players[0].send(Server.seats.host("Again")) }
    expect party.again(0) fails e and e.message.contains("30 games")
    next = party.again(1)
    expect party.again(0) fails e and e.message.contains("30 games")
    expect next.shown(1).players.size == 1
  })
}
