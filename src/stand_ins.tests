import tasks
import server/scenarios { becomes_true, wait }
import ../share/grid { at }
import ../share/moves { Move }
import ./account { joined }
import ./main { play }
import ./party { Party, gather, start_match, under_way }
import ./turns

with scenarios

fn Party.stand_in(self, asker: Int, seat: Seat) {
  @players[asker].send(Server.stand_ins.hand_over(@id, seat))
}

fn Party.overdue(self, asker: Int) -> List<Seat> {
  @players[asker].send(Server.stand_ins.overdue(@id))
}

test "only the player who is holding up the game can be replaced, and only after the limit" {
  play(() => {
    party = under_way(["ann", "bo", "cy"])
    wait(110s)
    expect party.stand_in(1, 0) fails e and e.message.starts_with("ann isn't out of time")
    wait(10s)
    expect party.overdue(1) == [0] and party.overdue(0).is_empty()
    expect party.stand_in(1, 2) fails e and e.message.starts_with("cy isn't out of time")
    expect party.stand_in(1, 5) fails e and e.message == "Nobody has that seat."

    mal = joined("mal")
    expect mal.send(Server.stand_ins.hand_over(party.id, 0)) fails e and e.kind is :not_found
    expect mal.send(Server.stand_ins.overdue(party.id)) fails e and e.kind is :not_found

    // Ann moves just in time, so Bo's screen is out of date, and his own clock starts.
    party.play(:stack(at("C3")))
    expect party.stand_in(1, 0) fails e and e.message.starts_with("ann isn't out of time")
    expect party.overdue(2).is_empty()
  })
}

test "a relaxed game waits for a day" {
  play(() => {
    party = gather(["ann", "bo"], :relaxed)
    party.start()
    wait(23h)
    expect party.overdue(0).is_empty()
    wait(1h)
    expect party.overdue(0) == [1]
  })
}

test "a stand-in insures for someone who never did, and the first turn gets its full time" {
  play(() => {
    party = gather(["ann", "bo"])
    expect party.stand_in(1, 1) fails e and e.message == "The game hasn't started yet."
    party.start()
    party.insure(0)
    wait(2m)
    party.stand_in(0, 1)
    expect becomes_true(5s, () => party.shown(0).stage is :playing)
    expect party.shown(1).my_policy is some(square) and party.shown(1).my_offers.has(square)
    expect party.overdue(1).is_empty()
  })
}

test "a player has to take their seat back to move, and gains no time by it" {
  play(() => {
    party = under_way(["ann", "bo"])
    party.stand_in(0, 0)
    expect party.play(:stack(at("C3"))) fails e and e.message.contains("Take your seat back first")
    wait(1s)
    party.players[0].send(Server.stand_ins.take_back(party.id))
    wait(110s)
    expect party.shown(0).moves.is_empty() and party.overdue(1).is_empty()

    party.players[0].send(Server.stand_ins.take_back(party.id))
    wait(9s)
    expect party.overdue(1) == [0]
  })
}

test "a player who is out of time can't hold up the game by snatching their seat back" {
  play(() => {
    party = under_way(["ann", "bo"])
    (ann, taking_back) = (party.players[0], Server.stand_ins.take_back(party.id))
    wait(2m)
    party.stand_in(1, 0)
    expect ann.send(taking_back) fails e and e.message.starts_with("Your time ran out")
    wait(2s)
    expect party.shown(1).moves.size == 1
    ann.send(taking_back)
    expect party.shown(1).players[0].control is :person
  })
}

test "a game that everyone has left plays itself out" {
  play(() => {
    party = under_way(["ann", "bo"])
    for seat in 0..2 { party.stand_in(seat, seat) }
    expect becomes_true(2m, () => party.shown(0).stage is :crashed)
    expect party.players[0].send(Server.stand_ins.take_back(party.id)) fails e
      and e.message.contains("the game is over")
  })
}

test "a late move that crosses with a request for a stand-in makes one move, and not two" {
  play(() => {
    party = under_way(["ann", "bo"])
    (ann, bo, late_move) = (party.players[0], party.players[1], Move.turn(at("E5"), :south))
    wait(2m)
    simulate(only: [], () => {
      (moving, replacing) = tasks.all(
        () => ann.post_call(Server.turns.take_turn(party.id, 0, late_move)),
        () => bo.post_call(Server.stand_ins.hand_over(party.id, 0)),
      )

      wait(10s)
      shown = party.shown(1)
      expect shown.moves.size == 1
      if moving.status() == 200 {
        expect replacing.contains("ann isn't out of time")
        expect shown.moves == [late_move] and shown.players[0].control is :person
      } else {
        expect replacing.status() == 200 and moving.contains("Take your seat back first")
        expect shown.players[0].control is :stand_in
      }
    })
  })
}

// ## Between the games of a match

// Game 1 of Ann's and Bo's match, an hour after its crash. A robot played it for Bo.
fn played_without_bo() -> Party {
  party = start_match(["ann", "bo"])
  party.insure_all()
  party.stand_in(1, 1)
  for _ in 0..10 {
    party.play(:stack(at("B5")))
    wait(2s)
  }

  wait(1h)
  party
}

test "no clock runs between games, and a stand-in stays on to insure and move first" {
  play(() => {
    first = played_without_bo()
    expect first.overdue(1).is_empty()
    expect first.stand_in(1, 0) fails e and e.message.starts_with("ann isn't out of time")
    second = first.go_on(0)
    wait(110s)
    expect second.overdue(1).is_empty()
    expect second.shown(0).players.map(player => player.is_insured) == [false, true]
    second.insure(0)
    wait(1m)
    expect second.shown(0).moves.size == 1
    second.play(:stack(at("B5")))

    // Bo is too late to take his seat back between games, and pressing the button now starts
    // nothing.
    expect first.players[1].send(Server.stand_ins.take_back(first.id)) fails e
      and e.message == "The next game has started. Go to it first."
    expect first.go_on(1).shown(1).players[1].control is :stand_in
  })
}

test "a player who starts the next game, or comes back before it, insures and is timed as usual" {
  starter = each(0, 1)
  play(() => {
    first = played_without_bo()
    if starter == 0 { first.players[1].send(Server.stand_ins.take_back(first.id)) }
    second = first.go_on(starter)
    wait(1m)
    expect second.shown(1).my_policy is none
    second.insure_all()
    wait(110s)
    expect second.stand_in(0, 1) fails e and e.message.starts_with("bo isn't out of time")
    wait(10s)
    expect second.stand_in(1, 0) fails e and e.message.starts_with("ann isn't out of time")
    second.stand_in(0, 1)
    expect becomes_true(5s, () => second.shown(0).moves.size == 1)
  })
}

test "a player can step away between games" {
  play(() => {
    first = start_match(["ann", "bo"])
    first.play_game([7, 5])
    first.stand_in(1, 1)
    expect first.go_on(0).shown(0).players[1].control is :stand_in
  })
}

test "someone who comes back as the next game starts either has their seat in it, or is told" {
  play(() => {
    first = played_without_bo()
    simulate(only: [], () => {
      (second, returning) = tasks.all(
        () => first.go_on(0),
        () => first.players[1].post_call(Server.stand_ins.take_back(first.id)),
      )

      if returning.status() == 200 {
        expect second.shown(1).players[1].control is :person
      } else {
        expect returning.contains("The next game has started.")
        expect second.shown(1).players[1].control is :stand_in
      }
    })
  })
}
