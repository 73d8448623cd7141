import tasks
import server/scenarios { becomes_true, kill, start, wait }
import ../share/grid { at }
import ./account { joined }
import ./game_lists
import ./games { ShownGame }
import ./main { play }
import ./party { Party, gather, start_match }
import ./rematch
import ./robots
import ./seats
import ./turns

with scenarios

test "in each later game, whoever moved first moves last, and everyone keeps their seat" {
  play(() => {
    var party = start_match(["ann", "bo", "cy"])
    for number, order in [[0, 1, 2], [1, 2, 0], [2, 0, 1]] {
      if number > 0 { party = party.go_on(0) }
      expect party.shown(1).players.map(player => player.name) == ["ann", "bo", "cy"]
      party.insure_all()
      for turn in 0..30 {
        moving = Server.turns.take_turn(party.id, turn, :stack(at("B5")))
        for seat, client in party.players {
          if seat != order[turn % 3] {
            expect client.send(moving) fails e and e.message.ends_with("'s turn.")
          }
        }

        party.players[order[turn % 3]].send(moving)
      }
    }

    expect party.go_on(0) fails e and e.message == "That was the last game."
  })
}

test "a single game has no next game" {
  play(() => {
    party = gather(["ann", "bo"])
    expect party.go_on(0) fails e and e.message == "This game isn't over yet."
    party.play_through()
    expect party.go_on(0) fails e and e.message == "That was the last game."
  })
}

test "the next game starts once, after the crash, for a player, on the floor as it was set out" {
  play(() => {
    first = start_match(["ann", "bo", "cy"])
    first.insure_all()
    first.play(:turn(at("C3"), :north))
    expect first.go_on(1) fails e and e.message == "This game isn't over yet."
    first.play_for([7, 5, 3], turns: 30)
    expect first.players[0].send(Server.rematch.play_again(first.id)) fails e
      and e.message == "Only a match's last game has a rematch."
    di = joined("di")
    expect di.send(Server.matches.next_game(first.id)) fails e and e.kind is :not_found

    kill()
    start([])
    simulate(only: [], () => {
      reached = tasks.map_index(2, seat => first.go_on(seat))
      expect reached[0].id == reached[1].id and reached[0].id != first.id
    })

    second = first.go_on(2)
    (was, now) = (first.shown(2), second.shown(2))
    expect was.stage is :crashed and now.stage is :insuring and now.first_seat == 1
    expect now.floor == was.floor and now.moves.is_empty() and now.my_policy is none
    expect di.send(Server.matches.next_game(first.id)) fails e and e.kind is :not_found

    // An earlier game leads to the latest, and never starts another.
    second.play_game([2, 6, 9])
    expect first.go_on(0).id == second.id
    third = second.go_on(0)
    expect third.id != second.id and first.go_on(1).id == third.id
  })
}

test "a next game is saved whole and once, even if the server crashes or its disk fails" {
  play(() => {
    first = start_match(["ann", "bo"])
    first.play_game([7, 5])
    _ = simulate(() => first.players[0].post_call(Server.matches.next_game(first.id)))
    second = first.go_on(1)
    expect second.shown(0).my_offers.size == 4 and second.shown(0).first_seat == 1
    expect first.players[0].send(Server.game_lists.unfinished()).map(game => game.id) == [second.id]
  })
}

test "each game's offers are dealt afresh" {
  play(() => {
    first = gather(["ann", "bo"], :relaxed).as_match()
    first.start(:aisles)
    first.insure_all()
    for _ in 0..20 { first.play(:stack(at("B2"))) }
    second = first.go_on(0).shown(0)
    expect second.my_offers != first.shown(0).my_offers and second.pace is :relaxed
  })
}

// The points of each finished game, as this player's screen has them.
fn points_shown(party: Party, seat: Int) -> List<List<Int>> {
  party.shown(seat).results.map(result => result.points)
}

test "every game of a match has the points of all that have finished" {
  play(() => {
    first = start_match(["ann", "bo", "cy"])
    expect points_shown(first, 0).is_empty()
    first.play_game([7, 5, 3])
    second = first.go_on(2)
    second.play_game([2, 6, 9])
    third = second.go_on(1)
    for party in [first, second, third] { expect points_shown(party, 0) == [[7, 5, 3], [2, 6, 9]] }

    third.play_game([6, 5, 2])
    for i, party in [first, second, third] {
      shown = party.shown(i)
      expect points_shown(party, i) == [[7, 5, 3], [2, 6, 9], [6, 5, 2]]
      expect shown.results.map(result => (result.number, result.id))
        == [(1, first.id), (2, second.id), (3, third.id)]
      expect shown.number == i + 1 and shown.latest_number == 3
    }
  })
}

test "each game is scored by its own insurance, which is secret until its own crash" {
  play(() => {
    first = gather(["ann", "bo"]).as_match()
    first.start_on_a_row()
    first.insure_all()
    for _ in 0..10 {
      for square in [at("A1"), first.shown(1).my_offers[0]] { first.play(:stack(square)) }
    }

    second = first.go_on(0)
    second.insure(1)
    (bos_first, bos_second) = (first.shown(1), second.shown(1))
    second.insure(0)
    anns = second.shown(0).my_offers[0]
    for turn in 0..20 {
      for seat in 0..2 { expect points_shown(second, seat) == [[0, 10]] }

      // Bo's screens change by nothing but the moves, and that Ann has insured.
      now = second.shown(1)
      expect first.shown(1) == bos_first
      expect now
        == ShownGame { ..bos_second, players: now.players, stage: :playing, moves: now.moves }
      second.play(:stack(if turn % 2 == 1 and turn < 12 { anns } else { at("A1") }))
    }

    for seat in 0..2 { expect points_shown(second, seat) == [[0, 10], [6, 0]] }
  })
}

test "a match is one unfinished game until its last crash, so the limit never stops it" {
  play(() => {
    first = gather(["ann"]).as_match()
    (ann, hosting) = (first.players[0], Server.seats.host("Again"))
    for _ in 0..29 { _ = ann.send(hosting) }
    ann.send(Server.robots.add(first.id))
    first.start()
    play_against_robot(first)

    listed = ann.send(Server.game_lists.unfinished())
    expect listed.size == 30
    expect listed.filter(game => game.is_match).map(game => (game.id, game.is_waiting_for_me))
      == [(first.id, true)]
    expect ann.send(hosting) fails e and e.message.contains("30 games")

    second = first.go_on(0)
    expect ann.send(hosting) fails e and e.message.contains("30 games")
    play_against_robot(second)
    _ = ann.send(hosting)
    expect ann.send(Server.game_lists.finished(none)).games.map(game => game.id) == [second.id]
  })
}

// Ann takes her ten turns. The robot moves after her in game 1, and before her in game 2.
fn play_against_robot(party: Party) {
  party.insure(0)
  for round in 0..10 {
    wait(5s)
    expect party.shown(0).moves.size == 2 * round + party.shown(0).number - 1
    party.play(:stack(at("B5")))
  }

  expect becomes_true(5s, () => party.shown(0).stage is :crashed)
}

test "only the last game has a rematch, which is set to a match" {
  play(() => {
    first = start_match(["ann", "bo"])
    first.play_game([7, 5])
    second = first.go_on(0)
    second.play_game([5, 7])
    expect second.go_on(0) fails e and e.message == "That was the last game."
    expect first.players[1].send(Server.rematch.play_again(first.id)) fails e and e.kind is :invalid

    (ann, bo) = (first.players[0], first.players[1])
    again = Party { id: bo.send(Server.rematch.play_again(second.id)), players: [bo, ann] }
    expect ann.send(Server.rematch.play_again(second.id)) == again.id
    expect again.shown(0).is_match and again.shown(1).my_seat == 1
    expect again.shown(0).first_seat == 0 and first.shown(0).rematch_host is none
  })
}
