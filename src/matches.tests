import tasks
import server/scenarios { becomes_true, kill, start, wait }
import ../share/grid { at }
import ./account { joined }
import ./game_lists
import ./games { ShownGame }
import ./main { play }
import ./rematch
import ./robots
import ./seats { Party, gather }
import ./setup
import ./turns

with scenarios

// The first game of a match on the Stockroom floor, which nobody has insured in yet.
pub fn start_match(names: [Str]) -> Party {
  party = gather(names)
  party.players[0].send(Server.setup.set_match(party.id, true))
  party.start()
  party
}

// The game that this player's press of "Next game" leads to.
pub fn go_on(party: Party, seat: Int) -> Party {
  Party { ..party, id: party.players[seat].send(Server.matches.next_game(party.id)) }
}

pub fn insure_all(party: Party) {
  for seat in 0..party.players.size { party.insure(seat) }
}

// Plays on until there have been `turns` moves. Each seat is to score its `points`, by stacking
// that many crates on B5 and the rest on C3, which is worth the same whatever was insured.
pub fn play_for(party: Party, points: [Int], turns: Int) {
  shown = party.shown(0)
  for turn in shown.moves.size..turns {
    seat = (shown.first_seat + turn) % points.size
    square = at(if turn / points.size < points[seat] { "B5" } else { "C3" })
    party.players[seat].send(Server.turns.take_turn(party.id, turn, :stack(square)))
  }
}

// Plays a whole game, from the insuring to the crash.
pub fn score(party: Party, points: [Int]) {
  insure_all(party)
  play_for(party, points, turns: 10 * points.size)
}

// Plays a game for each list of points, and returns the last.
pub fn score_games(first: Party, games: [List<Int>]) -> Party {
  var party = copy first
  for i, points in games {
    if i > 0 { party = go_on(party, 0) }
    score(party, points)
  }

  party
}

test "in each later game, whoever moved first moves last, and everyone keeps their seat" {
  play(() => {
    var party = start_match(["ann", "bo", "cy"])
    for number, order in [[0, 1, 2], [1, 2, 0], [2, 0, 1]] {
      if number > 0 { party = go_on(party, 0) }
      expect party.shown(1).players.map(player => player.name) == ["ann", "bo", "cy"]
      insure_all(party)
      for turn in 0..30 {
        moving = Server.turns.take_turn(party.id, turn, :stack(at("B5")))
        for seat, client in party.players {
          if seat != order[turn % 3] {
            expect client.send(moving) fails e and e.message.ends_with("'s turn.")
          }
        }

        party.players[order[turn % 3]].send(moving)
      }
    }

    expect go_on(party, 0) fails e and e.message == "That was the last game."
  })
}

test "a single game has no next game" {
  play(() => {
    party = gather(["ann", "bo"])
    expect go_on(party, 0) fails e and e.message == "This game isn't over yet."
    party.play_through()
    expect go_on(party, 0) fails e and e.message == "That was the last game."
  })
}

test "the next game starts once, after the crash, for a player, on the floor as it was set out" {
  play(() => {
    first = start_match(["ann", "bo", "cy"])
    insure_all(first)
    first.play(:turn(at("C3"), :north))
    expect go_on(first, 1) fails e and e.message == "This game isn't over yet."
    play_for(first, [7, 5, 3], turns: 30)
    expect first.players[0].send(Server.rematch.play_again(first.id)) fails e
      and e.message == "Only a match's last game has a rematch."
    di = joined("di")
    expect di.send(Server.matches.next_game(first.id)) fails e and e.kind is :not_found

    kill()
    start([])
    simulate(only: [], () => {
      reached = tasks.map_index(2, seat => go_on(first, seat))
      expect reached[0].id == reached[1].id and reached[0].id != first.id
    })

    second = go_on(first, 2)
    (was, now) = (first.shown(2), second.shown(2))
    expect was.stage is :crashed and now.stage is :insuring and now.first_seat == 1
    expect now.floor == was.floor and now.moves.is_empty() and now.my_policy is none
    expect di.send(Server.matches.next_game(first.id)) fails e and e.kind is :not_found

    // An earlier game leads to the latest, and never starts another.
    score(second, [2, 6, 9])
    expect go_on(first, 0).id == second.id
    third = go_on(second, 0)
    expect third.id != second.id and go_on(first, 1).id == third.id
  })
}

test "a next game is saved whole and once, even if the server crashes or its disk fails" {
  play(() => {
    first = start_match(["ann", "bo"])
    score(first, [7, 5])
    _ = simulate(() => first.players[0].post_call(Server.matches.next_game(first.id)))
    second = go_on(first, 1)
    expect second.shown(0).my_offers.size == 4 and second.shown(0).first_seat == 1
    expect first.players[0].send(Server.game_lists.unfinished()).map(game => game.id) == [second.id]
  })
}

test "each game's offers are dealt afresh" {
  play(() => {
    first = gather(["ann", "bo"], :relaxed)
    first.players[0].send(Server.setup.set_match(first.id, true))
    first.start(:aisles)
    insure_all(first)
    for _ in 0..20 { first.play(:stack(at("B2"))) }
    second = go_on(first, 0).shown(0)
    expect second.my_offers != first.shown(0).my_offers and second.pace is :relaxed
  })
}

// The points of each finished game, as this player's screen has them.
fn points_shown(party: Party, seat: Int) -> List<List<Int>> {
  party.shown(seat).results.map(result => result.points)
}

test "every game of a match has the points of all that have finished" {
  play(() => {
    first = start_match(["ann", "bo", "cy"])
    expect points_shown(first, 0).is_empty()
    score(first, [7, 5, 3])
    second = go_on(first, 2)
    score(second, [2, 6, 9])
    third = go_on(second, 1)
    for party in [first, second, third] { expect points_shown(party, 0) == [[7, 5, 3], [2, 6, 9]] }

    score(third, [6, 5, 2])
    for i, party in [first, second, third] {
      shown = party.shown(i)
      expect points_shown(party, i) == [[7, 5, 3], [2, 6, 9], [6, 5, 2]]
      expect shown.results.map(result => (result.number, result.id))
        == [(1, first.id), (2, second.id), (3, third.id)]
      expect shown.number == i + 1 and shown.latest_number == 3
    }
  })
}

test "each game is scored by its own insurance, which is secret until its own crash" {
  play(() => {
    first = gather(["ann", "bo"])
    ann = first.players[0]
    for name in ["A1", "B1", "C1", "D1", "E1"] {
      ann.send(Server.setup.place_rack(first.id, at(name), :east))
    }

    ann.send(Server.setup.aim_forklift(first.id, at("A1")))
    ann.send(Server.setup.set_match(first.id, true))
    ann.send(Server.insurance.start(first.id))
    insure_all(first)
    for _ in 0..10 {
      for square in [at("A1"), first.shown(1).my_offers[0]] { first.play(:stack(square)) }
    }

    second = go_on(first, 0)
    second.insure(1)
    (bos_first, bos_second) = (first.shown(1), second.shown(1))
    second.insure(0)
    anns = second.shown(0).my_offers[0]
    for turn in 0..20 {
      for seat in 0..2 { expect points_shown(second, seat) == [[0, 10]] }

      // Bo's screens change by nothing but the moves, and that Ann has insured.
      now = second.shown(1)
      expect first.shown(1) == bos_first
      expect now
        == ShownGame { ..bos_second, players: now.players, stage: :playing, moves: now.moves }
      second.play(:stack(if turn % 2 == 1 and turn < 12 { anns } else { at("A1") }))
    }

    for seat in 0..2 { expect points_shown(second, seat) == [[0, 10], [6, 0]] }
  })
}

test "a match is one unfinished game until its last crash, so the limit never stops it" {
  play(() => {
    first = gather(["ann"])
    (ann, hosting) = (first.players[0], Server.seats.host("Again"))
    for _ in 0..29 { _ = ann.send(hosting) }
    ann.send(Server.robots.add(first.id))
    ann.send(Server.setup.set_match(first.id, true))
    first.start()
    play_against_robot(first)

    listed = ann.send(Server.game_lists.unfinished())
    expect listed.size == 30
    expect listed.filter(game => game.is_match).map(game => (game.id, game.is_waiting_for_me))
      == [(first.id, true)]
    expect ann.send(hosting) fails e and e.message.contains("30 games")

    second = go_on(first, 0)
    expect ann.send(hosting) fails e and e.message.contains("30 games")
    play_against_robot(second)
    _ = ann.send(hosting)
    expect ann.send(Server.game_lists.finished(none)).games.map(game => game.id) == [second.id]
  })
}

// Ann takes her ten turns. The robot moves after her in game 1, and before her in game 2.
fn play_against_robot(party: Party) {
  party.insure(0)
  for round in 0..10 {
    wait(5s)
    expect party.shown(0).moves.size == 2 * round + party.shown(0).number - 1
    party.play(:stack(at("B5")))
  }

  expect becomes_true(5s, () => party.shown(0).stage is :crashed)
}

test "only the last game has a rematch, which is set to a match" {
  play(() => {
    first = start_match(["ann", "bo"])
    score(first, [7, 5])
    second = go_on(first, 0)
    score(second, [5, 7])
    expect go_on(second, 0) fails e and e.message == "That was the last game."
    expect first.players[1].send(Server.rematch.play_again(first.id)) fails e and e.kind is :invalid

    (ann, bo) = (first.players[0], first.players[1])
    again = Party { id: bo.send(Server.rematch.play_again(second.id)), players: [bo, ann] }
    expect ann.send(Server.rematch.play_again(second.id)) == again.id
    expect again.shown(0).is_match and again.shown(1).my_seat == 1
    expect again.shown(0).first_seat == 0 and first.shown(0).rematch_host is none
  })
}
