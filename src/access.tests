import calls { Seen }
import server/access_test { Customer }
import server/request_search
import server/scenarios { TestClient, anonymous, wait }
import server/two_worlds
import ../share/grid { Direction, at }
import ./account { joined, signed_in }
import ./game_lists
import ./games
import ./insurance
import ./main { play }
import ./matches
import ./party { Party, gather, seat_all }
import ./people { invited }
import ./rematch
import ./robots
import ./seats
import ./setup
import ./setup { floor_changes }
import ./stand_ins
import ./turns

// This fails if a user can see or change what's another's, or use what's only for staff. It finds
// each export by itself. What's meant to be shared is listed here.
test "each route keeps users apart" with scenarios {
  set_time_limit(5m)
  access_test.run(play, set_up_users, [
    :shared("/_calls/account/join"),
    :shared("/_calls/reset/*"),
    :shared_input("/_calls/seats/invitation", "code"),  // An invitation is for whoever has it.
    :shared_input("/_calls/seats/join", "code"),
    :shared_input("/*", "column"),  // Every game has the same squares.
    :shared_input("/*", "row"),
  ])
}

test "no request breaks a rule or panics" (seed: request_search.Seed) with scenarios {
  set_time_limit(10m)
  request_search.run(play, seed, set_up_users)
}

// The first test lets a `:shared` route send anything. This one plays a scene twice, changing only
// a secret, and fails if any route then sends an outsider something different.
test "only staff can tell what a member's email address is" with scenarios {
  set_time_limit(5m)
  two_worlds.run(play, worlds => {
    (admin, (bo, _)) = (signed_in("admin"), invited("bo"))
    _ = worlds.secretly_either(
      owner: admin,
      outsiders: [bo, anonymous()],
      () => admin.post_call(Server.people.invite("Ann", "ann@example.com", :member)),
      () => admin.post_call(Server.people.invite("Ann", "amy@example.com", :member)),
    )

    // two_worlds can't get a game far enough by itself.
    pair = seat_all([bo, joined("cy")], :brisk)
    play_elsewhere(pair)
    pair.start()
    bo.send(Server.stand_ins.hand_over(pair.id, 0))
    bo.send(Server.stand_ins.take_back(pair.id))
  })
}

test "not even the host or an admin can tell which rack a player has insured" with scenarios {
  set_time_limit(10m)
  two_worlds.run(play, worlds => {
    party = gather(["ann", "bo", "cy"])
    party.start()
    (bo, offered) = (party.players[1], party.shown(1).my_offers)
    bos_id = party.shown(1).players[1].id
    outsiders = [party.players[0], party.players[2], signed_in("admin"), anonymous()]
    _ = worlds.secretly_either(
      owner: bo,
      outsiders: outsiders,
      () => bo.post_call(Server.insurance.insure(party.id, offered[0])),
      () => bo.post_call(Server.insurance.insure(party.id, offered[1])),
    )

    // Ann fishes for it by trying to insure Bo's racks herself.
    for square in offered {
      _ = party.players[0].post_call(Server.insurance.insure(party.id, square))
    }

    for seat in [0, 2] { party.insure(seat) }
    for outsider in outsiders { pry(outsider, party, bos_id) }
    play_elsewhere(Party { ..party, players: [party.players[0], party.players[2]] })

    // A stand-in makes Bo's first moves, and the scene ends one move before the crash.
    bo.send(Server.stand_ins.hand_over(party.id, 1))
    for _ in 0..5 {
      party.play(:stack(at("C3")))
      wait(5s)
      party.play(:stack(at("B2")))
    }

    bo.send(Server.stand_ins.take_back(party.id))
    for _ in 15..29 { party.play(:stack(at("C3"))) }
    expect party.shown(0).moves.size == 29
  })
}

test "a match's finished game tells nobody what has been insured in its next" with scenarios {
  set_time_limit(10m)
  two_worlds.run(play, worlds => {
    first = gather(["ann", "bo"]).as_match()
    first.play_through()
    (ann, bo) = (first.players[0], first.players[1])
    second = first.go_on(1)
    offered = second.shown(0).my_offers
    _ = worlds.secretly_either(
      owner: ann,
      outsiders: [copy bo],
      () => ann.post_call(Server.insurance.insure(second.id, offered[0])),
      () => ann.post_call(Server.insurance.insure(second.id, offered[1])),
    )

    // The scene ends one move before the crash, with crates on a rack that Ann may have insured.
    second.insure(1)
    for party in [first, second] { pry(bo, party, first.shown(0).players[0].id) }
    play_elsewhere(first)
    bo.send(Server.stand_ins.hand_over(second.id, 1))
    bo.send(Server.stand_ins.take_back(second.id))
    for turn in 0..19 {
      second.play(:stack(if turn % 2 == 0 { at("C3") } else { offered[0] }))
    }

    for party in [first, second] { _ = bo.post_call(Server.games.show(party.id)) }
  })
}

// The server's luck can't be set, so the second world uses some up before the deal.
test "nobody outside a game can tell how it was dealt, or what its robots insured" with scenarios {
  set_time_limit(10m)
  two_worlds.run(play, worlds => {
    (party, mal) = (gather(["ann"]), joined("mal"))
    ann = party.players[0]
    for _ in 0..2 { ann.send(Server.robots.add(party.id)) }
    ann.send(Server.setup.use_plan(party.id, Seen.of(party.shown(0).floor), :aisles))
    (shown, outsiders) = (party.shown(0), [mal, signed_in("admin"), anonymous()])
    _ = worlds.secretly_either(
      owner: ann,
      outsiders: outsiders,
      () => ann.post_call(Server.insurance.start(party.id)),
      () => {
        ann.send(Server.setup.aim_forklift(party.id, at("B2")))
        ann.post_call(Server.insurance.start(party.id))
      },
    )

    wait(5s)
    party.insure(0)
    party.play(:stack(at("B2")))
    wait(5s)
    expect party.shown(0).moves.size == 3
    for outsider in outsiders {
      _ = outsider.post_call(Server.seats.invitation(shown.code))
      pry(outsider, party, shown.players[1].id)
    }
  })
}

// Makes the calls that two_worlds can't find arguments for. It compares their replies.
fn pry(outsider: TestClient, party: Party, player_id: Str) {
  _ = outsider.post_call(Server.rematch.play_again(party.id))
  _ = outsider.post_call(Server.matches.next_game(party.id))
  _ = outsider.post_call(Server.robots.add(party.id))
  _ = outsider.post_call(Server.seats.change_code(party.id))
  _ = outsider.post_call(Server.seats.leave(party.id))
  _ = outsider.post_call(Server.seats.remove(party.id, player_id))
  _ = outsider.post_call(Server.turns.take_turn(party.id, 0, :stack(at("F3"))))
}

// A game that's under way refuses some calls outright, so these two make them in other games.
fn play_elsewhere(pair: Party) {
  (waiting, finished) = (pair.another(), pair.another())
  leave_and_be_removed(waiting)
  pair.players[0].send(Server.robots.add(waiting.id))
  finished.play_through()
  _ = pair.players[0].send(Server.rematch.play_again(finished.id))
  go_on_to_game_2(pair.another())
}

fn go_on_to_game_2(pair: Party) {
  pair.as_match().play_through()
  _ = pair.go_on(0)
}

// The first test lets staff see anything.
test "an admin has no more rights in a game than any stranger" with scenarios {
  play(() => {
    (party, admin) = (gather(["ann", "bo"]), signed_in("admin"))
    (started, finished, shown) = (party.another(), party.another(), party.shown(0))
    started.start()
    finished.play_through()
    for id in [party.id, started.id, finished.id] {
      changes = [
        Server.seats.leave(id),
        Server.seats.remove(id, shown.players[1].id),
        Server.seats.change_code(id),
        Server.seats.delete_game(id),
        Server.setup.set_match(id, true),
        Server.robots.add(id),
        Server.insurance.start(id),
        Server.insurance.insure(id, at("B2")),
        Server.turns.take_turn(id, 0, :stack(at("B2"))),
        Server.stand_ins.hand_over(id, 0),
        Server.stand_ins.take_back(id),
      ]

      for change in floor_changes(id, started.shown(0).floor) + changes {
        expect admin.send(change) fails e and e.kind is :not_found
      }

      expect admin.send(Server.games.show(id)) fails e and e.kind is :not_found
      expect admin.send(Server.stand_ins.overdue(id)) fails e and e.kind is :not_found
      expect admin.send(Server.matches.next_game(id)) fails e and e.kind is :not_found
      expect admin.send(Server.rematch.play_again(id)) fails e and e.kind is :not_found
    }

    expect admin.send(Server.game_lists.unfinished()).is_empty()
    expect admin.send(Server.game_lists.finished(none)).games.is_empty()
  })
}

// List what a lower role may use after `except`, so that a route that's added later is refused too.
const only_for_admins = """
  /_calls/people/* except /_calls/people/list /_calls/people/invite /_calls/people/withdraw
  /_calls/people/set_disabled
  """

// This is called for each of two users, on one server. If the test can't make an export work, it
// prints a line to add here, and a release waits for that.
fn set_up_users(name: Str) -> Customer {
  (signed_out, admin) = (joined("old-{name}"), signed_in("admin"))
  expect signed_out.post("/_calls/sign_out", "").status() == 204
  ((clerk, _), (leaver, leaver_id)) =
    (invited("clerk-{name}", :staff), invited("left-{name}", :staff))

  admin.send(Server.people.set_role(invited("risen-{name}").1, :staff))

  party = gather([name, "friend-{name}"])
  leave_and_be_removed(party)
  party.players[0].send(Server.setup.use_plan(party.id, Seen.of(party.shown(0).floor), :pinwheel))
  for lean in Direction.all {
    party.players[0].send(Server.setup.place_rack(party.id, at("B2"), lean))
  }

  party.players[0].send(Server.setup.aim_forklift(party.id, at("B2")))
  started = party.another()
  started.start()
  started.insure_all()
  started.players[1].send(Server.stand_ins.hand_over(started.id, 1))
  started.players[1].send(Server.stand_ins.take_back(started.id))
  started.play(:stack(at("C3")))
  for lean in Direction.all { started.play(:turn(at("C3"), lean)) }

  // A replay can't get a game to its crash, so one match is left between games for the search.
  go_on_to_game_2(party.another())
  party.another().as_match().play_through()
  finished = party.another()
  finished.play_through()
  _ = party.players[0].send(Server.rematch.play_again(finished.id))
  Customer {
    people: party.players,
    staff: [copy admin, copy clerk],  // They may see every user's data.
    staff_only: ["/_calls/people/*"],
    refused: [(signed_out, "/_calls/account/my_name"), (clerk, only_for_admins)],
    leavers: [(leaver, admin.new_call(Server.people.set_disabled(leaver_id, true)))],
  }
}

// The test can't find these requests by itself. The friend ends up in the game again.
fn leave_and_be_removed(party: Party) {
  (host, friend) = (party.players[0], party.players[1])
  friend.send(Server.seats.leave(party.id))
  host.send(Server.seats.change_code(party.id))
  _ = friend.send(Server.seats.join(party.shown(0).code))
  host.send(Server.seats.remove(party.id, party.shown(0).players[1].id))
  _ = friend.send(Server.seats.join(party.shown(0).code))
}
