import calls { Seen }
import server/access_test { Customer }
import server/request_search
import server/scenarios { anonymous, wait }
import server/two_worlds
import ../share/grid { Direction, at }
import ./account { joined, signed_in }
import ./main { play }
import ./people { invited }
import ./seats { Party, gather }
import ./insurance
import ./rematch
import ./stand_ins
import ./setup

// This fails if a user can see or change what's another's, or use what's only for staff. It finds
// each export by itself. What's meant to be shared is listed here.
test "each route keeps users apart" with scenarios {
  set_time_limit(5m)
  access_test.run(play, set_up_users, [
    :shared("/_calls/account/join"),
    :shared("/_calls/reset/*"),
    :shared_input("/_calls/seats/invitation", "code"),  // An invitation is for whoever has it.
    :shared_input("/_calls/seats/join", "code"),
    :shared_input("/*", "column"),  // Every game has the same squares.
    :shared_input("/*", "row"),
  ])
}

test "no request breaks a rule or panics" (seed: request_search.Seed) with scenarios {
  set_time_limit(10m)
  request_search.run(play, seed, set_up_users)
}

// The first test lets a `:shared` route send anything. This one plays a scene twice, changing only
// a secret, and fails if any route then sends an outsider something different.
test "only staff can tell what a member's email address is" with scenarios {
  set_time_limit(5m)
  two_worlds.run(play, worlds => {
    (admin, (bo, _)) = (signed_in("admin"), invited("bo"))
    _ = worlds.secretly_either(
      owner: admin,
      outsiders: [bo, anonymous()],
      () => admin.post_call(Server.people.invite("Ann", "ann@example.com", :member)),
      () => admin.post_call(Server.people.invite("Ann", "amy@example.com", :member)),
    )
  })
}

test "not even the host or an admin can tell which rack a player has insured" with scenarios {
  set_time_limit(10m)
  two_worlds.run(play, worlds => {
    party = gather(["ann", "bo", "cy"])
    party.start()
    (bo, offered) = (party.players[1], party.shown(1).my_offers)
    _ = worlds.secretly_either(
      owner: bo,
      outsiders: [party.players[0], party.players[2], signed_in("admin"), anonymous()],
      () => bo.post_call(Server.insurance.insure(party.id, offered[0])),
      () => bo.post_call(Server.insurance.insure(party.id, offered[1])),
    )

    // Ann fishes for it by trying to insure Bo's racks herself.
    for square in offered {
      _ = party.players[0].post_call(Server.insurance.insure(party.id, square))
    }

    for seat in [0, 2] { party.insure(seat) }

    // A stand-in makes Bo's first moves, and the scene ends one move before the crash.
    bo.send(Server.stand_ins.hand_over(party.id, 1))
    for _ in 0..5 {
      party.play(:stack(at("C3")))
      wait(5s)
      party.play(:stack(at("B2")))
    }

    bo.send(Server.stand_ins.take_back(party.id))
    for _ in 15..29 { party.play(:stack(at("C3"))) }
    expect party.shown(0).moves.size == 29
  })
}

// List what a lower role may use after `except`, so that a route that's added later is refused too.
const only_for_admins = """
  /_calls/people/* except /_calls/people/list /_calls/people/invite /_calls/people/withdraw
  /_calls/people/set_disabled
  """

// This is called for each of two users, on one server. If the test can't make an export work, it
// prints a line to add here, and a release waits for that.
fn set_up_users(name: Str) -> Customer {
  (signed_out, admin) = (joined("old-{name}"), signed_in("admin"))
  expect signed_out.post("/_calls/sign_out", "").status() == 204
  ((clerk, _), (leaver, leaver_id)) =
    (invited("clerk-{name}", :staff), invited("left-{name}", :staff))

  party = gather([name, "friend-{name}"])
  leave_and_be_removed(party)
  party.players[0].send(Server.setup.use_plan(party.id, Seen.of(party.shown(0).floor), :pinwheel))
  for lean in Direction.all {
    party.players[0].send(Server.setup.place_rack(party.id, at("B2"), lean))
  }

  party.players[0].send(Server.setup.aim_forklift(party.id, at("B2")))
  started = party.another()
  started.start()
  for seat in 0..2 { started.insure(seat) }
  started.play(:stack(at("C3")))
  for lean in Direction.all { started.play(:turn(at("C3"), lean)) }
  finished = party.another()
  finished.play_through()
  _ = party.players[0].send(Server.rematch.play_again(finished.id))
  Customer {
    people: party.players,
    staff: [copy admin, copy clerk],  // They may see every user's data.
    staff_only: ["/_calls/people/*"],
    refused: [(signed_out, "/_calls/account/my_name"), (clerk, only_for_admins)],
    leavers: [(leaver, admin.new_call(Server.people.set_disabled(leaver_id, true)))],
  }
}

// The test can't find these requests by itself. The friend ends up in the game again.
fn leave_and_be_removed(party: Party) {
  (host, friend) = (party.players[0], party.players[1])
  friend.send(Server.seats.leave(party.id))
  _ = friend.send(Server.seats.join(party.shown(0).code))
  host.send(Server.seats.remove(party.id, party.shown(0).players[1].id))
  _ = friend.send(Server.seats.join(party.shown(0).code))
}
