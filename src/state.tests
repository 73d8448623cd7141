// These tests break each rule in `State.rules` on purpose. The mutations never do, so nothing else
// would notice if a rule were weakened or removed.
import ../share/floor { Floor, floor_of }
import ../share/grid { at }
import ../share/moves { Move }
import ./game { Control, Player, robots_job }

// Ann hosts Bo in the games "new" and "dealt". In the second, Ann has insured B1, and Bo has yet to
// choose. It's his turn in "going", and "over" has ended.
fn sample_state() -> State {
  var sample = State {}
  sample.games.insert("new", sample_game("new"))
  sample.games.insert("dealt", Game { ..sample_game("dealt"), is_started: true })
  sample.games.insert("going", game_after(3))
  sample.games.insert("over", game_after(20))
  for id in ["dealt", "going", "over"] {
    deal(edit sample, id)
    insure(edit sample, "ann", "B1", id)
    if id != "dealt" { insure(edit sample, "bo", "D1", id) }
  }

  sample
}

fn start_new(edit current: State) {
  _ = current.games.update("new", game => { game.is_started = true })
  deal(edit current, "new")
}

fn deal(edit current: State, id: Str) {
  offer(edit current, id, "ann", ["B1", "C1"])
  offer(edit current, id, "bo", ["D1", "E1"])
}

fn game_after(turns: Size) -> Game {
  var game = Game { ..sample_game("after {turns}"), is_started: true }
  for edit player in game.players { player.is_insured = true }
  game.moves = List.filled(turns, Move.stack(at("A1")))
  game
}

fn sample_game(code: Str) -> Game {
  players = ["ann", "bo"].map(id => Player { id, name: id })
  Game { name: "Friday", code, players, floor: floor_of(["A1", "B1", "C1", "D1", "E1"]) }
}

fn offer(edit current: State, id: Str, player_id: Str, squares: [Str]) {
  current.offers.put((id, player_id), Private(player_id, Offers {
    squares: squares.map(name => at(name)),
  }))
}

fn insure(edit current: State, player_id: Str, square: Str, id: Str = "dealt") {
  current.policies.put((id, player_id), Private(player_id, Policy { square: at(square) }))
}

// The name of the rule that stops `user_id` from making this edit, or "" if none does.
fn broken(user_id: Str, role: Int = 0, at_time: Duration = 0s, make_edit: fn(edit State)) -> Text {
  broken_after(sample_state(), user_id, role, at_time, make_edit)
}

fn broken_after(
  before: State,
  user_id: Str,
  role: Int = 0,
  at_time: Duration = 0s,
  make_edit: fn(edit State),
) -> Text {
  var after = copy before, tx = saved_state.fake_tx(user_id, Moment.epoch() + at_time, role)
  make_edit(edit after)
  saved_state.run_rules(before, after, edit tx)
  if tx.broken_rule is some(rule) { "{rule.text()}" } else { "" }
}

fn broken_in(id: Str, user_id: Str, at_time: Duration = 0s, make_edit: fn(edit Game)) -> Text {
  broken(user_id, at_time: at_time, current => {
    _ = current.games.update(id, game => make_edit(edit game))
  })
}

test "only staff can set someone else's name" {
  expect broken("ann", current => current.names.put("ann", "Ann")) == ""
  expect broken("bo", current => current.names.put("ann", "Ann")) != ""
  expect broken("bo", Role.staff.rank(), current => current.names.put("ann", "Ann")) == ""
}

test "only the host sets up, starts or deletes a game" {
  rule = "only the host sets up, starts or deletes a game"
  (user_id, expected) = each(("ann", ""), ("bo", rule))
  alone = Game { ..sample_game("more"), players: [Player { id: "ann", name: "ann" }] }
  expect broken(user_id, current => current.games.put("more", alone)) == expected
  expect broken(user_id, current => current.games.remove("new")) == expected
  expect broken_in("new", user_id, game => { game.floor = floor_of(["F6"]) }) == expected
  expect broken(user_id, current => start_new(edit current)) == expected
  expect broken_in("new", user_id, game => { game.code = "ABCD2345" }) == expected
  expect broken_in("new", user_id, game => { game.pace = :relaxed }) == expected
  expect broken_in("new", user_id, game => { game.is_match = true }) == expected
  expect broken_in("new", user_id, game => { game.name = "Monday" }) == expected
  expect broken_in("new", user_id, game => game.players.reverse()) == rule
}

const seating_rule = "people seat themselves, and only the host seats robots or unseats others"

// Which of these users may make this edit to a game in which Ann hosts Bo and Cy.
fn allowed_to_reseat(make_edit: fn(edit List<Player>)) -> List<Str> {
  var before = sample_state()
  _ = before.games.update("new", game => game.players.push(Player { id: "cy", name: "cy" }))
  users: List<Str> = ["ann", "bo", "cy", "di", "", robots_job]
  users.filter(user_id => {
    verdict = broken_after(before, user_id, current => {
      _ = current.games.update("new", game => {
        var players = copy game.players
        make_edit(edit players)
        game.players = players
      })
    })

    expect verdict == "" or verdict == seating_rule
    verdict == ""
  })
}

test "people seat themselves, and only the host seats robots or unseats others" {
  di = Player { id: "di", name: "di" }
  expect allowed_to_reseat(players => players.push(di)) == ["di"]
  expect allowed_to_reseat(players => players.push(Player { ..di, control: :robot })) == ["ann"]
  expect allowed_to_reseat(players => { _ = players.remove(1) }) == ["ann", "bo"]
  expect allowed_to_reseat(players => players.truncate(2)) == ["ann", "cy"]

  expect allowed_to_reseat(players => players.insert(1, di)).is_empty()
  expect allowed_to_reseat(players => players.swap(1, 2)).is_empty()
  expect allowed_to_reseat(players => { players[1] = di }).is_empty()
  expect allowed_to_reseat(players => { players[1].control = :robot }).is_empty()
  expect allowed_to_reseat(players => players.push(Player { ..di, control: :stand_in })).is_empty()
  expect allowed_to_reseat(players => players.push(Player { ..di, is_insured: true })).is_empty()
  expect broken("ann", current => current.games.put("more", sample_game("more"))) == seating_rule
}

// The edit is made to Ann's rematch. She, Bo and Cy are invited, and Cy has yet to sit down.
fn broken_in_rematch(user_id: Str, make_edit: fn(edit Game)) -> Text {
  var before = sample_state()
  before.games.put("new", Game {
    ..sample_game("new"),
    follows: "over",
    invited: ["ann", "bo", "cy"],
  })

  broken_after(before, user_id, current => {
    _ = current.games.update("new", game => make_edit(edit game))
  })
}

test "an invitation to a rematch lasts until its guest is removed" {
  rule = "an invitation to a rematch lasts until its guest is removed"
  expect broken_in_rematch("bo", game => game.players.truncate(1)) == ""
  expect broken_in_rematch("ann", game => game.players.truncate(1)) == rule
  expect broken_in_rematch("ann", game => {
    game.players.truncate(1)
    game.invited = ["ann", "cy"]
  }) == ""

  expect broken_in_rematch(each("ann", "bo"), game => game.invited.truncate(2)) == rule
  expect broken_in_rematch(each("ann", "bo"), game => game.invited.push("di")) == rule
  expect broken_in_rematch(each("ann", "bo"), game => { game.follows = none }) == rule
}

test "nobody has two seats in a game" {
  rule = "nobody has two seats in a game"
  expect broken_in("new", "bo", game => game.players.push(Player { id: "bo", name: "Bo again" }))
    == rule
  expect broken_in("new", "ann", game => game.players.push(Player {
    id: "bo",
    name: "Stax",
    control: :robot,
  })) == rule
}

test "a game that has started has a rack to bump" {
  var before = sample_state()
  _ = before.games.update("going", game => { game.floor.target = none })
  verdict = broken_after(before, "bo", current => {
    _ = current.games.update("going", game => game.moves.push(:stack(at("B1"))))
  })

  expect verdict == "a game that has started has a rack to bump"
}

test "a game only starts when it's ready" {
  rule = "a game only starts when it's ready"
  ready = Game { ..sample_game("new"), is_started: true }
  unready = each(
    Game { ..ready, floor: Floor { ..ready.floor, target: none } },
    Game { ..ready, floor: ready.floor.without_rack(at("E1")) },
    Game { ..ready, players: ready.players[..1] },
  )

  expect broken("ann", current => current.games.put("new", unready)) == rule

  // Nor can a game be made with the start behind it.
  robot = Player { id: "robot", name: "Stax", control: :robot }
  made = Game { ..ready, code: "more", players: [ready.players[0], robot] }
  expect broken("ann", current => current.games.put("more", made)) == rule
}

test "a game that has started stays as it was set up" {
  rule = "a game that has started stays as it was set up"
  expect broken("ann", current => current.games.remove("dealt")) == rule
  expect broken_in("dealt", "ann", game => { game.floor.target = at("B1") }) == rule
  expect broken_in("dealt", "ann", game => { game.is_started = false }) == rule
  expect broken_in("dealt", "ann", game => { game.players[1].id = "cy" }) == rule
  expect broken_in("over", "ann", game => { game.players[1].name = "ann" }) == rule
  expect broken_in("dealt", "ann", game => game.players.truncate(1)) == rule

  id = each("dealt", "going", "over")
  expect broken_in(id, "ann", game => { game.code = "ABCD2345" }) == rule
  expect broken_in(id, "ann", game => { game.is_match = true }) == rule
}

test "offers are dealt at the start, and never change" {
  expect broken("ann", current => offer(edit current, each("new", "dealt"), "ann", ["E1"]))
    == "offers are dealt at the start, and never change"
}

test "insurance is never changed or withdrawn" {
  rule = "insurance is never changed or withdrawn"
  expect broken("ann", current => insure(edit current, "ann", "C1")) == rule
  expect broken("ann", current => current.policies.remove(("dealt", "ann"))) == rule
  expect broken_in("going", "ann", game => { game.players[0].is_insured = false }) == rule
}

test "a player insures for themselves, from their offers, and unlike anyone else" {
  expect broken("bo", current => insure(edit current, "bo", "D1")) == ""
  expect broken("ann", current => insure(edit current, "bo", "D1"))
    == "nobody chooses another's insurance"
  expect broken("bo", current => insure(edit current, "bo", "C1"))
    == "a player insures a rack that they were offered"

  var misdealt = sample_state()
  offer(edit misdealt, "dealt", "bo", ["B1", "D1"])
  expect broken_after(misdealt, "bo", current => insure(edit current, "bo", "B1"))
    == "no two players insure the same rack"
}

test "each player has offers of their own, and is insured on one" {
  rule = "each player has offers of their own, and is insured on one"

  // These have one of Ann's, the forklift's rack, a bare square, and nothing to choose between.
  bad_hand = each("C1 D1", "A1 D1", "F6 D1", "D1")
  verdict = broken("ann", current => {
    start_new(edit current)
    offer(edit current, "new", "bo", bad_hand.split(' ').list())
  })

  expect verdict == rule

  var uncovered = sample_state()
  insure(edit uncovered, "bo", "C1", "going")
  expect broken_after(uncovered, "bo", current => {
    _ = current.games.update("going", game => game.moves.push(:stack(at("B1"))))
  }) == rule
}

test "moves are made in turn, and never taken back" {
  rule = "moves are made in turn, and never taken back"
  stack = Move.stack(at("B1"))
  expect broken_in("going", "bo", game => game.moves.push(stack)) == ""
  expect broken_in("going", each("ann", "cy", "", robots_job), game => game.moves.push(stack))
    == rule
  expect broken_in("going", "bo", game => game.moves.extend([stack, stack])) == rule
  expect broken_in("going", "bo", game => game.moves.push(:stack(at("F6")))) == rule
  expect broken_in("going", "bo", game => game.moves.insert(0, stack)) == rule
  expect broken_in("going", "ann", game => game.moves.truncate(2)) == rule
  expect broken_in(each("new", "dealt", "over"), "ann", game => game.moves.push(stack)) == rule
}

// Here "over" and "going" are the two games of a match.
fn in_game_2(turns: Size) -> State {
  var sample = sample_state()
  sample.games.put("over", Game { ..game_after(20), is_match: true, next: "going" })
  sample.games.put("going", Game { ..game_after(turns), is_match: true, earlier: ["over"] })
  sample
}

test "in a match's second game, the turns begin from the second seat" {
  before = in_game_2(turns: 4)
  (user_id, expected) = each(("bo", ""), ("ann", "moves are made in turn, and never taken back"))
  expect broken_after(before, user_id, current => {
    _ = current.games.update("going", game => game.moves.push(:stack(at("B1"))))
  }) == expected
}

// "" is no user. A route that's open to visitors makes its changes for that, and so does any other
// job.
test "only the robots' job moves for a robot or a stand-in" {
  (control, user_id) =
    (each(Control.robot, Control.stand_in), each(robots_job, "", "ann", "bo", "cy"))
  var before = sample_state()
  _ = before.games.update("going", game => { game.players[1].control = control })
  verdict = broken_after(before, user_id, current => {
    _ = current.games.update("going", game => game.moves.push(:stack(at("B1"))))
  })

  expect verdict
    == if user_id == robots_job { "" } else { "moves are made in turn, and never taken back" }
}

test "only the robots' job insures for a robot or a stand-in" {
  (control, user_id) =
    (each(Control.robot, Control.stand_in), each(robots_job, "", "ann", "bo", "cy"))
  var before = sample_state()
  _ = before.games.update("dealt", game => { game.players[1].control = control })
  expect broken_after(before, user_id, current => insure(edit current, "bo", "D1"))
    == if user_id == robots_job { "" } else { "nobody chooses another's insurance" }
}

// Ann's and Bo's match "over" has had its first game. This starts a second, with an edit to it.
fn broken_in_game_2(
  user_id: Str,
  first: Game = Game { ..game_after(20), is_match: true },
  make_edit: fn(edit Game),
) -> Text {
  var before = sample_state()
  before.games.put("over", first)
  var second = Game { ..sample_game("second"), is_match: true, is_started: true, earlier: ["over"] }
  make_edit(edit second)
  broken_after(before, user_id, current => {
    current.games.put("over", Game { ..first, next: "second" })
    current.games.put("second", second)
    deal(edit current, "second")
  })
}

test "a match's next game carries on from its latest" {
  rule = "a match's next game carries on from its latest"
  expect broken_in_game_2(each("ann", "bo"), _ => {}) == ""
  expect broken_in_game_2("cy", _ => {}) == "only its players change a game"
  expect broken_in_game_2("bo", game => game.players.reverse()) == rule
  expect broken_in_game_2("bo", game => { game.players[0].control = :stand_in }) == rule
  expect broken_in_game_2("bo", game => { game.players[0].is_insured = true }) == rule
  expect broken_in_game_2("bo", game => { game.floor.target = at("B1") }) == rule
  expect broken_in_game_2("bo", game => { game.pace = :relaxed }) == rule
  expect broken_in_game_2("bo", game => { game.follows = "over" }) == rule
  expect broken_in_game_2("bo", game => { game.waiting_since -= 2m })
    == "the clock restarts just when a new wait begins"

  // These aren't a match, haven't crashed, have a next game already, and are the match's last.
  crashed = Game { ..game_after(20), is_match: true }
  first = each(
    game_after(20),
    Game { ..game_after(19), is_match: true },
    Game { ..crashed, next: "going" },
    Game { ..crashed, earlier: ["going"] },
  )

  expect broken_in_game_2("bo", first: first, _ => {}) == rule
}

test "a stand-in stays on for the next game, unless its player starts it" {
  var first = Game { ..game_after(20), is_match: true }
  first.players[1].control = :stand_in
  (user_id, control) = (each("ann", "bo"), each(Control.person, Control.stand_in))
  verdict = broken_in_game_2(user_id, first: first, game => { game.players[1].control = control })
  is_fair = (user_id == "bo") == (control is :person)
  expect verdict == if is_fair { "" } else { "a match's next game carries on from its latest" }
}

test "a game keeps its place in its match" {
  rule = "a game keeps its place in its match"
  before = in_game_2(turns: 3)
  next = each(none, some(Text("dealt")), some(Text("nowhere")))
  expect broken_after(before, "ann", current => {
    _ = current.games.update("over", game => { game.next = next })
  }) == rule

  expect broken_after(before, "ann", current => {
    _ = current.games.update("going", game => game.earlier.clear())
  }) == rule
}

test "a match's games follow one another" {
  var before = in_game_2(turns: 4)
  _ = before.games.update("over", game => { game.next = none })
  verdict = broken_after(before, "bo", current => {
    _ = current.games.update("going", game => game.moves.push(:stack(at("B1"))))
  })

  expect verdict == "a match's games follow one another"
}

test "only its players change a game" {
  (user_id, expected) = each(
    ("bo", ""),
    ("cy", "only its players change a game"),
    ("", "only its players change a game"),
    (robots_job, "only its players change a game"),
  )
  expect broken_in("over", user_id, game => { game.rematch_code = "ABCD2345" }) == expected
}

test "nobody loses their seat before their time is up" {
  rule = "nobody loses their seat before their time is up"
  expect broken_in("going", "bo", game => { game.players[1].control = :stand_in }) == ""
  expect broken_in("going", "ann", 2m, game => { game.players[1].control = :stand_in }) == ""
  expect broken_in("going", "ann", 119s, game => { game.players[1].control = :stand_in }) == rule
  expect broken_in("going", "cy", 2m, game => { game.players[1].control = :stand_in }) == rule
  expect broken_in("going", "bo", 2m, game => { game.players[0].control = :stand_in }) == rule
  expect broken_in("going", "ann", 2m, game => { game.players[1].control = :robot }) == rule
}

test "no change leaves a game waiting past its limit" {
  id = each("dealt", "going")
  (at_time, expected) = each((119s, ""), (2m, "no change leaves a game waiting past its limit"))
  var before = sample_state()
  _ = before.games.update(id, game => { game.players[1].control = :stand_in })
  verdict = broken_after(before, "bo", at_time: at_time, current => {
    _ = current.games.update(id, game => { game.players[1].control = :person })
  })

  expect verdict == expected
}

test "the clock restarts just when a new wait begins" {
  rule = "the clock restarts just when a new wait begins"
  (stack, now) = (Move.stack(at("B1")), Moment.epoch() + 1m)
  expect broken_in("going", "ann", game => { game.waiting_since -= 2m }) == rule
  expect broken_in("going", "ann", game => { game.pace = :relaxed }) == rule
  expect broken_in(each("dealt", "going"), "bo", 1m, game => { game.waiting_since = now }) == rule

  expect broken_in("going", "bo", 1m, game => game.add_move(stack, now)) == ""
  expect broken_in("going", "bo", 1m, game => game.add_move(stack, now + 1s)) == rule
  expect broken_in("going", "bo", 1m, game => game.moves.push(stack)) == rule
  expect broken_in("new", "ann", 1m, game => { game.is_started = true }) == rule
}

test "the first turn's clock starts when the last player insures, and not before" {
  (is_last, restarts) = (each(false, true), each(false, true))
  verdict = broken("bo", at_time: 1m, current => {
    insure(edit current, "bo", "D1")
    _ = current.games.update("dealt", game => {
      game.players[0].is_insured = is_last
      game.players[1].is_insured = true
      if restarts { game.waiting_since += 1m }
    })
  })

  expect verdict
    == if restarts == is_last { "" } else { "the clock restarts just when a new wait begins" }
}

test "nobody counts as insured without a policy" {
  expect broken_in("dealt", "ann", game => { game.players[0].is_insured = true }) == ""
  expect broken_in("dealt", "bo", game => { game.players[1].is_insured = true })
    == "nobody counts as insured without a policy"
}
