import tasks
import server/saved_state
import server/scenarios { becomes_true }
import ../share/floor_plans { Plan }
import ../share/grid { at }
import ../share/moves { Move }
import ../share/pace { Pace }
import ./account { joined }
import ./insurance
import ./main { play }
import ./party { Party, gather }
import ./robots
import ./stand_ins

with scenarios

fn Party.again(self, seat: Int) -> Party {
  Party { id: @players[seat].send(Server.rematch.play_again(@id)), players: @players }
}

test "a rematch has the same floor, time limit and robots, and nothing else of the last game" {
  pace = each(Pace.brisk, Pace.relaxed)
  play(() => {
    party = gather(["ann", "bo"], pace)
    party.players[0].send(Server.robots.add(party.id))
    party.start()
    expect party.again(0) fails e and e.message == "This game isn't over yet."
    for seat in 0..2 {
      party.players[seat].send(Server.stand_ins.hand_over(party.id, seat))
    }

    expect becomes_true(2m, () => party.shown(0).stage is :crashed)
    expect joined("mal").send(Server.rematch.play_again(party.id)) fails e and e.kind is :not_found

    next = party.again(1).shown(1)
    expect next.players.map(player => (player.name, player.control, player.is_insured))
      == [("bo", :person, false), ("Stax", :robot, false)]
    expect next.floor == party.shown(0).floor and next.moves.is_empty() and next.my_policy is none
    expect next.pace == pace and next.code != party.shown(0).code
  })
}

test "players who ask at once end up in the same rematch" {
  play(() => {
    party = gather(["ann", "bo", "cy"])
    party.play_through()
    simulate(only: [], () => {
      rematches = tasks.map_index(3, seat => party.again(seat))
      expect Set.of(rematches.map(next => next.id)).size == 1
      expect rematches[0].shown(0).players.size == 3
    })
  })
}

test "someone who is removed from a rematch can't get back in through the old game" {
  play(() => {
    party = gather(["ann", "bo"])
    party.play_through()
    (next, _) = (party.again(0), party.again(1))
    party.players[0].send(Server.seats.remove(next.id, next.shown(0).players[1].id))
    expect party.shown(1).rematch_host is none and party.again(1).id != next.id
  })
}

test "removing someone from a rematch doesn't split up the others, or let them take it over" {
  play(() => {
    party = gather(["ann", "bo", "cy", "di"])
    party.play_through()
    (next, _, _) = (party.again(0), party.again(1), party.again(2))
    party.players[0].send(Server.seats.remove(next.id, next.shown(0).players[2].id))
    expect party.again(2).id != next.id

    // Ann and Bo have seats, and Di has yet to ask for hers.
    for seat in [0, 1, 3] {
      expect party.shown(seat).rematch_host == "ann" and party.again(seat).id == next.id
    }
  })
}

test "a new code for a rematch leaves its invitations as they were" {
  play(() => {
    party = gather(["ann", "bo"])
    party.play_through()
    next = party.again(0)
    party.players[0].send(Server.seats.change_code(next.id))
    expect party.again(1).id == next.id and next.shown(1).my_seat == 1
  })
}

test "a rematch is no way past the limit of 30 unfinished games" {
  play(() => {
    party = gather(["ann", "bo"])
    party.play_through()
    for _ in 0..30 { _ = party.players[0].send(Server.seats.host("Again")) }
    expect party.again(0) fails e and e.message.contains("30 games")
    next = party.again(1)
    expect party.again(0) fails e and e.message.contains("30 games")
    expect next.shown(1).players.size == 1
  })
}

// ## Any run of comings and goings

type Person = ann | bo | cy | di

// The number picks one of the rematches that haven't started.
type Step =
  | ask(Person)
  | join_by_code(u8, Person)
  | leave(u8, Person)
  | remove(u8, Person)
  | change_code(u8)
  | start(u8)
  | delete(u8)

// What the players know of a rematch. The first who is seated hosts it.
data Known { id: Text, seated: List<Person>, removed: List<Person> = [], is_started: Bool = false }

// `rematches` has the oldest first.
type Evening { db: State, tx: Tx, rematches: List<Known> = [] }

// The four have just finished the game "friday".
fn after_a_game() -> Evening {
  var db = State {}
  db.games.insert("friday", Game {
    name: "Friday",
    code: "ABCD2345",
    players: Person.all.map(person => Player {
      id: person.name,
      name: person.name,
      is_insured: true,
    }),
    floor: Plan.stockroom.floor(),
    is_started: true,
    moves: List.filled(40, Move.stack(at("B2"))),
  })

  Evening { db, tx: saved_state.fake_tx("", Moment.epoch()) }
}

fn Evening.ask(edit self, person: Person) {
  own = @rematches.find_where(known => known.seated.has(person))
  open = @rematches.find_where(known => not known.is_started and not known.removed.has(person))
  saved_state.act_as(edit @tx, person.name)
  id = play_again(edit @db, edit @tx, "friday")
  if own is some(i) {
    expect id == @rematches[i].id
  } else if open is some(i) {
    expect id == @rematches[i].id
    @rematches[i].seated.push(person)
  } else {
    expect @rematches.all(known => known.id != id)
    @rematches.push(Known { id, seated: [person] })
  }
}

fn Evening.take_step(edit self, step: Step) {
  pick = match step {
    :ask(person) => return @ask(person)
    :join_by_code(n, _) | :leave(n, _) | :remove(n, _) => Int(n)
    :change_code(n) | :start(n) | :delete(n) => Int(n)
  }

  waiting = @rematches.filter(known => not known.is_started).map(known => known.id)
  if waiting.is_empty() { return }
  id = copy waiting[pick % waiting.size]
  i = @rematches.find_where(known => known.id == id) else never
  seated = copy @rematches[i].seated
  saved_state.act_as(edit @tx, seated[0].name)
  match step {
    :join_by_code(_, person) if not seated.has(person) => {
      saved_state.act_as(edit @tx, person.name)
      _ = seats.join(edit @db, edit @tx, @db.games.get(id)?.code else never)
      @rematches[i].seated.push(person)
    }
    :leave(_, person) if seated[1..].has(person) => {
      saved_state.act_as(edit @tx, person.name)
      seats.leave(edit @db, edit @tx, id)
      @rematches[i].seated.retain(other => other != person)
    }
    :remove(_, person) if seated[1..].has(person) => {
      seats.remove(edit @db, edit @tx, id, person.name)
      @rematches[i].seated.retain(other => other != person)
      @rematches[i].removed.push(person)
    }
    :change_code(_) => seats.change_code(edit @db, edit @tx, id)
    :start(_) if seated.size > 1 => {
      insurance.start(edit @db, edit @tx, id)
      @rematches[i].is_started = true
    }
    :delete(_) => {
      seats.delete_game(edit @db, edit @tx, id)
      _ = @rematches.remove(i)
    }
    else => {}
  }
}

test "a rematch that an older release saved is still found, even with a new code" {
  var evening = after_a_game()
  saved_state.act_as(edit evening.tx, "ann")
  id = seats.host(edit evening.db, edit evening.tx, "Friday")
  _ = evening.db.games.update(id, game => { game.floor = Plan.stockroom.floor() })
  code = evening.db.games.get(id)?.code
  _ = evening.db.games.update("friday", game => { game.rematch_code = code })
  evening.rematches.push(Known { id, seated: [:ann] })
  for _ in 0..each(0, 1, 2) { evening.take_step(:change_code(0)) }
  for step in [Step.ask(:bo), :start(0), :ask(:cy), :ask(:di), :ask(:ann)] {
    evening.take_step(step)
  }
}

test "a stranger's new code leaves alone a game that has their old one for its rematch" {
  var evening = after_a_game()
  saved_state.act_as(edit evening.tx, "mal")
  id = seats.host(edit evening.db, edit evening.tx, "Monday")
  code = evening.db.games.get(id)?.code
  _ = evening.db.games.update("friday", game => { game.rematch_code = code })
  seats.change_code(edit evening.db, edit evening.tx, id)
  expect evening.db.games.get("friday")?.rematch_code == code
}

// A player who asks goes back to their seat. Without one, they join the oldest rematch that hasn't
// started and that they weren't removed from, and only otherwise host another.
test "whatever has happened since the crash, each player is led to the right rematch" (
  steps: List<Step>,
) {
  var evening = after_a_game()

  // Few drawn runs would get three people into one rematch, so each begins that way.
  opening: List<Step> = [:ask(:ann), :ask(:bo), :ask(:cy)]
  for step in opening + steps + Person.all.map(person => Step.ask(person)) {
    evening.take_step(step)
    for known in evening.rematches {
      expect evening.db.games.get(known.id)?.players.map(player => player.id)
        == known.seated.map(person => Text(person.name))
    }
  }
}
