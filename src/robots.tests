import server/private_rows { Private }
import server/saved_state
import server/scenarios { becomes_true, kill, start, wait }
import ../share/floor_plans { Plan }
import ../share/grid { at }
import ../share/moves { Move }
import ./game { Control }
import ./insurance { expect_even_spread, hand_of, insured_by, just_dealt }
import ./main { play }
import ./party { gather }
import ./seats
import ./state { Policy }

with scenarios

test "only the host adds robots, and only to free seats before the start" {
  play(() => {
    party = gather(["ann", "bo"])
    (ann, adding) = (party.players[0], Server.robots.add(party.id))
    expect party.players[1].send(adding) fails e and e.kind is :forbidden
    for _ in 0..4 { ann.send(adding) }
    expect ann.send(adding) fails e and e.message == "Every seat in this game is taken."

    before = party.shown(0)
    expect before.players[2..].map(player => player.name) == ["Stax", "Tipsy", "Clank", "Dolly"]
    ann.send(Server.seats.remove(party.id, before.players[2].id))
    expect party.shown(0).code == before.code
    party.start(:aisles)
    expect ann.send(adding) fails e and e.message == "That game has already started."
  })
}

test "robots insure and take their own turns to the end, even across a restart" {
  play(() => {
    party = gather(["ann"])
    for _ in 0..2 { party.players[0].send(Server.robots.add(party.id)) }
    party.start()
    wait(1h)
    expect party.shown(0).players.map(player => player.is_insured) == [false, true, true]
    party.insure(0)
    wait(1h)
    expect party.shown(0).moves.is_empty()

    for round in 1..=10 {
      party.play(:stack(at("B2")))
      if round == 5 {
        kill()
        start([])
      }

      expect becomes_true(10s, () => party.shown(0).moves.size == round * 3)
    }

    expect Set.of(party.shown(0).outcomes.map(outcome => outcome.insured)).size == 3
  })
}

// A rival can often tell what was offered, so the choice has to be a secret of its own.
test "a robot or a stand-in is as likely to insure one of its offers as another" {
  control = each(Control.robot, Control.stand_in)
  var tx = saved_state.fake_tx("ann", Moment.epoch())
  choices = List.filled_by(1200, _ => {
    var db = just_dealt(edit tx, control)
    saved_state.act_as(edit tx, robots_job)
    act(edit db, edit tx, "friday")
    insured = insured_by(db, "bo") else never
    "{insured.name()} out of {hand_of(db, "bo")}"
  })

  // There are six hands, with two choices in each.
  expect_even_spread(choices, kinds: 12)
}

// The moves that are made for Bo, while Ann and the robot Cy only ever stack on C3. `policies` has
// the rack that each of the three has insured. The luck is the same at every call.
fn bos_moves(control: Control, policies: [Str]) -> List<Move> {
  players = [("ann", Control.person), ("bo", control), ("cy", Control.robot)].map(
    ((id, played_by)) => Player { id, name: id, control: played_by, is_insured: true }
  )
  var game = Game {
    name: "Friday",
    code: "",
    players,
    floor: Plan.stockroom.floor(),
    is_started: true,
  }

  var db = State {}, tx = saved_state.fake_tx(robots_job, Moment.epoch()), made = List<Move>()
  for seat, player in game.players {
    db.policies.put(("friday", player.id), Private(player.id, Policy {
      square: at(policies[seat]),
    }))
  }

  for _ in 0..10 {
    game.moves.push(:stack(at("C3")))
    db.games.put("friday", game)
    act(edit db, edit tx, "friday")
    move = db.games.get("friday")?.moves.last() else never
    made.push(move)
    game.moves.extend([move, :stack(at("C3"))])
  }

  made
}

test "a robot's moves follow its own insurance, and nobody else's" {
  usual = bos_moves(:robot, ["B2", "B3", "C5"])
  expect bos_moves(:robot, [each("B2", "E2", "E5"), "B3", each("C2", "E3", "B5")]) == usual
  expect bos_moves(:robot, ["B2", "E2", "C5"]) != usual
}

test "a stand-in's moves follow nobody's insurance" {
  expect bos_moves(:stand_in, [each("B2", "E5"), each("B3", "E2"), each("C2", "B5")])
    == bos_moves(:stand_in, ["B2", "B3", "C5"])
}
