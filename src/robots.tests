import server/saved_state
import server/scenarios { becomes_true, kill, start, wait }
import ../share/grid { at }
import ./game { Control }
import ./insurance { expect_even_spread, hand_of, insured_by, just_dealt }
import ./main { play }
import ./seats { gather }

with scenarios

test "only the host adds robots, and only to free seats before the start" {
  play(() => {
    party = gather(["ann", "bo"])
    (ann, adding) = (party.players[0], Server.robots.add(party.id))
    expect party.players[1].send(adding) fails e and e.kind is :forbidden
    for _ in 0..4 { ann.send(adding) }
    expect ann.send(adding) fails e and e.message == "Every seat in this game is taken."

    before = party.shown(0)
    expect before.players[2..].map(player => player.name) == ["Stax", "Tipsy", "Clank", "Dolly"]
    ann.send(Server.seats.remove(party.id, before.players[2].id))
    expect party.shown(0).code == before.code
    party.start(:aisles)
    expect ann.send(adding) fails e and e.message == "That game has already started."
  })
}

test "robots insure and take their own turns to the end, even across a restart" {
  play(() => {
    party = gather(["ann"])
    for _ in 0..2 { party.players[0].send(Server.robots.add(party.id)) }
    party.start()
    wait(1h)
    expect party.shown(0).players.map(player => player.is_insured) == [false, true, true]
    party.insure(0)
    wait(1h)
    expect party.shown(0).moves.is_empty()

    for round in 1..=10 {
      party.play(:stack(at("B2")))
      if round == 5 {
        kill()
        start([])
      }

      expect becomes_true(10s, () => party.shown(0).moves.size == round * 3)
    }

    expect Set.of(party.shown(0).outcomes.map(outcome => outcome.insured)).size == 3
  })
}

// A rival can often tell what was offered, so the choice has to be a secret of its own.
test "a robot or a stand-in is as likely to insure one of its offers as another" {
  control = each(Control.robot, Control.stand_in)
  var tx = saved_state.fake_tx("ann", Moment.epoch())
  choices = List.filled_by(1200, _ => {
    var db = just_dealt(edit tx, control)
    saved_state.act_as(edit tx, "")
    act(edit db, edit tx, "friday")
    insured = insured_by(db, "bo") else never
    "{insured.name()} out of {hand_of(db, "bo")}"
  })

  // There are six hands, with two choices in each.
  expect_even_spread(choices, kinds: 12)
}
