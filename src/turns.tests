import tasks
import server/scenarios { kill, start }
import ../share/grid { Direction, Square, at }
import ../share/scoring { Score }
import ./account { joined }
import ./main { play }
import ./seats { Party, gather }
import ./setup
import ./insurance
import ./results

with scenarios

// A game on the Stockroom floor, in which everyone has insured.
pub fn under_way(names: [Str]) -> Party {
  party = gather(names)
  party.start()
  for seat in 0..names.size { party.insure(seat) }
  party
}

fn stack_c3(party: Party, turn: Int) -> calls.ExportCall<()> {
  Server.turns.take_turn(party.id, turn, :stack(at("C3")))
}

test "nobody moves before everyone has insured" {
  play(() => {
    party = gather(["ann", "bo"])
    expect party.play(:stack(at("C3"))) fails e and e.message == "The game hasn't started yet."
    party.start()
    party.insure(0)
    expect party.play(:stack(at("C3"))) fails e and e.message.contains("until everyone has insured")
  })
}

test "a move out of turn, from an old screen or from a stranger is refused" {
  play(() => {
    party = under_way(["ann", "bo"])
    (ann, bo) = (party.players[0], party.players[1])
    expect bo.send(stack_c3(party, 0)) fails e and e.message == "It's ann's turn."
    expect joined("mal").send(stack_c3(party, 0)) fails e and e.kind is :not_found
    ann.send(stack_c3(party, 0))
    expect ann.send(stack_c3(party, 1)) fails e and e.message == "It's bo's turn."
    bo.send(stack_c3(party, 1))
    expect ann.send(stack_c3(party, 0)) fails e and e.message.starts_with("The game had moved on")
    expect party.shown(0).moves.size == 2
  })
}

test "a move that would do nothing is refused, and the turn isn't lost" {
  play(() => {
    party = under_way(["ann", "bo"])
    expect party.play(:stack(at("A1"))) fails e and e.message == "There's no rack on A1."
    expect party.play(:turn(at("C3"), :east)) fails e and e.message == "C3 already leans that way."
    party.play(:turn(at("C3"), :west))
    party.play(:turn(at("C3"), :east))
  })
}

test "a player who presses in four tabs at once moves once" {
  play(() => {
    party = under_way(["ann", "bo"])
    simulate(only: [], () => {
      replies = tasks.map_index(4, _ => party.players[0].post_call(stack_c3(party, 0)))
      expect replies.count(reply => reply.status() == 200) == 1 and party.shown(1).moves.size == 1
    })
  })
}

test "a move is saved once, even if the server crashes or its disk fails" {
  play(() => {
    party = under_way(["ann", "bo"])
    same_call = party.players[0].with_header("idempotency-key", "first-move")
    _ = simulate(() => same_call.post_call(stack_c3(party, 0)))
    same_call.send(stack_c3(party, 0))
    expect party.shown(1).moves.size == 1
  })
}

// A game of two on a cross. The forklift's rack is C3, which leans north, and each of the other
// four is two squares from it and leans away. Returns the racks that Ann and Bo have insured too.
pub fn on_a_cross() -> (Party, Square, Square) {
  party = gather(["ann", "bo"])
  for (name, lean) in cross {
    party.players[0].send(Server.setup.place_rack(party.id, at(name), lean))
  }

  party.players[0].send(Server.setup.aim_forklift(party.id, at("C3")))
  party.players[0].send(Server.insurance.start(party.id))

  // Ann avoids C1, so that she always has to turn C3 toward her rack.
  anns = party.shown(0).my_offers.first_where(square => square != at("C1")) else never
  party.players[0].send(Server.insurance.insure(party.id, anns))
  party.insure(1)
  (party, anns, party.shown(1).my_offers[0])
}

const cross: [(Str, Direction)] = [
  ("C3", :north), ("C1", :north), ("E3", :east), ("C5", :south), ("A3", :west),
]

// All but the last move of a game on the cross. With Bo's last crate on his own rack:
// - C3 has 1 of Ann's and 1 of Bo's. It falls, and just reaches Ann's rack.
// - Ann's rack has 5 of hers and 3 of his, and falls, so it pays her 8.
// - Bo's has 3 of hers and 6 of his, and stands. That makes 11 for Ann, and 6 for Bo.
pub fn play_to_the_brink(party: Party, anns: Square, bos: Square) {
  toward = Direction.all.first_where(way => at("C3").steps_to(anns, way) is not none) else never
  anns_moves = [Move.turn(at("C3"), toward), Move.stack(at("C3"))]
    + List.filled(5, Move.stack(anns))
    + List.filled(3, Move.stack(bos))
  bos_moves =
    [Move.stack(at("C3"))] + List.filled(3, Move.stack(anns)) + List.filled(5, Move.stack(bos))
  for round, move in anns_moves {
    party.play(move)
    if bos_moves.get(round) is some(reply) { party.play(reply) }
  }
}

test "the twentieth move brings the crash, and the scores outlast a restart" {
  play(() => {
    (party, anns, bos) = on_a_cross()
    play_to_the_brink(party, anns, bos)
    kill()
    start([])
    expect party.shown(0).stage is :playing and party.shown(0).outcomes.is_empty()

    party.play(:stack(bos))
    kill()
    start([])
    expect party.shown(1).outcomes == [
      results.Outcome { seat: 0, insured: anns, score: Score { standing: 3, payout: 8 }, place: 1 },
      results.Outcome { seat: 1, insured: bos, score: Score { standing: 6, payout: 0 }, place: 2 },
    ]
    expect party.play(:stack(bos)) fails e and e.message.contains("the game is over")
  })
}
