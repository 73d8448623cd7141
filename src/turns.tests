import tasks
import server/scenarios { kill, start }
import ../share/grid { Direction, Square, at }
import ../share/scoring { Score }
import ./account { joined }
import ./main { play }
import ./party { Party, gather, on_a_cross, under_way }
import ./results

with scenarios

fn stack_c3(party: Party, turn: Int) -> calls.ExportCall<()> {
  Server.turns.take_turn(party.id, turn, :stack(at("C3")))
}

test "nobody moves before everyone has insured" {
  play(() => {
    party = gather(["ann", "bo"])
    expect party.play(:stack(at("C3"))) fails e and e.message == "The game hasn't started yet."
    party.start()
    party.insure(0)
    expect party.play(:stack(at("C3"))) fails e and e.message.contains("until everyone has insured")
  })
}

test "a move out of turn, from an old screen or from a stranger is refused" {
  play(() => {
    party = under_way(["ann", "bo"])
    (ann, bo) = (party.players[0], party.players[1])
    expect bo.send(stack_c3(party, 0)) fails e and e.message == "It's ann's turn."
    expect joined("mal").send(stack_c3(party, 0)) fails e and e.kind is :not_found
    ann.send(stack_c3(party, 0))
    expect ann.send(stack_c3(party, 1)) fails e and e.message == "It's bo's turn."
    bo.send(stack_c3(party, 1))
    expect ann.send(stack_c3(party, 0)) fails e and e.message.starts_with("The game had moved on")
    expect party.shown(0).moves.size == 2
  })
}

test "a move that would do nothing is refused, and the turn isn't lost" {
  play(() => {
    party = under_way(["ann", "bo"])
    expect party.play(:stack(at("A1"))) fails e and e.message == "There's no rack on A1."
    expect party.play(:turn(at("C3"), :east)) fails e and e.message == "C3 already leans that way."
    party.play(:turn(at("C3"), :west))
    party.play(:turn(at("C3"), :east))
  })
}

test "a player who presses in four tabs at once moves once" {
  play(() => {
    party = under_way(["ann", "bo"])
    simulate(only: [], () => {
      replies = tasks.map_index(4, _ => party.players[0].post_call(stack_c3(party, 0)))
      expect replies.count(reply => reply.status() == 200) == 1 and party.shown(1).moves.size == 1
    })
  })
}

test "a move is saved once, even if the server crashes or its disk fails" {
  play(() => {
    party = under_way(["ann", "bo"])
    same_call = party.players[0].with_header("idempotency-key", "first-move")
    _ = simulate(() => same_call.post_call(stack_c3(party, 0)))
    same_call.send(stack_c3(party, 0))
    expect party.shown(1).moves.size == 1
  })
}

test "the twentieth move brings the crash, and the scores outlast a restart" {
  play(() => {
    (party, anns, bos) = on_a_cross()
    party.play_to_the_brink(anns, bos)
    kill()
    start([])
    expect party.shown(0).stage is :playing and party.shown(0).outcomes.is_empty()

    party.play(:stack(bos))
    kill()
    start([])
    expect party.shown(1).outcomes == [
      results.Outcome { seat: 0, insured: anns, score: Score { standing: 3, payout: 8 }, place: 1 },
      results.Outcome { seat: 1, insured: bos, score: Score { standing: 6, payout: 0 }, place: 2 },
    ]
    expect party.play(:stack(bos)) fails e and e.message.contains("the game is over")
  })
}
