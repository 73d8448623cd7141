// "Suggest a move".
import test_tabs { BrowserTab, css }
import server/scenarios { becomes_true, wait }
import ../../share/grid { at }
import ../../share/moves { Move }
import ../insurance
import ../main { play }
import ../party { Party, down_a_row, gather, start_match, under_way }
import ../stand_ins
import ./reading { ask, expect_no_draft, racks_shown, racks_that, square, suggested }

with scenarios, test_tabs

// Whoever moves first has a crate on E3, which C3 now reaches. The other has three on C5.
fn threaten_e3(party: Party) {
  for seat in 0..2 {
    offer = party.shown(seat).my_offers.first_where(it => it != at("E3") and it != at("C5"))
    party.players[seat].send(Server.insurance.insure(party.id, offer else never))
  }

  for name in ["E3", "C5", "C3", "C5", "C3", "C5"] { party.play(:stack(at(name))) }
}

test "only the player whose turn it is can ask, and the suggestion is a draft until it's made" {
  play(() => {
    party = gather(["ann", "bo"])
    party.start()
    (ann, bo) = (party.tab(0), party.tab(1))
    for seat in 0..2 {
      expect not ann.is_visible("Suggest a move") and not bo.is_visible("Suggest a move")
      party.insure(seat)
      wait(2s)
    }

    expect ann.is_visible("Suggest a move") and not bo.is_visible("Suggest a move")
    expect ann.count(css("[aria-label='Your move'] [role=status]")) == 1 and suggested(ann) == ""
    before = (bo.screen(), bo.received_text(), party.shown(0))
    expect ask(ann) == "Suggested: stack on B2, for 1 point" and ann.is_focused("Suggest a move")
    expect racks_that(ann, "1 red") == ["B2"] and ann.is_visible("Rack B2")
    wait(2s)
    expect (bo.screen(), bo.received_text(), party.shown(0)) == before
    expect ann.is_visible("Your turn")

    ann.click("Stack on B2")
    expect party.shown(1).moves == [Move.stack(at("B2"))] and not ann.is_visible("Suggest a move")
    expect_no_draft(ann)
    party.play(:stack(at("E5")))
    expect becomes_true(2s, () => ann.is_visible("Suggest a move"))
    expect_no_draft(ann)
    expect ask(ann) == "Suggested: stack on B2, for 2 points"
  })
}

test "a suggestion replaces the player's draft, and they can still make another move" {
  play(() => {
    party = gather(["ann", "bo"])
    party.start()
    threaten_e3(party)
    ann = party.tab(0)
    ann.click(square("B5"))
    for _ in 0..2 {
      expect ask(ann) == "Suggested: turn C3 south, for 1 point"
      expect ann.texts(css(".commit")) == ["Turn C3 south"]
      expect racks_that(ann, "would fall") == ["C3", "B5", "C5"]
      expect racks_shown(ann).any(label => label.starts_with("B5: empty"))
    }

    ann.click(square("B3"))
    expect suggested(ann) == ""
    ann.click("Stack on B3")
    expect party.shown(1).moves[6..] == [Move.stack(at("B3"))]
  })
}

test "the line stays until a press changes the draft" {
  (press, draft) = each(
    (Text("Lean south"), "Turn C3 south"),
    (Text("Lean west"), "Turn C3 west"),
    (Text("Stack a crate"), "Stack on C3"),
    (square("C3"), ""),
    (square("A1"), ""),
  )

  play(() => {
    party = gather(["ann", "bo"])
    party.start()
    threaten_e3(party)
    ann = party.tab(0)
    line = ask(ann)
    ann.click(press)
    expect ann.texts(css(".commit")).join("") == draft
    expect suggested(ann) == if press == "Lean south" { line[..] } else { "" }
  })
}

test "a suggestion counts the player's own payout" {
  play(() => {
    (party, anns) = down_a_row()
    (ann, bo) = (party.tab(0), party.tab(1))
    expect ask(ann) == "Suggested: stack on {anns}, for 5 points"
    ann.click("Stack on {anns}")
    expect becomes_true(2s, () => bo.is_visible("Your turn"))
    expect ask(bo) == "Suggested: turn A1 north, for 4 points"
    bo.click("Turn A1 north")
    expect party.shown(0).moves.last() == Move.turn(at("A1"), :north)
  })
}

test "in a later game of a match, a suggestion goes by the player's own color" {
  set_time_limit(2m)
  play(() => {
    first = start_match(["ann", "bo"])
    first.play_game([7, 5])
    expect not first.tab(0).is_visible("Suggest a move")
    second = first.go_on(0)
    threaten_e3(second)
    expect ask(second.tab(1)) == "Suggested: turn C3 south, for 1 point"
  })
}

test "asking doesn't restart the clock, and a stand-in takes the suggestion away" {
  play(() => {
    party = under_way(["ann", "bo"])
    (ann, bo) = (party.tab(0), party.tab(1))
    wait(89s)
    expect ask(ann) == "Suggested: stack on B2, for 1 point"
    wait(30s)
    expect becomes_true(3s, () => bo.is_visible("Have a robot play for ann"))
    wait(1s)
    bo.click("Have a robot play for ann")
    expect becomes_true(2s, () => ann.is_visible("A robot is playing for you."))
    expect not ann.is_visible("Suggest a move")
    expect_no_draft(ann)
  })
}

test "a suggestion doesn't come back with the seat, even in the same turn" {
  play(() => {
    party = under_way(["ann", "bo"])
    ann = party.tab(0)
    ann.click("Suggest a move")
    party.players[0].send(Server.stand_ins.hand_over(party.id, 0))
    expect becomes_true(500ms, () => not ann.is_visible("Suggest a move"))
    party.players[0].send(Server.stand_ins.take_back(party.id))
    expect becomes_true(500ms, () => ann.is_visible("Suggest a move"))
    expect party.shown(0).moves.is_empty()
    expect_no_draft(ann)
  })
}

test "asking needs no server, and a suggestion doesn't outlast a round that the page missed" {
  play(() => {
    party = under_way(["ann", "bo"])
    ann = party.tab(0)
    ann.set_network(:offline)
    expect ask(ann) == "Suggested: stack on B2, for 1 point"
    for _ in 0..2 { party.play(:stack(at("E5"))) }
    ann.set_network(:ok)
    expect becomes_true(40s, () => ann.is_visible("Round 2 of 10"))
    expect_no_draft(ann)
  })
}

test "a late reply to the last move doesn't take away a suggestion for the next" {
  play(() => {
    party = under_way(["ann", "bo"])
    ann = party.tab(0)
    ann.click(square("B2"))
    ann.set_network(:late_reply(8s), only: "/_calls/turns/")
    ann.click("Stack on B2")
    expect becomes_true(1s, () => party.shown(0).moves.size == 1)
    party.play(:stack(at("E5")))
    expect becomes_true(4s, () => ann.is_visible("Round 2 of 10"))
    line = ask(ann)
    wait(10s)
    expect line == "Suggested: stack on B2, for 2 points" and suggested(ann) == line
  })
}

test "on a phone, the button and the line fit, and asking doesn't move the button" {
  set_time_limit(2m)
  play(() => {
    party = gather(["ann", "bo"])
    party.start()
    threaten_e3(party)
    ann = party.tab(0)
    ann.resize(320, 1000)
    ann.click("Hide")
    before = ann.bounding_box("Suggest a move")
    expect ask(ann).starts_with("Suggested: turn C3 south")
    expect ann.bounding_box("Suggest a move") == before
    expect not before.overlaps(ann.bounding_box(css(".adviser [role=status]")))
    expect not ann.overflows_horizontally(css("html"))
    expect not ann.overflows_horizontally(css(".adviser"))
  })
}
