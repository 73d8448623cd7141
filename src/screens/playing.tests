import test_tabs { css }
import server/scenarios { becomes_true, wait }
import ../../share/grid { at }
import ../main { play }
import ../party { gather, on_a_cross, under_way }
import ./reading { expect_no_draft, racks_shown, racks_that, square }

with scenarios, test_tabs

test "players stack and turn, and each sees the other's move and whose turn it is" {
  play(() => {
    party = under_way(["ann", "bo"])
    (ann, bo) = (party.tab(0), party.tab(1))
    bo.click(square("C3"))
    expect bo.is_visible("ann's turn") and not bo.is_visible("Stack on C3")
    expect bo.is_disabled("Lean north")

    ann.click(square("C3"))
    ann.click("Stack on C3")
    expect becomes_true(2s, () => bo.title() == "Your turn · Friday")
    wait(1s)
    bo.click("Lean north")
    bo.click("Turn C3 north")

    expect becomes_true(2s, () => ann.is_visible("Round 2 of 10"))
    expect racks_shown(ann).has("C3: 1 red, leans north, the forklift's, would fall")
    expect racks_that(ann, "would fall") == ["C2", "C3"]
    expect ann.texts(css(".log span")) == ["bo turned C3 north", "ann stacked on C3"]
    expect ann.texts(css(".log small")) == ["Round 1", "Round 1"]
    expect ann.texts(css("[aria-current=true] .name")) == ["ann"]
  })
}

test "a draft shows what it would topple, and isn't a move until it's made" {
  play(() => {
    party = under_way(["ann", "bo"])
    for name in ["E3", "E3", "C3", "E3"] { party.play(:stack(at(name))) }
    ann = party.tab(0)
    ann.click("Hide")
    expect ann.texts(css(".points")) == ["1 safe", "2 safe"]

    // With a second crate, C3 reaches E3, which comes down on E5 and the wall.
    ann.click(square("C3"))
    expect racks_that(ann, "would fall") == ["C3", "E3", "E5"]
    expect racks_shown(ann).has("E3: 1 red and 2 blue, leans south, would fall")
    expect ann.texts(css(".points")) == ["1 → 0 safe", "2 → 0 safe"]

    ann.click("Lean west")
    expect racks_that(ann, "would fall") == ["B3", "C3"]
    ann.click(square("C3"))
    expect racks_that(ann, "would fall") == ["C3"] and party.shown(0).moves.size == 4
  })
}

test "a draft goes between stacking and turning, and nothing of it is left for the next turn" {
  play(() => {
    party = under_way(["ann", "bo"])
    ann = party.tab(0)
    ann.click(square("B5"))
    for (press, command) in [
      ("Lean west", "Turn B5 west"), ("Stack a crate", "Stack on B5"),
      ("Lean west", "Turn B5 west"),
    ] {
      ann.click(press)
      expect ann.texts(css(".commit")) == [command]
    }

    ann.click("Turn B5 west")
    party.play(:turn(at("B5"), :south))
    expect becomes_true(2s, () => ann.is_visible("Pick a rack"))
    expect_no_draft(ann)
    ann.click(square("B5"))
    expect ann.texts(css(".commit")) == ["Stack on B5"]
  })
}

test "a rack that's picked while waiting stays picked, and is drafted as it leans by then" {
  play(() => {
    party = under_way(["ann", "bo"])
    bo = party.tab(1)
    bo.click(square("B5"))
    expect bo.is_visible("Rack B5") and bo.count(css(".commit")) == 0
    party.play(:turn(at("B5"), :west))
    expect becomes_true(2s, () => bo.texts(css(".commit")) == ["Stack on B5"])
    expect bo.attribute(square("B5"), "aria-pressed") == "true"
    expect bo.is_disabled("Lean west") and not bo.is_disabled("Lean north")
  })
}

test "the standings count a player's own insurance, and nobody else's" {
  play(() => {
    (party, anns, bos) = on_a_cross()
    party.play_to_the_brink(anns, bos)
    (ann, bo) = (party.tab(0), party.tab(1))
    expect ann.texts(css(".points")) == ["3 safe + 8 insured", "5 safe"]
    expect bo.texts(css(".points")) == ["3 safe", "5 safe"] and bo.is_visible("Round 10 of 10")
    ann.click("Hide")
    expect ann.texts(css(".points")) == ["3 safe", "5 safe"]
  })
}

test "a move is made once, whatever the network does" {
  play(() => {
    party = under_way(["ann", "bo"])
    ann = party.tab(0)
    ann.click(square("B2"))
    ann.set_network(each(:lost_request(1), :lost_reply(1), :repeat(5s)))
    ann.click("Stack on B2")
    wait(45s)
    expect party.shown(0).moves.size == 1 and ann.is_visible("bo's turn")
  })
}

test "a move that's overtaken by one from the player's other device is refused, with a reason" {
  play(() => {
    party = under_way(["ann", "bo"])
    laptop = party.tab(0)
    laptop.click(square("B2"))
    laptop.set_network(:late_request(1500ms))
    laptop.click("Stack on B2")
    for name in ["C3", "C3"] { party.play(:stack(at(name))) }
    expect becomes_true(5s, () => laptop.has_text(css("body"), "The game had moved on"))
    expect party.shown(0).moves.size == 2
  })
}

test "someone who is alone adds a robot, and plays against it" {
  play(() => {
    ann = gather(["ann"]).tab(0)
    for label in ["Stockroom", "Add a robot", "Add a robot", "Remove Stax", "Start the game"] {
      ann.click(label)
      wait(1s)
    }

    offer = ann.texts(css(".offers button"))[0]
    for label in [offer, "Insure {offer}"] { ann.click(label) }
    expect becomes_true(5s, () => ann.is_visible("Your turn"))
    ann.click(square("B2"))
    ann.click("Stack on B2")
    expect ann.is_visible("Tipsy's turn")
    expect becomes_true(5s, () => ann.is_visible("Round 2 of 10"))
  })
}

test "a player who is late gets a stand-in, and takes their seat back" {
  play(() => {
    party = under_way(["ann", "bo"])
    bo = party.tab(1)
    wait(110s)
    expect not bo.is_visible("Have a robot play for ann")
    expect becomes_true(20s, () => bo.is_visible("ann has taken more than 2 minutes."))
    wait(1s)
    bo.click("Have a robot play for ann")
    expect becomes_true(5s, () => bo.is_visible("Your turn")) and bo.is_visible("Away")

    ann = party.tab(0)
    ann.click("Take my seat back")
    expect not ann.is_visible("Away")
    ann.click("Let a robot play for me")
    ann.click("Step away")
    expect ann.is_visible("A robot is playing for you.")
  })
}

test "a hidden tab's title says when it's the player's turn" {
  play(() => {
    party = under_way(["ann", "bo"])
    bo = party.tab(1)
    bo.hide()
    party.play(:stack(at("C3")))
    expect becomes_true(20s, () => bo.title() == "Your turn · Friday")
  })
}
