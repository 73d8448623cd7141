import test_tabs { BrowserTab, css }
import server/scenarios { becomes_true, wait }
import ../../share/grid { at }
import ../main { play }
import ../party { start_match }
import ./reading { racks_shown, racks_that, square }

with scenarios, test_tabs

fn order_shown(tab: BrowserTab) -> Text {
  tab.texts(css("[aria-label='Order of play'] li")).join(" ")
}

test "each game shows its number and its order of play, and everyone keeps their color" {
  set_time_limit(2m)
  play(() => {
    var party = start_match(["ann", "bo", "cy"])
    for i, (order, color) in [
      ("ann bo cy", "red"), ("bo cy ann", "blue"), ("cy ann bo", "yellow"),
    ] {
      if i > 0 { party = party.go_on(0) }
      (ann, first) = (party.tab(0), order.cut(' ').0)
      expect ann.is_visible("Game {i + 1} of 3") and order_shown(ann) == order
      expect ann.texts(css("[aria-label=Players] .name")).join(" ") == order

      party.insure_all()
      wait(2s)
      expect ann.is_visible(if i == 0 { "Your turn" } else { "{first}'s turn" })
      expect ann.texts(css(".players [aria-current=true] .name")) == [first]
      party.play(:stack(at("E5")))
      wait(2s)
      expect racks_that(ann, "1 {color}") == ["E5"] and order_shown(ann) == order
      expect ann.texts(css(".log span")) == ["{first} stacked on E5"]
      ann.close()

      // Only Ann stacks on B5.
      party.play_for([10, 0, 0], turns: 30)
      bo = party.tab(1)
      expect racks_that(bo, ": {if i == 0 { 9 } else { 10 }} red, leans") == ["B5"]
      expect bo.is_visible("Game {i + 1} of 3") and order_shown(bo) == order
      bo.close()
    }
  })
}

test "one player goes on to the next game, and the others stay with the crash until they follow" {
  set_time_limit(2m)
  play(() => {
    first = start_match(["ann", "bo", "cy"])
    first.insure_all()
    first.play(:turn(at("C3"), :north))
    first.play_for([8, 5, 3], turns: 30)
    (ann, cy) = (first.tab(0), first.tab(2))
    expect cy.is_visible("ann wins game 1 with 7 points") and not cy.is_visible("Play again")
    cy.focus("Next game")
    ann.click("Next game")
    expect ann.is_visible("Game 2 of 3") and ann.is_visible("Insure a rack")
    expect racks_shown(ann).all(label => label.contains("empty"))
    expect racks_shown(ann).has("C3: empty, leans east, the forklift's")
    expect becomes_true(2s, () => cy.is_visible("Go to game 2"))
    expect cy.is_visible("Game 1 of 3") and cy.is_focused("Go to game 2")
    expect not cy.is_visible("Let a robot play for me")
    ann.close()

    second = first.go_on(1)
    second.play_game([2, 6, 9])
    wait(2s)
    cy.click("Go to game 2")
    expect cy.is_visible("You win game 2 with 9 points!") and cy.is_visible("Next game")
    expect second.shown(2).latest_number == 2
  })
}

test "between games, a player can step away and take their seat back, without losing the focus" {
  set_time_limit(2m)
  play(() => {
    first = start_match(["ann", "bo"])
    first.play_game([7, 5])
    bo = first.tab(1)
    for label in ["Let a robot play for me", "Step away"] { bo.press_in(label, "enter") }
    expect first.shown(0).players[1].control is :stand_in
    wait(1s)
    expect bo.is_focused("Take my seat back")
    bo.press("enter")
    expect bo.is_focused("Let a robot play for me")
    expect first.go_on(0).shown(0).players[1].control is :person
  })
}

test "in a later game, the keyboard goes back to the player's own last square" {
  set_time_limit(2m)
  play(() => {
    first = start_match(["ann", "bo"])
    first.play_game([7, 5])
    second = first.go_on(0)
    second.insure_all()
    bo = second.tab(1)
    bo.press_in(square("B2"), "enter")
    wait(1s)
    bo.press_in("Stack on B2", "enter")
    expect bo.is_focused(square("B2"))
  })
}

test "a tab that's hidden on the crash says that the next game has started, until it's looked at" {
  set_time_limit(2m)
  play(() => {
    first = start_match(["ann", "bo"])
    first.play_game([7, 5])
    (ann, bo) = (first.tab(0), first.tab(1))
    usual = "You win game 1 with 7 points! · Friday"
    ann.hide()
    wait(10m)
    expect ann.title() == usual
    bo.click("Next game")
    expect becomes_true(30s, () => ann.title() == "Game 2 has started · Friday")
    wait(1m)
    expect ann.title() == "Game 2 has started · Friday"

    ann.show()
    expect ann.title() == usual and ann.is_visible("Game 1 of 2") and ann.is_visible("Go to game 2")
    ann.hide()
    wait(1m)
    expect ann.title() == usual
  })
}

test "a tab that was hidden before the crash says so too, and still has the collapse to show" {
  set_time_limit(2m)
  pause = each(0s, 1m)
  play(() => {
    first = start_match(["ann", "bo"])
    first.insure_all()
    first.play_for([7, 5], turns: 19)
    ann = first.tab(0)
    ann.hide()
    first.play_for([7, 5], turns: 20)
    wait(pause)
    _ = first.go_on(1)
    expect becomes_true(30s, () => ann.title() == "Game 2 has started · Friday")

    ann.show()
    expect ann.title() == "Mind the racks! · Friday" and racks_that(ann, "fell").is_empty()
    expect becomes_true(10s, () => ann.is_visible("Go to game 2"))
  })
}

test "a hidden tab's title only tells of a game that started since the player last looked" {
  set_time_limit(2m)
  play(() => {
    first = start_match(["ann", "bo", "cy"])
    first.play_game([8, 5, 3])
    ann = first.tab(0)
    second = first.go_on(1)
    expect becomes_true(2s, () => ann.is_visible("Go to game 2"))
    ann.hide()
    second.play_game([2, 6, 9])
    wait(1m)
    expect ann.title() == "You win game 1 with 8 points! · Friday"
    _ = second.go_on(1)
    expect becomes_true(30s, () => ann.title() == "Game 3 has started · Friday")
  })
}

test "a hidden tab still tells of the next game after an outage" {
  set_time_limit(2m)
  outage = each(20s, 50s, 5m)
  play(() => {
    first = start_match(["ann", "bo"])
    first.play_game([7, 5])
    ann = first.tab(0)
    ann.hide()
    ann.set_network(:offline)
    wait(outage)
    ann.set_network(:ok)
    _ = first.go_on(1)
    expect becomes_true(30s, () => ann.title() == "Game 2 has started · Friday")
  })
}
