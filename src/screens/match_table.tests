import test_tabs { BrowserTab, css }
import server/scenarios { becomes_true, wait }
import ../../share/grid { at }
import ../main { play }
import ../party { Party, gather, start_match }

with scenarios, test_tabs

// Each row, such as "1 bo 5 6 11": the place, the name, each game's points and the total.
fn table_shown(tab: BrowserTab) -> List<Text> {
  List.filled_by(tab.count(css(".match tbody tr")), i => {
    cells = css(".match tbody tr:nth-child({i + 1}) :is(.place, .name, td:not(:first-child))")
    tab.texts(cells).join(" ")
  })
}

test "the table adds up the games, and the match goes to the highest total" {
  set_time_limit(2m)
  play(() => {
    first = start_match(["ann", "bo", "cy"])
    bo = first.tab(1)
    expect table_shown(bo).is_empty()
    third = first.play_games([[7, 5, 3], [2, 6, 9]]).go_on(0)
    after_two: List<Text> = ["1 cy 3 9 12", "2 bo 5 6 11", "3 ann 7 2 9"]
    bo.visit("/games/{third.id}")
    expect bo.is_visible("Insure a rack") and table_shown(bo) == after_two
    third.insure_all()
    expect becomes_true(2s, () => bo.is_visible("cy's turn")) and table_shown(bo) == after_two

    // Bo watches the last collapse, and is told nothing of it until it's over.
    third.play_for([6, 5, 2], turns: 30)
    expect becomes_true(2s, () => bo.is_visible("Mind the racks!"))
    wait(1s)
    expect table_shown(bo) == after_two and bo.is_visible("The match so far")
    bo.click("Skip")
    at_the_end: List<Text> = ["1 bo 5 6 5 16", "2 ann 7 2 6 15", "3 cy 3 9 2 14"]
    expect table_shown(bo) == at_the_end and bo.texts(css(".match mark")) == ["7", "6", "9"]
    expect bo.is_visible("ann wins game 3 with 6 points")
    expect bo.is_visible("You win the match with 16 points!")
    expect bo.is_visible("Play again") and not bo.is_visible("Next game")

    bo.click("Game 1")
    expect bo.is_visible("ann wins game 1 with 7 points") and table_shown(bo) == at_the_end
    expect bo.is_visible("Go to game 3") and not bo.is_visible("Play again")
  })
}

test "equal totals go by games won" {
  set_time_limit(2m)
  play(() => {
    cy = start_match(["ann", "bo", "cy"]).play_games([[7, 5, 3], [2, 6, 9], [6, 4, 2]]).tab(2)
    expect table_shown(cy) == ["1 ann 7 2 6 15", "2 bo 5 6 4 15", "3 cy 3 9 2 14"]
    expect cy.is_visible("ann wins the match with 15 points")
  })
}

test "the first game's points wait for its collapse, even in a hidden tab" {
  set_time_limit(2m)
  play(() => {
    first = start_match(["ann", "bo"])
    ann = first.tab(0)
    ann.hide()
    first.play_game([7, 5])
    _ = first.go_on(1)
    wait(1m)
    ann.show()
    expect ann.is_visible("Mind the racks!") and ann.count(css("table")) == 0
    expect becomes_true(10s, () => table_shown(ann) == ["1 ann 7 7", "2 bo 5 5"])
  })
}

test "a tab that was hidden for a whole match shows the first collapse beside the later games" {
  set_time_limit(2m)
  play(() => {
    first = start_match(["ann", "bo"])
    ann = first.tab(0)
    ann.hide()
    _ = first.play_games([[7, 5], [2, 6]])
    wait(1m)
    ann.show()
    expect ann.is_visible("Mind the racks!") and ann.is_visible("The match so far")
    expect table_shown(ann) == ["1 bo 6 6", "2 ann 2 2"]
    expect becomes_true(10s, () => ann.is_visible("You win game 1 with 7 points!"))
    expect ann.is_visible("bo wins the match with 11 points") and ann.is_visible("Go to game 2")
  })
}

test "two who are level share the match, and its rematch can be switched to one game" {
  set_time_limit(2m)
  play(() => {
    last = start_match(["ann", "bo"]).play_games([[7, 5], [5, 7]])
    (ann, bo) = (last.tab(0), last.tab(1))
    expect table_shown(bo) == ["1 ann 7 5 12", "1 bo 5 7 12"]
    expect bo.is_visible("ann and bo share the win in the match with 12 points")

    bo.click("Play again")
    expect bo.texts(css(".format [aria-pressed=true]")) == ["A match"]
    wait(2s)
    ann.click("Go to bo's rematch")
    expect ann.address() == bo.address() and ann.is_visible("A match")
    for label in ["One game", "Start the game"] { bo.click(label) }
    again = Party { id: bo.address().replace("/games/", ""), players: last.players.reversed() }
    again.insure_all()
    expect becomes_true(2s, () => bo.is_visible("Your turn")) and table_shown(bo).is_empty()
    again.play_for([4, 3], turns: 20)
    expect becomes_true(10s, () => bo.is_visible("You win with 4 points!"))
    expect bo.is_visible("Play again") and bo.count(css(".match, .order")) == 0
  })
}

test "six players and six games fit on a phone, with room for their names" {
  set_time_limit(3m)
  play(() => {
    names = ["ann", "bartholomew", "cy", "di", "ed", "florentina-wolfeschlegelsteinhausen"]
    party = gather(names).as_match()
    party.start(:pinwheel)

    // Nobody's crates fall, so everyone has two digits in every column.
    var latest = copy party
    for i in 0..6 {
      if i > 0 { latest = latest.go_on(i) }
      latest.insure_all()
      for _ in 0..60 { latest.play(:stack(at("B1"))) }
    }

    ann = latest.tab(0)
    ann.resize(360, 740)
    expect table_shown(ann) == names.map(name => "1 {name} 10 10 10 10 10 10 60")
    (card, table) = (ann.bounding_box(css(".match")), ann.bounding_box(css(".match table")))
    expect table.x + table.width <= card.x + card.width <= 360.0
    expect ann.bounding_box(css(".match .name", text: names[5])).width >= 64.0
  })
}
