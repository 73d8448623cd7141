// The example in README.md, a step at a time.
import test_tabs { css, open_tab }
import server/scenarios { becomes_true, wait }
import ../account { join_by_form }
import ../main { play }
import ./reading { ask, square }

with scenarios, test_tabs

test "a newcomer makes an account, plays a robot, and reads the scores" {
  set_time_limit(2m)
  play(() => {
    ann = open_tab("/")
    join_by_form(ann, "ann")
    for label in ["Set out the racks", "Stockroom", "Add a robot", "Start the game"] {
      ann.click(label)
      wait(1s)
    }

    offers = ann.texts(css(".offers button"))
    expect offers.size == 4
    for label in [offers[0], "Insure {offers[0]}"] { ann.click(label) }
    for round in 1..=10 {
      expect becomes_true(5s, () => ann.is_visible("Your turn"))
      if round == 1 { ann.click(square("B5")) } else { _ = ask(ann) }
      ann.click(css(".commit"))
    }

    expect becomes_true(20s, () => ann.is_visible("Play again"))
    expect ann.texts(css(".scores .name")).sorted() == ["Stax", "ann"]
    expect ann.has_text(css(".scores"), "Insured {offers[0]}, which")
  })
}
