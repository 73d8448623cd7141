import test_tabs { css }
import server/scenarios { becomes_true, wait }
import ../main { play }
import ../party { gather }
import ./reading { racks_shown, racks_that, square }

with scenarios, test_tabs

test "the host is told what's missing, and then starts the game for everyone" {
  play(() => {
    party = gather(["ann", "bo"])
    (ann, bo) = (party.tab(0), party.tab(1))
    ann.click(square("A1"))
    expect ann.is_disabled("Start the game") and not bo.is_visible("Start the game")
    expect ann.is_visible("Pick the rack that the forklift will bump.")
    ann.click("Stockroom")
    ann.click("Replace")
    ann.click("Start the game")
    expect becomes_true(2s, () => bo.is_visible("Insure a rack"))
    expect bo.is_visible("After 10 rounds, the forklift bumps C3")
  })
}

test "a player insures one of their offers, and the others see only that they have" {
  play(() => {
    party = gather(["ann", "bo"])
    party.start()
    (ann, bo) = (party.tab(0), party.tab(1))
    offered = party.shown(1).my_offers.map(offer => offer.name())
    expect bo.texts(css(".offers button")) == offered
    expect racks_that(bo, "offered to you").sorted() == offered

    bo.click(square("C3"))
    expect bo.is_disabled("Pick a rack")
    bo.click(square(offered[2]))
    bo.click("Insure {offered[2]}")
    expect bo.is_visible("You've secretly insured {offered[2]}")
    expect racks_that(bo, "insured by blue") == [offered[2]]
    expect becomes_true(2s, () => ann.texts(css(".players .status")) == ["Choosing", "Insured"])
    expect racks_that(ann, "insured").is_empty()

    bo.click("Hide")
    expect bo.is_visible("Your insurance is hidden") and racks_that(bo, "insured").is_empty()
  })
}
