// "Hide", which keeps a player's insurance off the screen.
import test_tabs { BrowserTab, css }
import server/scenarios { becomes_true }
import ../main { play }
import ../seats { gather }
import ../turns { on_a_cross, play_to_the_brink }
import ./reading { racks_that }

with scenarios, test_tabs

fn expect_hidden(tab: BrowserTab) {
  expect tab.is_visible("Your insurance is hidden") and tab.is_visible("Show")
  expect racks_that(tab, "insured").is_empty() and tab.count(css(".cover")) == 0
  expect not tab.has_text(css("main"), "insured")
}

fn expect_shown(tab: BrowserTab, rack: Str) {
  expect tab.is_visible("You've secretly insured {rack}") and tab.is_visible("Hide")
  expect racks_that(tab, "insured") == [rack] and tab.count(css(".cover")) == 1
}

test "Hide outlasts a reload and reaches a new tab, and so does Show" {
  play(() => {
    party = gather(["ann", "bo"])
    party.start()
    party.insure(0)
    ann = party.tab(0)
    ann.click("Hide")
    ann.reload()
    expect_hidden(ann)
    expect_hidden(party.tab(0))

    ann.click("Show")
    ann.reload()
    expect_shown(ann, party.shown(0).my_offers[0].name())
  })
}

test "after a reload, the standings still leave out insurance that's hidden" {
  play(() => {
    (party, anns, bos) = on_a_cross()
    play_to_the_brink(party, anns, bos)
    ann = party.tab(0)
    ann.click("Hide")
    ann.reload()
    expect_hidden(ann)
    expect ann.texts(css(".points")) == ["3 safe", "5 safe"]

    ann.click("Show")
    ann.reload()
    expect_shown(ann, anns.name())
    expect ann.texts(css(".points")) == ["3 safe + 8 insured", "5 safe"]
  })
}

test "Hide covers the next game too, but not its offers or its crash" {
  set_time_limit(2m)
  play(() => {
    first = gather(["ann", "bo"])
    first.start()
    first.insure(0)
    first.tab(0).click("Hide")

    second = first.another()
    second.start()
    (ann, offered) = (second.tab(0), second.shown(0).my_offers.map(offer => offer.name()))
    expect ann.texts(css(".offers button")) == offered
    expect racks_that(ann, "offered to you").sorted() == offered
    for label in [offered[1], "Insure {offered[1]}"] { ann.click(label) }
    expect_hidden(ann)

    second.insure(1)
    for _ in 0..20 { second.play(:stack(second.shown(0).my_offers[0])) }
    expect becomes_true(15s, () => racks_that(ann, "insured by red") == [offered[1]])
    expect racks_that(ann, "insured by blue") == [second.shown(1).my_offers[0].name()]
  })
}
