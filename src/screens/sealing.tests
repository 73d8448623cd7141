// With "Hide" on, choosing ends at the press of "Insure", whatever becomes of the reply.
import test_server { NetworkMode, every_time }
import test_tabs { BrowserTab, css }
import server/scenarios { becomes_true, wait }
import ../main { play }
import ../seats { Party, gather }
import ../turns { under_way }
import ./hiding { expect_hidden, expect_shown }
import ./reading { racks_that, square }

with scenarios, test_tabs

// Ann has "Hide" on from an earlier game, and has yet to insure in this one.
fn choosing_with_hide_on() -> (Party, BrowserTab) {
  first = under_way(["ann", "bo"])
  first.tab(0).click("Hide")
  party = first.another()
  party.start()
  (party, party.tab(0))
}

fn expect_none_picked(tab: BrowserTab, rack: Str) {
  expect tab.count(css("main [aria-pressed=true], .warehouse .selected")) == 0
  expect not tab.has_text(css("body"), "Insure {rack}") and not tab.is_focused(square(rack))
}

test "a lost reply doesn't leave the insured rack picked" {
  play(() => {
    (party, ann) = choosing_with_hide_on()
    rack = party.shown(0).my_offers[1].name()
    ann.click(square(rack))
    ann.set_network(:lost_reply(every_time), only: "/_calls/")
    ann.click("Insure {rack}")
    expect party.shown(0).my_policy?.name() == rack
    for _ in 0..12 {
      expect_none_picked(ann, rack)
      wait(5s)
    }

    ann.set_network(:ok)
    expect becomes_true(1m, () => ann.is_visible("Your insurance is hidden"))
    expect_hidden(ann)
    ann.click("Show")
    expect_shown(ann, rack)
  })
}

test "if the press never arrives, she chooses again with nothing picked" {
  network = each(NetworkMode.lost_request(every_time), :offline)
  play(() => {
    (party, ann) = choosing_with_hide_on()
    offers = party.shown(0).my_offers.map(offer => offer.name())
    ann.click(square(offers[1]))
    ann.set_network(network, only: if network is :offline { "" } else { "/_calls/" })
    ann.click("Insure {offers[1]}")
    for _ in 0..12 {
      expect_none_picked(ann, offers[1])
      wait(5s)
    }

    ann.set_network(:ok)
    wait(1m)
    expect party.shown(0).my_policy is none and ann.is_disabled("Pick a rack")
    expect_none_picked(ann, offers[1])
    expect ann.texts(css(".offers button:enabled")) == offers and ann.is_focused(square("C3"))
    for label in [offers[0], "Insure {offers[0]}"] { ann.click(label) }
    expect_hidden(ann)
    expect party.shown(0).my_policy?.name() == offers[0]
  })
}

test "with Hide off, the rack stays picked until the reply, and after a failure" {
  play(() => {
    party = gather(["ann", "bo"])
    party.start()
    (ann, rack) = (party.tab(0), party.shown(0).my_offers[1].name())
    ann.click(square(rack))
    ann.set_network(:lost_request(every_time), only: "/_calls/")
    ann.click("Insure {rack}")
    for network in [NetworkMode.lost_request(every_time), :ok] {
      ann.set_network(network, only: "/_calls/")
      wait(50s)
      expect ann.texts(css(".offers [aria-pressed=true]")) == [rack]
      expect ann.attribute(square(rack), "aria-pressed") == "true"
      expect ann.is_focused("Insure {rack}")
    }

    ann.click("Insure {rack}")
    expect_shown(ann, rack)
  })
}
