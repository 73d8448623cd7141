// With "Hide" on, choosing ends at the press of "Insure", whatever becomes of the reply.
import test_server { NetworkMode, every_time }
import test_tabs { BrowserTab, css }
import server/scenarios { becomes_true, wait }
import ../../share/grid
import ../main { play }
import ../party { Party, gather, under_way }
import ./reading { expect_hidden, expect_shown, racks_shown, racks_that, square }

with scenarios, test_tabs

// Ann has "Hide" on from an earlier game, and has yet to insure in this one.
fn choosing_with_hide_on() -> (Party, BrowserTab) {
  first = under_way(["ann", "bo"])
  first.tab(0).click("Hide")
  party = first.another()
  party.start()
  (party, party.tab(0))
}

fn expect_none_picked(tab: BrowserTab, rack: Str) {
  expect tab.count(css("main [aria-pressed=true], .warehouse .selected")) == 0
  expect not tab.has_text(css("body"), "Insure {rack}") and not tab.is_focused(square(rack))
}

test "a lost reply doesn't leave the insured rack picked" {
  play(() => {
    (party, ann) = choosing_with_hide_on()
    rack = party.shown(0).my_offers[1].name()
    ann.click(square(rack))
    ann.set_network(:lost_reply(every_time), only: "/_calls/")
    ann.click("Insure {rack}")
    expect party.shown(0).my_policy?.name() == rack
    for _ in 0..12 {
      expect_none_picked(ann, rack)
      wait(5s)
    }

    ann.set_network(:ok)
    expect becomes_true(1m, () => ann.is_visible("Your insurance is hidden"))
    expect_hidden(ann)
    ann.click("Show")
    expect_shown(ann, rack)
  })
}

test "if the press never arrives, she chooses again with nothing picked" {
  network = each(NetworkMode.lost_request(every_time), :offline)
  play(() => {
    (party, ann) = choosing_with_hide_on()
    offers = party.shown(0).my_offers.map(offer => offer.name())
    ann.click(square(offers[1]))
    ann.set_network(network, only: if network is :offline { "" } else { "/_calls/" })
    ann.click("Insure {offers[1]}")
    for _ in 0..12 {
      expect_none_picked(ann, offers[1])
      wait(5s)
    }

    ann.set_network(:ok)
    wait(1m)
    expect party.shown(0).my_policy is none and ann.is_disabled("Pick a rack")
    expect_none_picked(ann, offers[1])
    expect ann.texts(css(".offers button:enabled")) == offers and ann.is_focused(square("C3"))
    for label in [offers[0], "Insure {offers[0]}"] { ann.click(label) }
    expect_hidden(ann)
    expect party.shown(0).my_policy?.name() == offers[0]
  })
}

test "with Hide off, the rack stays picked until the reply, and after a failure" {
  play(() => {
    party = gather(["ann", "bo"])
    party.start()
    (ann, rack) = (party.tab(0), party.shown(0).my_offers[1].name())
    ann.click(square(rack))
    ann.set_network(:lost_request(every_time), only: "/_calls/")
    ann.click("Insure {rack}")
    for network in [NetworkMode.lost_request(every_time), :ok] {
      ann.set_network(network, only: "/_calls/")
      wait(50s)
      expect ann.texts(css(".offers [aria-pressed=true]")) == [rack]
      expect ann.attribute(square(rack), "aria-pressed") == "true"
      expect ann.is_focused("Insure {rack}")
    }

    ann.click("Insure {rack}")
    expect_shown(ann, rack)
  })
}

test "if a stand-in insures for her, the offer that she had picked isn't left on the screen" {
  play(() => {
    (party, ann) = choosing_with_hide_on()
    offers = party.shown(0).my_offers.map(offer => offer.name())
    for press in [square(offers[1]), "Let a robot play for me", "Step away"] { ann.click(press) }
    wait(5s)
    expect_hidden(ann)
    expect_none_picked(ann, offers[1])
    expect racks_that(ann, "offered").is_empty() and ann.count(css(".offer, .faded")) == 0

    ann.click("Show")
    insured = party.shown(0).my_policy?.name() else never
    expect offers.has(insured)
    expect_shown(ann, insured)
  })
}

// ## What an onlooker can tell

// A row of five has six hands of two offers, so it takes at most seven games to repeat one.
fn dealt_alike(first: Party) -> List<Party> {
  var games = List<Party>()
  loop {
    party = first.another()
    party.start_on_a_row()
    offers = party.shown(0).my_offers
    if games.first_where(it => it.shown(0).my_offers == offers) is some(earlier) {
      return [earlier, party]
    }

    games.push(party)
  }
}

// All that the page says, how it draws each rack and offer, and where the keyboard's place is.
fn seen(tab: BrowserTab) -> Text {
  var facts = racks_shown(tab) + [tab.title(), tab.screen(), "{tab.count(css("main *"))} elements"]
  for state in [":focus", ":disabled", "[aria-pressed=true]", "[tabindex='0']"] {
    facts += tab.texts(css("button{state}"))
    for place in grid.squares()[..5] {
      if tab.count(css("#at-{place.column}-0{state}")) > 0 { facts.push("{place.name()}{state}") }
    }
  }

  facts.join("\n")
}

type Way = board | offer_button | keyboard | second_thoughts

fn press_insure(tab: BrowserTab, way: Way, rack: Str, other: Str) {
  match way {
    :board => tab.click(square(rack))
    :offer_button => tab.click(rack)
    :keyboard => tab.press_in(square(rack), "enter")
    :second_thoughts => for target in [square(other), rack] { tab.click(target) }
  }

  if way is :keyboard { tab.press_in("Insure {rack}", "enter") } else { tab.click("Insure {rack}") }
}

// Ann insures a different rack in each game, and from the press on she does the same in both.
test "from the press on, the screen is the same whichever rack was picked" {
  set_time_limit(5m)
  way = Way.all[each(0..Way.all.size)]
  network = each(NetworkMode.late_reply(1500ms), :lost_reply(every_time), :lost_request(every_time))
  play(() => {
    first = under_way(["ann", "bo"])
    first.tab(0).click("Hide")
    games = dealt_alike(first)
    var films = List<List<Text>>()
    wait(3m)  // so that Bo is out of time in both
    for nth, party in games {
      (ann, offers) = (party.tab(0), party.shown(0).my_offers.map(offer => offer.name()))
      ann.set_network(network, only: "/_calls/")
      press_insure(ann, way, offers[nth], offers[1 - nth])
      var film: List<Text> = [seen(ann)]
      ann.click(square(offers[0]))
      for pause in [0s, 5s, 55s] {
        wait(pause)
        film.push(seen(ann))
      }

      ann.set_network(:ok)
      wait(1m)
      film.push(seen(ann))
      films.push(film.map(frame => frame.replace(party.id, "")))
      ann.close()
    }

    for i, frame in films[0] { expect frame == films[1][i] }
  })
}
