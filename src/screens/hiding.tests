// "Hide", which keeps a player's insurance off the screen.
import test_tabs { BrowserTab, css, open_tab, role }
import server/scenarios { becomes_true, wait }
import ../account { sign_in_by_form }
import ../main { play }
import ../party { Party, down_a_row, gather, on_a_cross, under_way }
import ./reading {
  ask, expect_hidden, expect_no_draft, expect_shown, racks_that, square, suggested,
}

with scenarios, test_tabs

test "Hide outlasts a reload and reaches a new tab, and so does Show" {
  play(() => {
    party = gather(["ann", "bo"])
    party.start()
    party.insure(0)
    ann = party.tab(0)
    ann.click("Hide")
    ann.reload()
    expect_hidden(ann)
    expect_hidden(party.tab(0))

    ann.click("Show")
    ann.reload()
    expect_shown(ann, party.shown(0).my_offers[0].name())
  })
}

test "after a reload, the standings still leave out insurance that's hidden" {
  play(() => {
    (party, anns, bos) = on_a_cross()
    party.play_to_the_brink(anns, bos)
    ann = party.tab(0)
    ann.click("Hide")
    ann.reload()
    expect_hidden(ann)
    expect ann.texts(css(".points")) == ["3 safe", "5 safe"]

    ann.click("Show")
    ann.reload()
    expect_shown(ann, anns.name())
    expect ann.texts(css(".points")) == ["3 safe + 8 insured", "5 safe"]
  })
}

test "Hide covers the next game too, but not its offers or its crash" {
  set_time_limit(2m)
  play(() => {
    first = gather(["ann", "bo"])
    first.start()
    first.insure(0)
    first.tab(0).click("Hide")

    second = first.another()
    second.start()
    (ann, offered) = (second.tab(0), second.shown(0).my_offers.map(offer => offer.name()))
    expect ann.texts(css(".offers button")) == offered
    expect racks_that(ann, "offered to you").sorted() == offered
    for label in [offered[1], "Insure {offered[1]}"] { ann.click(label) }
    expect_hidden(ann)

    second.insure(1)
    for _ in 0..20 { second.play(:stack(second.shown(0).my_offers[0])) }
    expect becomes_true(15s, () => racks_that(ann, "insured by red") == [offered[1]])
    expect racks_that(ann, "insured by blue") == [second.shown(1).my_offers[0].name()]
  })
}

// Ann picks her rack on the board, and moves the focus while her insurance is on its way.
test "with Hide on, neither the focus nor Tab points at the rack that was just insured" {
  goes_back_to_rack = each(true, false)
  play(() => {
    first = under_way(["ann", "bo"])
    first.tab(0).click("Hide")
    second = first.another()
    second.start()
    (ann, rack) = (second.tab(0), second.shown(0).my_offers[0].name())
    ann.press_in(square(rack), "enter")
    ann.set_network(:late_reply(2s))
    ann.press_in("Insure {rack}", "enter")
    ann.focus(if goes_back_to_rack { square(rack) } else { "Sign out" })
    wait(3s)
    expect_hidden(ann)
    if not goes_back_to_rack {
      expect ann.is_focused("Sign out")
      ann.press("tab")
    }

    expect ann.is_focused(square("C3"))
  })
}

test "in a browser that can't save anything, Hide and Show work until the page is next loaded" {
  play(() => {
    party = under_way(["ann", "bo"])
    (ann, rack) = (party.tab(0), party.shown(0).my_offers[0].name())
    ann.set_storage_full(true)
    ann.click("Hide")
    party.play(:stack(party.shown(0).my_offers[0]))
    expect becomes_true(2s, () => ann.is_visible("bo's turn"))
    ann.hide()
    ann.show()
    expect_hidden(ann)
    expect ann.count(role(:alert)) == 0
    ann.click("Show")
    expect_shown(ann, rack)

    ann.click("Hide")
    ann.reload()
    expect_shown(ann, rack)
    expect ann.browser_messages().is_empty()
  })
}

test "with Hide on, a suggestion leaves out the payout, and says so" {
  play(() => {
    (party, anns) = down_a_row()
    ann = party.tab(0)
    ann.click("Hide")
    line = "Suggested: stack on A1, for 0 points / This leaves out your insurance."
    expect ask(ann) == line and ann.is_visible("Stack on A1")
    expect_hidden(ann)

    ann.click("Show")
    expect suggested(ann) == line
    expect ask(ann) == "Suggested: stack on {anns}, for 5 points"
  })
}

test "Hide takes away a suggestion that counted the insurance, whether or not it paid" {
  does_pay = each(true, false)
  play(() => {
    party = if does_pay { down_a_row().0 } else { under_way(["ann", "bo"]) }
    ann = party.tab(0)
    expect ask(ann).ends_with(if does_pay { "for 5 points" } else { "for 1 point" })
    ann.click("Hide")
    expect_hidden(ann)
    expect_no_draft(ann)
    ann.click("Show")
    expect_no_draft(ann)
  })
}

test "the draft that a suggestion replaced doesn't come back when Hide takes that away" {
  play(() => {
    ann = under_way(["ann", "bo"]).tab(0)
    for press in [square("B5"), "Lean west"] { ann.click(press) }
    expect ann.is_visible("Turn B5 west")
    expect ask(ann) == "Suggested: stack on B2, for 1 point"
    ann.click("Hide")
    expect ann.is_visible("Pick a rack")
    expect_no_draft(ann)
  })
}

test "a suggestion that the player has changed is their own draft, and Hide leaves it" {
  play(() => {
    ann = under_way(["ann", "bo"]).tab(0)
    expect ask(ann) == "Suggested: stack on B2, for 1 point"
    for press in ["Lean north", "Hide"] {
      ann.click(press)
      expect suggested(ann) == "" and ann.texts(css(".commit")) == ["Turn B2 north"]
    }
  })
}

// ## Whatever comes between a press and the next look

type Detour = reload | new_tab | other_game | sign_in_again | press_on_phone | press_as_bo

fn press_either(tab: BrowserTab) { tab.click(css(".policy button")) }

fn sign_in_as(tab: BrowserTab, name: Str, party: Party) {
  if tab.is_visible("Sign out") { tab.click("Sign out") }
  tab.visit("/games/{party.id}")
  sign_in_by_form(tab, name, "a-password")
}

// Ann has insured in two games. One is under way, and the other is waiting for Bo to insure.
test "a browser goes by each player's last press of Hide or Show in it" {
  set_time_limit(5m)
  detours = [Detour.all[each(0..Detour.all.size)], Detour.all[each(0..Detour.all.size)]]
  play(() => {
    playing = under_way(["ann", "bo"])
    games = [playing, playing.another()]
    games[1].start()
    games[1].insure(0)
    racks = games.map(party => party.shown(0).my_offers[0].name())

    var tab = open_tab("/"), current = 0
    sign_in_as(tab, "ann", playing)
    for is_hidden in [true, false] {
      press_either(tab)
      for detour in detours {
        match detour {
          :reload => tab.reload()
          :new_tab => {
            tab.close()
            tab = open_tab("/games/{games[current].id}")
          }
          :other_game => {
            current = 1 - current
            tab.click("Mind the Racks")
            tab.click(css("a[href='/games/{games[current].id}']"))
          }
          :sign_in_again => sign_in_as(tab, "ann", games[current])
          :press_on_phone => {
            phone = playing.tab(0)
            press_either(phone)
            phone.close()
          }
          :press_as_bo => {
            sign_in_as(tab, "bo", playing)
            press_either(tab)
            sign_in_as(tab, "ann", games[current])
          }
        }

        if is_hidden { expect_hidden(tab) } else { expect_shown(tab, racks[current]) }
      }
    }
  })
}
