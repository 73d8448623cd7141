// Where the keyboard's focus is, as the game goes on.
import test_server { NetworkMode }
import test_tabs { BrowserTab, css }
import server/scenarios { becomes_true, wait }
import ../../share/grid { at }
import ../main { play }
import ../party { Party, gather, under_way }
import ./reading { square }

with scenarios, test_tabs

// The pause is for the page, which drops a press that may be the second half of a double one.
fn enter(tab: BrowserTab, target: Str) {
  wait(1s)
  tab.press_in(target, "enter")
}

test "the keyboard keeps its place through insuring, the start of play and a move" {
  play(() => {
    party = gather(["ann", "bo"])
    party.start()
    (ann, offer) = (party.tab(0), party.shown(0).my_offers[0].name())
    for target in [square(offer), "Insure {offer}"] { enter(ann, target) }
    expect ann.is_focused(square("C3"))
    party.insure(1)
    expect becomes_true(2s, () => ann.is_visible("Your turn"))
    expect ann.is_focused(square("C3"))

    for key in ["up", "enter"] { ann.press(key) }
    enter(ann, "Stack on C2")
    expect ann.is_focused(square("C2"))
    party.play(:stack(at("E5")))
    expect becomes_true(2s, () => ann.is_visible("Your turn"))
    wait(1s)
    for key in ["left", "enter"] { ann.press(key) }
    expect ann.is_visible("Stack on B2")
  })
}

test "another player's move leaves the focus where it was put" {
  play(() => {
    party = under_way(["ann", "bo"])
    ann = party.tab(0)
    for target in [square("B2"), "Stack on B2"] { enter(ann, target) }
    ann.focus("Hide")
    party.play(:stack(at("E5")))
    expect becomes_true(2s, () => ann.is_visible("Your turn"))
    expect ann.is_focused("Hide")
  })
}

test "a move leads back to its own square, however late the reply, unless the focus was put elsewhere" {
  network = each(NetworkMode.late_reply(5s), :lost_reply(1))
  put_on = each(none, some(square("F6")), some(Text("Hide")))
  play(() => {
    party = under_way(["ann", "bo"])
    ann = party.tab(0)
    for target in [square("B2"), "Lean north"] { enter(ann, target) }
    ann.focus(square("A5"))
    ann.set_network(network)
    enter(ann, "Turn B2 north")
    if put_on is some(target) { ann.focus(target) }

    // Bo has answered by the time that Ann hears of her own move.
    expect becomes_true(2s, () => party.shown(0).moves.size == 1)
    party.play(:stack(at("E5")))
    wait(40s)
    expect ann.is_visible("Round 2 of 10") and ann.is_focused(put_on else square("B2"))
  })
}

test "play that begins while the tab is hidden still leaves the focus on the forklift's rack" {
  play(() => {
    party = gather(["ann", "bo"])
    party.start()
    party.insure(0)
    ann = party.tab(0)
    ann.focus(square("E5"))
    ann.hide()
    party.insure(1)
    expect becomes_true(20s, () => ann.title() == "Your turn · Friday")
    ann.show()
    expect ann.is_focused(square("C3"))
  })
}

test "a page on which nothing has the focus is left that way" {
  play(() => {
    party = gather(["ann", "bo"])
    ann = party.tab(0)
    party.start()
    party.insure_all()
    for _ in 0..2 { party.play(:stack(at("B2"))) }
    expect becomes_true(2s, () => ann.is_visible("Round 2 of 10"))
    expect ann.count(css(":focus")) == 0
  })
}

test "opening a game from the list doesn't put the focus on its board" {
  play(() => {
    ann = under_way(["ann", "bo"]).players[0].open_tab("/")
    enter(ann, css(".games a"))
    expect ann.is_visible("Your turn") and ann.count(css(".squares :focus")) == 0
  })
}

test "the crash screen doesn't take the focus" {
  set_time_limit(2m)
  play(() => {
    party = under_way(["ann", "bo"])
    for _ in 0..19 { party.play(:stack(at("B2"))) }
    bo = party.tab(1)
    for target in [square("B2"), "Stack on B2"] { enter(bo, target) }
    expect bo.is_visible("Mind the racks!") and bo.count(css(":focus")) == 0
  })
}

test "a click or a tap doesn't scroll back to the board, but a key does" {
  set_time_limit(2m)
  way = each("click", "tap", "Tab and click", "key")
  play(() => {
    party = gather(["ann", "bo"])
    party.start()
    party.insure(1)
    (ann, offer) = (party.tab(0), party.shown(0).my_offers[0].name())
    ann.resize(390, 200)
    for (picked, command, home) in [(offer, "Insure {offer}", "C3"), ("B2", "Stack on B2", "B2")] {
      ann.click(square(picked))
      wait(1s)
      match way {
        "click" => ann.click(command)
        "tap" => ann.tap(command)
        "Tab and click" => {
          ann.focus(command)
          for key in ["shift+tab", "tab"] { ann.press(key) }
          ann.click(command)
        }
        else => {
          // Giving it the focus scrolls, and the page would go by that if it heard of it last.
          ann.focus(command)
          enter(ann, command)
        }
      }

      wait(1s)
      box = ann.bounding_box(square(home))
      expect ann.is_focused(square(home)) and (box.y + box.height > 0.0) == (way == "key")
    }
  })
}

// ## Every control, at every stage

type Situation = setting_up | choosing | insured | drafting | waiting | kept_waiting | away

// Ann's page in this situation.
fn arrange(party: Party, situation: Situation) -> BrowserTab {
  ann = party.tab(0)
  if situation is :setting_up {
    for target in ["Stockroom", square("B2")] { enter(ann, target) }
    return ann
  }

  party.start()
  if situation is not :choosing { party.insure(0) }
  if situation is not :insured { party.insure(1) }
  if situation is :waiting | :kept_waiting | :away { party.play(:stack(at("C3"))) }
  wait(if situation is :kept_waiting { 130s } else { 2s })
  match situation {
    :choosing => enter(ann, square(party.shown(0).my_offers[0].name()))
    :drafting => enter(ann, square("B2"))
    :away => for target in ["Let a robot play for me", "Step away"] { enter(ann, target) }
    else => {}
  }

  ann
}

// Takes the game's next step, from some other device than Ann's page.
fn move_on(party: Party) {
  shown = party.shown(0)
  match shown.stage {
    :setting_up => party.start()
    :insuring => party.insure(if shown.my_policy is none { 0 } else { 1 })
    else => party.play(:stack(at("E5")))
  }
}

// Tabs to the nth control of the game's screen, if it has that many.
fn tab_to(tab: BrowserTab, nth: Int) -> Bool {
  tab.focus("Sign out")
  for _ in 0..=nth {
    tab.press("tab")
    if tab.count(css("main :focus")) == 0 { return false }
  }

  true
}

test "whichever control has the focus, neither pressing it nor the game going on loses the place" {
  set_time_limit(5m)
  (situation, is_pressed) = (Situation.all[each(0..Situation.all.size)], each(true, false))
  play(() => {
    first = gather(["ann", "bo"])
    for nth in 0..25 {
      party = first.another()
      ann = arrange(party, situation)
      if not tab_to(ann, nth) {
        expect nth >= 3
        return
      }

      wait(1s)
      if is_pressed { ann.press("enter") } else { move_on(party) }
      wait(1s)
      if ann.is_visible("Step away") { enter(ann, "Step away") }
      wait(3s)
      expect ann.count(css(":focus:not(:disabled)")) == 1
      ann.close()
    }

    panic("some controls weren't tried")
  })
}
