// Where the keyboard's focus is, as the game goes on.
import test_tabs { BrowserTab, css }
import server/scenarios { becomes_true, wait }
import ../../share/grid { at }
import ../main { play }
import ../seats { gather }
import ../turns { under_way }
import ./reading { square }

with scenarios, test_tabs

// The pause is for the page, which drops a press that may be the second half of a double one.
fn enter(tab: BrowserTab, target: Str) {
  wait(1s)
  tab.press_in(target, "enter")
}

test "the keyboard keeps its place through insuring, the start of play and a move" {
  play(() => {
    party = gather(["ann", "bo"])
    party.start()
    (ann, offer) = (party.tab(0), party.shown(0).my_offers[0].name())
    for target in [square(offer), "Insure {offer}"] { enter(ann, target) }
    expect ann.is_focused(square("C3"))
    party.insure(1)
    expect becomes_true(2s, () => ann.is_visible("Your turn"))
    expect ann.is_focused(square("C3"))

    for key in ["up", "enter"] { ann.press(key) }
    enter(ann, "Stack on C2")
    expect ann.is_focused(square("C2"))
    party.play(:stack(at("E5")))
    expect becomes_true(2s, () => ann.is_visible("Your turn"))
    wait(1s)
    for key in ["left", "enter"] { ann.press(key) }
    expect ann.is_visible("Stack on B2")
  })
}

test "another player's move leaves the focus where it was put" {
  play(() => {
    party = under_way(["ann", "bo"])
    ann = party.tab(0)
    for target in [square("B2"), "Stack on B2"] { enter(ann, target) }
    ann.focus("Hide")
    party.play(:stack(at("E5")))
    expect becomes_true(2s, () => ann.is_visible("Your turn"))
    expect ann.is_focused("Hide")
  })
}
