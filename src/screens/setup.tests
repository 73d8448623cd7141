import test_tabs { css }
import server/scenarios { becomes_true }
import ../main { play }
import ../party { gather }
import ./reading { racks_shown, square }

with scenarios, test_tabs

test "the host sets out racks, and a friend watches but can't touch them" {
  play(() => {
    party = gather(["ann", "bo"])
    (ann, bo) = (party.tab(0), party.tab(1))
    ann.click(square("B2"))
    ann.click("Lean south")
    ann.click("Forklift bumps B2")
    ann.click(square("E2"))
    ann.click(square("A6"))
    ann.click(square("E2"))
    ann.click("Remove E2")

    expected: List<Text> = ["B2: empty, leans south, the forklift's", "A6: empty, leans east"]
    expect racks_shown(ann) == expected and ann.is_visible("Racks 2 of 20")
    bo.click(square("C3"))
    expect becomes_true(2s, () => racks_shown(bo) == expected)
    expect not bo.is_visible("Pinwheel")
  })
}

test "a ready-made floor replaces another at once, but asks before it replaces the host's own" {
  play(() => {
    ann = gather(["ann"]).tab(0)
    ann.click("Pinwheel")
    ann.click("Stockroom")
    ann.click(square("A1"))
    expect racks_shown(ann).size == 10
    ann.click("Bare floor")
    expect racks_shown(ann).size == 10
    ann.click("Replace")
    expect racks_shown(ann).is_empty()
  })
}

test "the arrow keys move round the board, and stop at its walls" {
  play(() => {
    ann = gather(["ann"]).tab(0)
    ann.focus(square("A1"))
    for key in ["up", "right", "down", "down", "enter"] { ann.press(key) }
    expect racks_shown(ann) == ["B3: empty, leans east"]
  })
}
