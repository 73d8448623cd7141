import test_tabs { css }
import server/scenarios { becomes_true, wait }
import ../../share/grid { at }
import ../main { play }
import ../party { gather, on_a_cross, under_way }
import ./reading { racks_that, square }

with scenarios, test_tabs

test "after the last move, the racks fall one by one, and only then is the winner named" {
  set_time_limit(2m)
  play(() => {
    (party, anns, bos) = on_a_cross()
    party.play_to_the_brink(anns, bos)
    (ann, bo) = (party.tab(0), party.tab(1))
    bo.click(square(bos.name()))
    bo.click("Stack on {bos.name()}")
    expect bo.is_visible("Mind the racks!") and racks_that(bo, "fell").is_empty()
    wait(2200ms)
    expect racks_that(bo, "fell") == ["C3"] and bo.count(css("table")) == 0
    expect racks_that(bo, "insured").is_empty()

    expect becomes_true(5s, () => bo.is_visible("ann wins with 11 points"))
    expect becomes_true(2s, () => ann.is_visible("You win with 11 points!"))
    expect racks_that(bo, "fell").sorted() == ["C3", anns.name()].sorted()
    expect racks_that(bo, "insured by red") == [anns.name()]
    expect racks_that(ann, "insured by blue") == [bos.name()]
    expect bo.texts(css(".scores .name")) == ["ann", "bo"]
    expect bo.texts(css(".scores small"))
      == ["Insured {anns.name()}, which fell", "Insured {bos.name()}, which stood"]
    expect bo.texts(css(".scores td")).filter(cell => cell.to_int() is not none)
      == ["3", "8", "11", "6", "0", "6"]
  })
}

test "someone who is waiting in another tab at the last move still gets to watch the collapse" {
  set_time_limit(2m)
  play(() => {
    (party, anns, bos) = on_a_cross()
    party.play_to_the_brink(anns, bos)
    ann = party.tab(0)
    ann.hide()
    party.play(:stack(bos))
    wait(1m)
    expect ann.title() == "Mind the racks! · Friday"

    ann.show()
    expect racks_that(ann, "fell").is_empty() and ann.count(css("table")) == 0
    expect becomes_true(10s, () => ann.is_visible("You win with 11 points!"))
  })
}

test "however far the collapse has got, it waits while nobody can see it" {
  set_time_limit(2m)
  watched = each(0s, 1500ms, 2400ms, 3500ms)
  play(() => {
    (party, anns, bos) = on_a_cross()
    party.play_to_the_brink(anns, bos)
    bo = party.tab(1)
    bo.click(square(bos.name()))
    bo.click("Stack on {bos.name()}")
    wait(watched)
    seen = racks_that(bo, "fell")
    bo.hide()
    wait(1m)
    bo.show()
    expect racks_that(bo, "fell") == seen and bo.is_visible("Mind the racks!")
    expect becomes_true(10s, () => bo.is_visible("ann wins with 11 points"))
  })
}

test "someone who comes later sees the scores, and can step through the collapse or replay it" {
  set_time_limit(2m)
  play(() => {
    party = under_way(["ann", "bo"])
    for name in ["C3", "C3", "E3", "E3"] { party.play(:stack(at(name))) }
    for _ in 0..16 { party.play(:stack(at("E5"))) }
    ann = party.tab(0)
    expect ann.texts(css(".trace li")) == [
      "The forklift bumps C3, which falls east with 2 crates.",
      "C3 topples E3, which falls south with 2 crates.",
      "E3 topples E5, which falls west with 16 crates.",
      "E5 topples B5, which falls north with no crates.",
      "E5 topples C5, which falls west with no crates.",
    ]
    expect ann.is_visible("The collapse 5 of 9 racks down")

    ann.type("Racks down", "2")
    expect racks_that(ann, "fell") == ["C3", "E3"] and ann.count(css(".wreck")) == 2
    ann.click("Replay")
    expect racks_that(ann, "fell").is_empty()
    ann.click("Skip")
    expect racks_that(ann, "fell") == ["C3", "E3", "B5", "C5", "E5"]
  })
}

test "players who tie share the win" {
  set_time_limit(2m)
  play(() => {
    party = under_way(["ann", "bo", "cy"])
    for _ in 0..10 {
      for name in ["B2", "E2", "B5"] { party.play(:stack(at(name))) }
    }

    expect party.tab(2).is_visible("ann, bo and cy share the win with 10 points")
  })
}

test "one player asks for a rematch, and the other is offered a seat in it" {
  set_time_limit(2m)
  play(() => {
    party = gather(["ann", "bo"])
    party.play_through()
    (ann, bo) = (party.tab(0), party.tab(1))
    bo.click("Play again")
    expect becomes_true(2s, () => ann.is_visible("Go to bo's rematch"))
    wait(1s)
    ann.click("Go to bo's rematch")
    expect ann.is_visible("bo is setting out the racks") and ann.address() == bo.address()
  })
}
