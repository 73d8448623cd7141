import test_tabs { css, open_tab }
import server/scenarios { wait }
import ../../share/grid { at }
import ../main { play }
import ../seats { gather }
import ../stand_ins
import ../turns { on_a_cross, play_to_the_brink, under_way }

with scenarios, test_tabs

test "each game says what it's waiting for, and those that need the player come first" {
  play(() => {
    playing = under_way(["ann", "bo"])
    for _ in 0..4 { playing.play(:stack(at("C3"))) }
    insuring = playing.another()
    insuring.start()
    insuring.insure(0)
    _ = playing.another()

    (ann, bo) = (playing.players[0].open_tab("/"), playing.players[1].open_tab("/"))
    expect ann.texts(css(".games .badge")) == ["Your turn", "Setting up", "Others are insuring"]
    expect bo.texts(css(".games .badge")) == ["Insure a rack", "Setting up", "Round 3 of 10"]
    expect bo.texts(css(".games small"))[0] == "ann and bo"
  })
}

test "a finished game is listed with the player's own place and score" {
  play(() => {
    (party, anns, bos) = on_a_cross()
    play_to_the_brink(party, anns, bos)
    party.play(:stack(bos))
    (ann, bo) = (party.players[0].open_tab("/"), party.players[1].open_tab("/"))
    expect ann.texts(css(".games .badge")) == ["Won · 11 points"] and ann.count(css(".wreck")) == 2
    expect bo.texts(css(".games .badge")) == ["2nd · 6 points"]
    expect bo.is_visible("You have no games going. Host one, or join a friend's.")
  })
}

test "finished games come ten to a page" {
  play(() => {
    first = gather(["ann", "bo"])
    for party in List.filled_by(11, _ => first.another()) {
      party.start()
      for seat in 0..2 {
        party.players[seat].send(Server.stand_ins.hand_over(party.id, seat))
      }
    }

    wait(1m)
    (ann, rows) = (first.players[0].open_tab("/"), css("[aria-label='Finished games'] li"))
    expect ann.count(rows) == 10
    ann.click("Older games")
    expect ann.count(rows) == 1 and not ann.is_visible("Older games")
  })
}

test "a visitor can set off the sample crash, and a player can reread the rules" {
  play(() => {
    visitor = open_tab("/")
    expect visitor.is_visible("Stack or turn") and visitor.count(css(".wreck")) == 0
    visitor.click("Send in the forklift")
    wait(10s)
    expect visitor.count(css(".wreck")) == 6

    ann = gather(["ann"]).tab(0)
    ann.click("How to play")
    expect ann.is_visible("Stack or turn")
    ann.click("Got it")
    expect not ann.is_visible("Stack or turn")
  })
}
