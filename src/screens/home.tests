import test_tabs { BrowserTab, css, open_tab }
import server/scenarios { wait }
import ../../share/grid { at }
import ../main { play }
import ../party { gather, on_a_cross, start_match, under_way }
import ../stand_ins

with scenarios, test_tabs

test "each game says what it's waiting for, and those that need the player come first" {
  play(() => {
    playing = under_way(["ann", "bo"])
    for _ in 0..4 { playing.play(:stack(at("C3"))) }
    insuring = playing.another()
    insuring.start()
    insuring.insure(0)
    _ = playing.another()

    (ann, bo) = (playing.players[0].open_tab("/"), playing.players[1].open_tab("/"))
    expect ann.texts(css(".games .badge")) == ["Your turn", "Setting up", "Others are insuring"]
    expect bo.texts(css(".games .badge")) == ["Insure a rack", "Setting up", "Round 3 of 10"]
    expect bo.texts(css(".games small"))[0] == "ann and bo"
  })
}

test "a finished game is listed with the player's own place and score" {
  play(() => {
    (party, anns, bos) = on_a_cross()
    party.play_to_the_brink(anns, bos)
    party.play(:stack(bos))
    (ann, bo) = (party.players[0].open_tab("/"), party.players[1].open_tab("/"))
    expect ann.texts(css(".games .badge")) == ["Won · 11 points"] and ann.count(css(".wreck")) == 2
    expect bo.texts(css(".games .badge")) == ["2nd · 6 points"]
    expect bo.is_visible("You have no games going. Host one, or join a friend's.")
  })
}

test "each of four players' lists names their own place" {
  play(() => {
    party = gather(["ann", "bo", "cy", "di"])
    party.start()
    party.play_game([7, 5, 3, 1])
    expect party.players.flat_map(player => player.open_tab("/").texts(css(".games .badge")))
      == ["Won · 7 points", "2nd · 5 points", "3rd · 3 points", "4th · 1 point"]
  })
}

// What the "Unfinished" or the "Finished" list says of its matches.
fn matches_in(tab: BrowserTab, list: Str) -> List<Text> {
  tab.texts(css("[aria-label='{list} games'] :is(.progress, .badge)"))
}

test "a match is listed once, by its latest game, and then with the player's place and total" {
  set_time_limit(2m)
  play(() => {
    first = start_match(["ann", "bo", "cy"])
    (ann, bo) = (first.players[0].open_tab("/"), first.players[1].open_tab("/"))
    expect matches_in(ann, "Unfinished") == ["Game 1 of 3", "Insure a rack"]
    first.play_game([7, 5, 3])
    first.players[1].send(Server.stand_ins.hand_over(first.id, 1))
    wait(2s)
    expect matches_in(ann, "Unfinished") == ["Game 1 of 3", "Start game 2"]
    expect matches_in(bo, "Unfinished") == ["Game 1 of 3", "Between games"]
    expect ann.count(css(".games .primary")) == 1 and bo.count(css(".games .primary")) == 0
    expect ann.count(css(".games .success")) == 0 and matches_in(ann, "Finished").is_empty()

    second = first.go_on(1)
    wait(2s)
    expect matches_in(bo, "Unfinished") == ["Game 2 of 3", "Insure a rack"]
    expect bo.attribute(css(".games a"), "href") == "/games/{second.id}"

    // Ann wins the last game, and Bo the match.
    third = second.play_games([[2, 6, 9], [6, 5, 2]])
    wait(2s)
    expect matches_in(bo, "Finished") == ["A match", "Won · 16 points"]
    expect matches_in(ann, "Finished") == ["A match", "2nd · 15 points"]
    expect ann.count(css(".games .success")) == 0 and bo.count(css(".games .success")) == 1
    expect matches_in(bo, "Unfinished").is_empty()
    expect bo.attribute(css(".games a"), "href") == "/games/{third.id}"
  })
}

test "finished games come ten to a page" {
  play(() => {
    first = gather(["ann", "bo"])
    for party in List.filled_by(11, _ => first.another()) {
      party.start()
      for seat in 0..2 {
        party.players[seat].send(Server.stand_ins.hand_over(party.id, seat))
      }
    }

    wait(1m)
    (ann, rows) = (first.players[0].open_tab("/"), css("[aria-label='Finished games'] li"))
    expect ann.count(rows) == 10
    ann.click("Older games")
    expect ann.count(rows) == 1 and not ann.is_visible("Older games")
  })
}

test "a visitor can set off the sample crash, and a player can reread the rules" {
  play(() => {
    visitor = open_tab("/")
    expect visitor.is_visible("Stack or turn") and visitor.count(css(".wreck")) == 0
    visitor.click("Send in the forklift")
    wait(10s)
    expect visitor.count(css(".wreck")) == 6

    ann = gather(["ann"]).tab(0)
    ann.click("How to play")
    expect ann.is_visible("Stack or turn") and ann.is_visible("Play a match")
    expect ann.has_text(css(".rules"), "“Suggest a move”")
    expect ann.has_text(css(".rules"), "it looks only one move ahead")
    ann.click("Got it")
    expect not ann.is_visible("Stack or turn")
  })
}

test "on a short screen, the rules open at their beginning" {
  set_time_limit(2m)
  play(() => {
    ann = gather(["ann"]).tab(0)
    ann.resize(360, 600)
    ann.click("How to play")
    expect ann.bounding_box(css(".rules h2")).y > 0.0
  })
}
