// No name changes how the text around it reads, on any screen. test/names_in_order.mjs checks that
// Chromium lays out such text as these tests take it to.
import test_tabs { BrowserTab, css }
import server/scenarios { becomes_true, wait }
import ../../share/grid { at }
import ../../share/names { isolated }
import ../account { joined, joined_as, signed_in }
import ../main { play }
import ../party { Party }
import ../rematch
import ../seats
import ../stand_ins
import ../turns

with scenarios, test_tabs

// By Unicode's rules for bidirectional text, what's inside an isolate can't move what's outside it.
// These tests' names have no English letters or figures, so those have to be outside, and anything
// that can change the direction has to be inside. The end of a paragraph ends every isolate.
fn keeps_its_order(text: Str) -> Bool {
  var depth = 0
  for c in text.chars {
    match c {
      '\u{2066}'..='\u{2068}' => depth += 1
      '\u{2069}' => depth = max(depth - 1, 0)
      '\n' | '\r' | '\u{1c}'..='\u{1e}' | '\u{85}' | '\u{2029}' => depth = 0
      'a'..='z' | 'A'..='Z' | '0'..='9' if depth > 0 => return false
      '\u{590}'..='\u{6ff}' | '\u{200f}' | '\u{202a}'..='\u{202e}' if depth == 0 => return false
      else => {}
    }
  }

  true
}

expect keeps_its_order("\u{2068}שרה\u{202e}\u{2069} wins") and not keeps_its_order("שרה wins")
expect not keeps_its_order("\u{2068}\u{2067}\u{2069} wins")
expect not keeps_its_order("\u{2068}\u{2069}\u{202e}\u{2069} wins")

const pieces: [Str] = [
  "ש", "ل", "٣", "*", " ", "(", "\n", "\u{1c}", "\u{85}", "\u{2029}", "\u{200f}", "\u{202a}",
  "\u{202b}", "\u{202c}", "\u{202d}", "\u{202e}", "\u{2066}", "\u{2067}", "\u{2068}", "\u{2069}",
]

test "any mix of letters and direction marks keeps its letters, and stays in its place" (
  picks: List<u8>,
) {
  name = picks.map(pick => pieces[pick % pieces.size]).join("")
  expect keeps_its_order("Ann, {isolated(name)} and {isolated(name)} have 10")
  expect isolated(name).split_text("ש").list().size == name.split_text("ש").list().size
}

// `words` shows that the screen has got to where it's meant to be.
fn expect_in_order(tab: BrowserTab, words: Str) {
  expect becomes_true(30s, () => tab.screen().contains(words) or tab.title().contains(words))
  for line in tab.screen().lines() + [tab.title()] { expect keeps_its_order(line) }
}

test "whatever a player or a game is called, every screen keeps its order" {
  set_time_limit(5m)
  name = each("שרה", "ليلى ٣", "*\u{202e}", "*\u{2067}", "\u{2069}ש\u{202b}", "ש\u{2029}\u{202e}ה")
  play(() => {
    players = [joined_as("host", name), joined("ann"), joined_as("guest", name)]
    first = Party { id: players[0].send(Server.seats.host(name)), players }.as_match()
    ann = players[1].open_tab("/join/{first.shown(0).code}")
    expect_in_order(ann, "You're invited to")
    ann.click("Take a seat")
    _ = players[2].send(Server.seats.join(first.shown(0).code))
    expect_in_order(ann, "3 of 6")

    first.start()
    wait(3m)
    expect_in_order(ann, "has taken more than")
    first.insure_all()
    expect_in_order(ann, "'s turn")
    moving = Server.turns.take_turn(first.id, 0, :stack(at("B5")))
    expect players[1].send(moving) fails e and keeps_its_order(e.message)
    expect players[1].send(Server.stand_ins.hand_over(first.id, 0)) fails e
      and keeps_its_order(e.message)
    first.play_for([9, 1, 9], turns: 30)
    expect_in_order(ann, "share the win in game 1")

    ann.hide()
    second = first.go_on(0)
    expect_in_order(ann, "Game 2 has started")
    ann.show()
    second.play_game([9, 1, 1])
    last = second.go_on(0)
    last.play_game([9, 1, 1])
    _ = players[0].send(Server.rematch.play_again(last.id))
    ann.visit("/games/{last.id}")
    expect_in_order(ann, "'s rematch")
    ann.visit("/")
    expect_in_order(ann, "Finished")

    // Ann hosts this one.
    hosted = Party { id: players[1].send(Server.seats.host(name)), players }
    _ = players[2].send(Server.seats.join(hosted.shown(1).code))
    ann.visit("/games/{hosted.id}")
    for (button, words) in [
      (css(".players button"), "a new code"), ("Delete this game", "everyone"),
    ] {
      wait(1s)
      ann.click(button)
      expect_in_order(ann, words)
      ann.click("Cancel")
    }

    expect_in_order(signed_in("admin").open_tab("/people"), "guest@example.com")
  })
}
