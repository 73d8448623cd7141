import test_tabs { BrowserTab, css, open_tab }
import server/scenarios { becomes_true, wait }
import ../account { join_by_form, joined }
import ../main { play }
import ../party { gather }
import ../seats

with scenarios, test_tabs

test "a host copies the link, and a newcomer follows it to a seat" {
  play(() => {
    ann = joined("ann").open_tab("/")
    ann.type("Name of the game", "Friday")
    ann.click("Set out the racks")
    ann.click("Copy link")
    code = ann.texts(css("code"))[0]
    expect (ann.copied() else "").ends_with("/join/{code}")

    bo = open_tab("/join/{code}", browser: "phone")
    join_by_form(bo, "bo")
    expect bo.texts(css("h1")) == ["Friday"] and bo.texts(css(".name")) == ["ann"]
    bo.click("Take a seat")
    expect bo.address() == ann.address()
    expect becomes_true(2s, () => ann.texts(css(".name")) == ["ann", "bo"])
  })
}

test "a wrong code can be corrected, and a friend who joins can leave" {
  play(() => {
    (party, bo) = (gather(["ann"]), joined("bo").open_tab("/"))
    bo.type("Their code", "nonsense")
    bo.click("Find the game")
    expect bo.is_visible("No game has that code. Ask the host for a new invitation.")
    bo.type("Their code", party.shown(0).code.lower_ascii())
    bo.click("Find the game")
    bo.click("Take a seat")
    expect not bo.is_visible("Remove ann") and not bo.is_visible("Delete this game")
    bo.click("Leave this game")
    expect bo.is_visible("You have no games going. Host one, or join a friend's.")
  })
}

test "the host is warned, and then changes the code, so that someone who has left can't come back" {
  play(() => {
    party = gather(["ann", "bo", "cy"])
    party.players[2].send(Server.seats.leave(party.id))
    (ann, bo, old_code) = (party.tab(0), party.tab(1), party.shown(0).code)
    expect not bo.is_visible("New code")
    ann.click("New code")
    expect ann.has_text(css("dialog"), "already been sent will stop working")
    ann.click("Cancel")
    expect party.shown(0).code == old_code

    wait(1s)
    for label in ["New code", "Change the code"] { ann.click(label) }
    code = party.shown(0).code
    expect code != old_code and ann.texts(css("code")) == [code]
    expect becomes_true(2s, () => bo.texts(css("code")) == [code])
    bo.click("Copy link")
    expect (bo.copied() else "").ends_with("/join/{code}")
    expect party.players[2].open_tab("/join/{old_code}")
      .has_text(css("h1"), "No game has that code")

    di = joined("di").open_tab("/join/{code}")
    di.click("Take a seat")
    expect di.texts(css(".name")) == ["ann", "bo", "di"]
  })
}

test "the host removes a friend, who is told, and then deletes the game" {
  play(() => {
    party = gather(["ann", "bo"])
    (ann, bo) = (party.tab(0), party.tab(1))
    ann.click("Remove bo")
    ann.click("Remove")
    expect becomes_true(2s, () => bo.has_text(css("h1"), "You aren't in that game"))
    wait(1s)
    ann.click("Delete this game")
    ann.click("Delete")
    expect ann.address() == "/" and ann.count(css(".games li")) == 0
  })
}

test "the host picks a match, and the other lobbies and the invitation show it" {
  play(() => {
    party = gather(["ann", "bo", "cy"])
    (ann, bo, cy) = (party.tab(0), party.tab(1), party.tab(2))
    di = joined("di").open_tab("/join/{party.shown(0).code}")
    for (choice, last) in [("A match", "One game"), ("One game", "A match")] {
      expect ann.texts(css(".format [aria-pressed=true]")) == [last]
      ann.click(choice)
      wait(2s)
      for tab in [bo, cy, di] { expect tab.is_visible(choice) and not tab.is_visible(last) }
    }

    expect bo.count(css(".format button")) == 0
  })
}

test "a full game takes no more robots or friends, and its invitation says so" {
  play(() => {
    party = gather(["ann", "bo"])
    ann = party.tab(0)
    ann.click("A match")
    for _ in 0..4 {
      wait(1s)
      ann.click("Add a robot")
    }

    expect ann.is_visible("Players 6 of 6")
    expect not ann.is_visible("Add a robot") and not ann.is_visible("Copy link")
    (bo, invitation) = (party.players[1].open_tab("/"), "/join/{party.shown(0).code}")
    expect bo.texts(css(".games :is(.progress, .badge)")) == ["A match", "Setting up"]
    bo.visit(invitation)
    expect bo.is_visible("Go to the game")
    cy = joined("cy").open_tab(invitation)
    expect cy.is_visible("Every seat in this game is taken.") and not cy.is_visible("Take a seat")
  })
}

// ## A link in "Their code"

const no_such_code = "No game has that code. Ask the host for a new invitation."

fn look_for(tab: BrowserTab, typed: Str) {
  tab.visit("/")
  tab.type("Their code", typed)
  tab.click("Find the game")
}

test "the link that the host copies leads to the invitation, and seats nobody by itself" {
  play(() => {
    party = gather(["ann", "bo"])
    (ann, cy, code) = (party.tab(0), joined("cy").open_tab("/"), party.shown(0).code)
    ann.click("Copy link")
    link = "https://racks.example/join/{code}"
    for typed in [ann.copied() else "", link, "  {link} ", "{link}?from=chat"] {
      look_for(cy, typed)
      expect cy.address() == "/join/{code}" and cy.texts(css("h1")) == ["Friday"]
    }

    look_for(cy, "{code[..4]}-{code[4..]}".lower_ascii())
    expect cy.texts(css("h1")) == ["Friday"] and party.shown(0).players.size == 2
    look_for(cy, link)
    cy.click("Take a seat")
    expect cy.texts(css(".name")) == ["ann", "bo", "cy"]
  })
}

test "a link with an old code, or with none, is refused" {
  play(() => {
    (party, dee) = (gather(["ann", "bo"]), joined("dee").open_tab("/"))
    old_code = party.shown(0).code
    party.players[0].send(Server.seats.change_code(party.id))
    for path in ["/join/{old_code}", "/join/", "/"] {
      look_for(dee, "https://racks.example{path}")
      expect dee.is_visible(no_such_code) and dee.address() == "/"
    }

    look_for(dee, "https://racks.example/join/{party.shown(0).code}")
    expect dee.is_visible("Take a seat")
  })
}

// Where this leads, and what the page then says.
fn outcome(tab: BrowserTab, typed: Str) -> (Text, List<Text>) {
  look_for(tab, typed)
  (tab.address(), tab.texts(css("h1, [role=alert]")))
}

test "a link does just what the code in it does, whatever site it names and whatever follows a ?" {
  set_time_limit(2m)
  site = each("https://racks.example", "http://192.168.1.5:8080", "HTTP://[::1]", "https://räcks")
  play(() => {
    (open, cy) = (gather(["ann", "bo"]), joined("cy").open_tab("/"))
    (started, good) = (open.another(), open.shown(0).code)
    started.start()
    for code in [copy good, good.lower_ascii(), started.shown(0).code, "AAAAAAAA"] {
      expected = outcome(cy, code)
      for (before, after) in [("", ""), (" \u{a0}", "? "), ("", "?to=https://a/join/{good} b#c")] {
        expect outcome(cy, "{before}{site}/join/{code}{after}") == expected
      }
    }
  })
}

test "nothing else that has a good code in it is taken for a link" {
  play(() => {
    (code, cy) = (gather(["ann"]).shown(0).code, joined("cy").open_tab("/"))
    for form in [
      "https://a/games/*", "https://a/b/join/*", "https://a/join/*/b", "https://a?to=/join/*",
      "https://a/join/?*", "ftp://a/join/*", "see https://a/join/*", "/join/*", "*?from=chat",
    ] {
      look_for(cy, form.replace("*", code))
      expect cy.is_visible(no_such_code) and cy.address() == "/"
    }
  })
}
