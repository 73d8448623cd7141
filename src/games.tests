import test_tabs { css, open_tab }
import server/scenarios
import ./account { join_by_form, joined }
import ./main { play }

with scenarios

test "a newcomer hosts a game, and only they see it listed" with test_tabs {
  play(() => {
    tab = open_tab("/")
    join_by_form(tab, "ann")
    tab.type("Name of the game", "Friday")
    tab.click("Host a game")
    expect tab.texts(css("li strong")) == ["Friday"]
    expect joined("bo").send(Server.games.list()).is_empty()
  })
}
