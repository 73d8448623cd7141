// Helpers that read a game's screen, and press its squares. There are no tests here.
import test_tabs { BrowserTab, css }
import server/scenarios { wait }
import ../../share/grid { at }

// ## The board

pub fn square(name: Str) -> Text { css("#at-{at(name).column}-{at(name).row}") }

// What the board says about each of its racks.
pub fn racks_shown(tab: BrowserTab) -> List<Text> {
  labels = grid.squares().map(place => tab.name_of(square(place.name())))
  labels.filter(label => not label.ends_with("no rack"))
}

// The squares whose labels mention this, such as "would fall", in the order that they're read.
pub fn racks_that(tab: BrowserTab, fact: Str) -> List<Text> {
  racks_shown(tab).filter(label => label.contains(fact)).map(label => label[..2])
}

// ## Suggestions

// What a screen reader is told of the suggestion, or "" if there's none.
pub fn suggested(tab: BrowserTab) -> Text {
  tab.texts(css("[aria-label='Your move'] [role=status] > *")).join(" / ")
}

// The pause is for the page, which drops a press on a button that has only just appeared.
pub fn ask(tab: BrowserTab) -> Text {
  wait(1s)
  tab.click("Suggest a move")
  suggested(tab)
}

// Nothing is suggested, drafted or picked.
pub fn expect_no_draft(tab: BrowserTab) {
  expect suggested(tab) == "" and tab.count(css(".commit")) == 0
  expect tab.count(css("main [aria-pressed=true]")) == 0
  expect not tab.has_text(css("[aria-label=Standings]"), "→")
}

// ## "Hide"

pub fn expect_hidden(tab: BrowserTab) {
  expect tab.is_visible("Your insurance is hidden") and tab.is_visible("Show")
  expect racks_that(tab, "insured").is_empty() and tab.count(css(".cover")) == 0
  expect not tab.has_text(css("main"), "insured")
}

pub fn expect_shown(tab: BrowserTab, rack: Str) {
  expect tab.is_visible("You've secretly insured {rack}") and tab.is_visible("Hide")
  expect racks_that(tab, "insured") == [rack] and tab.count(css(".cover")) == 1
}
