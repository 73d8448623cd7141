// Helpers that read a board, and press its squares.
import test_tabs { BrowserTab, css }
import ../../share/grid { at }

pub fn square(name: Str) -> Text { css("#at-{at(name).column}-{at(name).row}") }

// What the board says about each of its racks.
pub fn racks_shown(tab: BrowserTab) -> List<Text> {
  labels = grid.squares().map(place => tab.name_of(square(place.name())))
  labels.filter(label => not label.ends_with("no rack"))
}

// The squares whose labels mention this, such as "would fall", in the order that they're read.
pub fn racks_that(tab: BrowserTab, fact: Str) -> List<Text> {
  racks_shown(tab).filter(label => label.contains(fact)).map(label => label[..2])
}
