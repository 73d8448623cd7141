// The other scenes read the board's labels. These measure the picture itself, in a real browser.
import test_tabs { BoundingBox, BrowserTab, css }
import server/scenarios
import ../../share/grid { at }
import ../main { play }
import ../party { Party, under_way }
import ./reading { square }

with scenarios, test_tabs

// C3 leans east with Ann's crate and Bo's, and reaches E3. That leans south with one of Ann's and
// three of Bo's, which is more than there's room for, and reaches the empty E5. B2 has one of
// Ann's.
fn four_rounds_in() -> Party {
  party = under_way(["ann", "bo"])
  for name in ["C3", "C3", "E3", "E3", "B2", "E3"] { party.play(:stack(at(name))) }
  party.play(:turn(at("B2"), :north))
  party.play(:stack(at("E3")))
  party
}

fn middle(box: BoundingBox) -> (F64, F64) { (box.x + box.width / 2.0, box.y + box.height / 2.0) }

fn holds(box: BoundingBox, point: (F64, F64)) -> Bool {
  box.x <= point.0 <= box.x + box.width and box.y <= point.1 <= box.y + box.height
}

// Each square's name, and where it is on the screen.
fn places(tab: BrowserTab) -> List<(Text, BoundingBox)> {
  boxes = tab.bounding_boxes(css(".squares button"))
  List.filled_by(boxes.size, i => (grid.squares()[i].name(), boxes[i]))
}

// The square that each of these shapes is on.
fn squares_under(tab: BrowserTab, shapes: Str) -> List<Text> {
  floor = places(tab)
  tab.bounding_boxes(css(shapes)).map(shape => {
    floor.first_where(((_, box)) => holds(box, middle(shape)))?.0 else "off the floor"
  })
}

// The squares that each of these shapes lies across, give or take its edges.
fn squares_across(tab: BrowserTab, shapes: Str) -> List<Text> {
  floor = places(tab)
  room = tab.bounding_box(css(".floor"))
  tab.bounding_boxes(css(shapes)).map(shape => {
    expect holds(room, (shape.x, shape.y))
      and holds(room, (shape.x + shape.width, shape.y + shape.height))
    padded = BoundingBox {
      x: shape.x - 2.0,
      y: shape.y - 2.0,
      width: shape.width + 4.0,
      height: shape.height + 4.0,
    }

    floor.filter(((_, box)) => holds(padded, middle(box))).map(((name, _)) => name).join(" ")
  })
}

test "crates, counts and the paths of falls are drawn where they belong" {
  set_time_limit(2m)
  play(() => {
    bo = four_rounds_in().tab(1)
    bo.set_reduced_motion(true)
    expect squares_under(bo, ".load .seat-0") == ["B2", "C3", "E3"]
    expect squares_under(bo, ".load .seat-1") == ["C3", "E3", "E3", "E3"]
    expect bo.texts(css(".count")) == ["1", "2", "4"]
    expect squares_under(bo, ".stripes") == ["C3"]
    expect squares_under(bo, ".doomed") == ["C3", "E3", "E5"]
    expect squares_across(bo, ".forecast") == ["C3 D3 E3", "E3 E4 E5 E6"]

    bo.click(square("B2"))
    expect squares_across(bo, "path.selected") == ["B1 B2"]
    bo.click(square("E3"))
    expect bo.has_text(css(".about"), "4 crates, leaning south")
    expect bo.texts(css(".log small"))
      == ["4", "4", "3", "3", "2", "2", "1", "1"].map(round => "Round {round}")
  })
}

test "wrecks lie the way that they fell, and the winner heads the table" {
  set_time_limit(2m)
  play(() => {
    // Ann wastes the rest of her crates on C3, and Bo keeps his safe on B3. That's 6 points for
    // him, and at most 5 for her, if she happens to have insured E3.
    party = four_rounds_in()
    for _ in 0..6 {
      for name in ["C3", "B3"] { party.play(:stack(at(name))) }
    }

    ann = party.tab(0)
    ann.set_reduced_motion(true)
    expect squares_across(ann, ".wreck") == ["C3 D3 E3 F3", "E3 E4 E5 E6", "E5"]
    expect squares_under(ann, ".footprint") == ["C3", "E3", "E5"]
    expect ann.texts(css(".scores .name")) == ["bo", "ann"]
  })
}
