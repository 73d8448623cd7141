import ./grid { Direction, at }

// A rack with this many of the first player's crates.
fn rack(name: Str, lean: Direction, crates: Size) -> Rack {
  Rack { square: at(name), lean, crates: List.filled(crates, 0) }
}

// The racks that fall when the first is bumped.
fn fallen(racks: [Rack]) -> Text {
  trace(racks, racks[0].square).map(fall => fall.rack.square.name()).join(" ")
}

test "an empty rack falls, and topples nothing" {
  expect fallen([rack("A1", :east, 0), rack("B1", :east, 3), rack("C1", :east, 0)]) == "A1"
}

test "a rack reaches exactly as many squares as it has crates" {
  expect fallen([rack("A1", :east, 2), rack("C1", :south, 0), rack("D1", :south, 0)]) == "A1 C1"
}

test "a rack topples everything in reach, and not just the nearest" {
  expect fallen([rack("A1", :south, 3), rack("A2", :west, 0), rack("A4", :west, 0)]) == "A1 A2 A4"
}

test "racks beside, behind and diagonal to a fall are left standing" {
  others = ["B3", "C2", "C4", "D2", "D4"].map(name => rack(name, :north, 1))
  expect fallen([rack("C3", :east, 9)] + others) == "C3"
}

test "a fall stops at the wall, and doesn't come round to the next row" {
  expect fallen([rack("F1", :east, 9), rack("A2", :east, 0), rack("A1", :east, 0)]) == "F1"
}

test "a toppled rack falls the way that it leans, and a ring goes round once" {
  ring = [rack("B2", :east, 1), rack("B4", :north, 2), rack("C4", :west, 1), rack("C2", :south, 2)]
  expect fallen(ring) == "B2 C2 C4 B4"
  expect trace(ring, at("B2")).map(fall => fall.toppled_by?.name() else "forklift")
    == ["forklift", "B2", "C2", "C4"]
}

test "a fall reaches over a rack that's already down" {
  expect fallen([rack("B1", :east, 1), rack("C1", :west, 2), rack("A1", :south, 0)]) == "B1 C1 A1"
}

// The rule as someone at a table would apply it: walk each fall, a square at a time.
fn topple(racks: [Rack], square: Square, edit down: Set<Square>) {
  falling = rack_on(racks, square) else return
  if down.has(square) { return }
  down.add(square)
  var here = copy square
  for _ in falling.crates {
    here = here.next(falling.lean) else return
    topple(racks, here, edit down)
  }
}

type Height = Int where 0 <= it <= 6

test "the same racks fall as when it's played out by hand" (
  floor: [(Direction, Height)?; 36],
  bumped: Square,
) {
  var racks = List<Rack>(), down = Set<Square>()
  for i, square in grid.squares() {
    if floor[i] is some((lean, height)) { racks.push(rack(square.name(), lean, height)) }
  }

  topple(racks, bumped, edit down)
  falls = trace(racks, bumped)
  expect falls.size == down.size and falls.all(fall => down.has(fall.rack.square))
}
