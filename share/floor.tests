import ./grid { at }

// A floor with a rack on each of these squares, leaning east. The forklift bumps the first.
pub fn floor_of(names: [Str]) -> Floor {
  Floor { spots: names.map(name => Spot { square: at(name), lean: :east }), target: at(names[0]) }
}

test "a second rack on a square only turns the first" {
  floor = floor_of(["A1", "B1"]).with_rack(at("A1"), :south) else never
  expect floor.spots.map(spot => spot.lean) == [:south, :east] and floor.target == at("A1")
}

test "a full floor takes no more racks, but its racks can still be turned" {
  full = Floor { spots: grid.squares()[..20].map(square => Spot { square, lean: :east }) }
  expect full.with_rack(at("F6"), :west) is none
  expect full.with_rack(at("A1"), :west) is not none
}

test "the forklift is only ever aimed at a rack" {
  floor = floor_of(["A1", "B1"])
  expect floor.with_target(at("C1")) is none and floor.with_target(at("B1"))?.target == at("B1")
  expect floor.without_rack(at("A1")).target is none
  expect floor.without_rack(at("B1")).target == at("A1")
}
