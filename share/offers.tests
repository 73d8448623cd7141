import ./floor { floor_of }
import ./grid { at }

test "the racks are dealt evenly, and the forklift's is never offered" {
  deck = insurable(floor_of(["C3", "A1", "B1", "C1", "D1", "E1"]))
  expect deal(deck, 2) == [[at("A1"), at("B1")], [at("C1"), at("D1")]]
}

test "a game needs racks, a target, two players, and two offers for each" {
  five = floor_of(["A1", "B1", "C1", "D1", "E1"])
  expect reason_not_to_start(five, 2) is none
  expect reason_not_to_start(five, 1) == "Invite a friend, or add a robot."
  expect reason_not_to_start(five.without_rack(at("E1")), 2)
    == "2 players need at least 5 racks, so that each has some to choose from."
  expect reason_not_to_start(five.without_rack(at("A1")), 2)
    == "Pick the rack that the forklift will bump."
  expect reason_not_to_start(Floor {}, 2) == "Set out some racks, or pick a ready-made floor."
}
