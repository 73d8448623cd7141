import ./floor { floor_of }
import ./grid { at }

test "each crate has the color of whoever's turn it was" {
  moves: List<Move> = [
    :stack(at("A1")),
    :turn(at("B1"), :south),
    :stack(at("A1")),
    :stack(at("B1")),
    :stack(at("A1")),
    :turn(at("B1"), :west),
  ]

  expect racks_after(floor_of(["A1", "B1", "C1"]), moves, 3, first: 0) == [
    Rack { square: at("A1"), lean: :east, crates: [0, 2, 1] },
    Rack { square: at("B1"), lean: :west, crates: [0] },
    Rack { square: at("C1"), lean: :east },
  ]
}

test "a move needs a rack, and turning one to face as it does is no way to pass" {
  racks = racks_after(floor_of(["A1"]), [], 2, first: 0)
  expect is_legal(racks, :stack(at("A1"))) and is_legal(racks, :turn(at("A1"), :north))
  expect not is_legal(
    racks,
    each(:stack(at("B1")), :turn(at("B1"), :north), :turn(at("A1"), :east)),
  )
}

test "crates keep their players' colors when another seat moves first" {
  moves = List.filled(4, Move.stack(at("A1")))
  expect racks_after(floor_of(["A1"]), moves, 3, first: 1)[0].crates == [1, 2, 0, 1]
  expect racks_after(floor_of(["A1"]), moves, 3, first: 2)[0].crates == [2, 0, 1, 2]
}
