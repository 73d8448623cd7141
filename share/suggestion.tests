import random
import ./floor { Floor, floor_of }
import ./floor_plans { Plan }
import ./grid { Direction, at }

// What's suggested to whoever is next, after two players have taken turns to stack on these racks.
fn after_stacking(floor: Floor, names: [Str], insured: Str) -> (Move, Int) {
  racks = moves.racks_after(floor, names.map(name => Move.stack(at(name))), 2, first: 0)
  found = best(racks, floor.target else never, names.size % 2, at(insured)) else never
  (found.move, found.points)
}

test "the first move on the Stockroom floor is a crate on its first rack, whatever is insured" {
  insured = each("B2", "C2", "E2", "B3", "E3", "B5", "C5", "E5")
  expect after_stacking(Plan.stockroom.floor(), [], insured) == (Move.stack(at("B2")), 1)
}

test "of the moves that score alike, the one that brings down the others' crates is suggested" {
  insured = each("B2", "C2", "E2", "B3", "B5", "E5")
  expect after_stacking(Plan.stockroom.floor(), ["E3", "C5", "C3", "C5", "C3", "C5"], insured)
    == (Move.turn(at("C3"), :south), 1)
}

test "a payout counts, and so do the crates that a turn saves" {
  row = floor_of(["A1", "B1", "C1", "D1", "E1"])
  stacked: List<Str> = ["A1", "D1", "A1", "D1", "A1", "D1", "A1", "D1"]
  expect after_stacking(row, stacked, "D1") == (Move.stack(at("D1")), 5)
  expect after_stacking(row, stacked + ["D1"], each("B1", "C1", "E1"))
    == (Move.turn(at("A1"), :north), 4)
}

test "racks are read along each row, in whatever order the floor lists them" {
  expect after_stacking(floor_of(["F6", "A2", "C1", "B1"]), [], "A2") == (Move.stack(at("B1")), 1)
}

test "stacking comes before turning, even a rack that's read sooner" {
  // Either a crate on F6 or turning A1 away from B1 leaves one of the player's standing.
  expect after_stacking(floor_of(["A1", "B1", "F6"]), ["B1", "A1"], "F6")
    == (Move.stack(at("F6")), 1)
}

test "a floor with no racks has no suggestion" { expect best([], at("A1"), 0, none) is none }

// ## A plain model, from the rules' own words

// The player's points, and the others' standing crates, if the forklift came now.
fn tally(racks: [Rack], bumped: Square, seat: Seat, insured: Square?) -> (Int, Int) {
  var down: List<Square> = [bumped]
  for _ in racks {
    for falling in racks {
      if not down.has(falling.square) { continue }
      var here = copy falling.square
      for _ in falling.crates {
        here = here.next(falling.lean) else break
        if not down.has(here) { down.push(here) }
      }
    }
  }

  var points = 0, others = 0
  for rack in racks {
    for owner in rack.crates {
      if down.has(rack.square) {
        if rack.square == insured { points += 1 }
      } else if owner == seat {
        points += 1
      } else {
        others += 1
      }
    }
  }

  (points, others)
}

// This goes through the moves in the order that settles ties, and keeps the first of the best.
fn plain_best(racks: [Rack], bumped: Square, seat: Seat, insured: Square?) -> Suggestion? {
  var in_order = grid.squares().map(square => Move.stack(square))
  for square in grid.squares() {
    for lean in [Direction.north, :east, :south, :west] { in_order.push(:turn(square, lean)) }
  }

  var kept: Suggestion? = none
  for move in in_order {
    i = racks.find_where(rack => rack.square == move.square()) else continue
    var played: List<Rack> = racks
    match move {
      :stack(_) => played[i].crates.push(seat)
      :turn(_, lean) if lean == racks[i].lean => continue
      :turn(_, lean) => played[i].lean = lean
    }

    (points, others) = tally(played, bumped, seat, insured)
    if kept is some(lead) and (lead.points, -lead.others_standing) >= (points, -others) { continue }
    kept = Suggestion { move, points, others_standing: others }
  }

  kept
}

test "on any floor, the suggestion is the plain model's" (seed: u32, seat: Seat, is_hidden: Bool) {
  var luck = random.new(seed)
  squares = luck.sample(grid.squares(), 2 + luck.below(19))
  var racks = squares.map(square => Rack { square, lean: Direction.all[luck.below(4)] })
  for _ in 0..luck.below(60) { racks[luck.below(racks.size)].crates.push(luck.below(6)) }
  insured: Square? = if is_hidden { none } else { squares[1] }
  expect best(racks, squares[0], seat, insured) == plain_best(racks, squares[0], seat, insured)
}
