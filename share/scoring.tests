import ./grid { at }

// A1 topples C1, and F6 is left standing.
fn score_of(seat: Seat, insured: Str) -> Score {
  racks = [
    Rack { square: at("A1"), lean: :east, crates: [0, 1] },
    Rack { square: at("C1"), lean: :north, crates: [1, 1, 0, 2] },
    Rack { square: at("F6"), lean: :west, crates: [0, 0, 0, 1] },
  ]

  score(racks, collapse.trace(racks, at("A1")), seat, at(insured))
}

test "an insured rack that falls pays for every crate on it, whoever's it is" {
  expect score_of(0, "C1") == Score { standing: 3, payout: 4 } and score_of(0, "C1").total() == 7
  expect score_of(2, "C1") == Score { standing: 0, payout: 4 }
}

test "an insured rack that stands pays nothing, though one's own crates on it count" {
  expect score_of(1, "F6") == Score { standing: 1, payout: 0 }
}

test "players who tie share a place" {
  scores = [(1, 4), (3, 0), (5, 0), (0, 4)].map(((standing, payout)) => Score { standing, payout })
  expect scores.map(own => place(scores, own)) == [1, 4, 1, 3]
}
