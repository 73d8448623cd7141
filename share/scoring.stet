// What each player scores when the racks come down.
import ./collapse { Fall, has_fallen }
import ./grid { Square }
import ./racks { Rack, Seat }

pub data Score { standing: Int, payout: Int }

pub fn Score.total(self) -> Int { @standing + @payout }

// `insured` is none for someone whose rack isn't known, which leaves out their payout.
pub fn score(racks: [Rack], falls: [Fall], seat: Seat, insured: Square?) -> Score {
  claim result.standing == racks
    .filter(rack => not has_fallen(falls, rack.square))
    .sum(rack => rack.crates.count(owner => owner == seat))
  claim result.payout
    == racks
      .filter(rack => rack.square == insured and has_fallen(falls, rack.square))
      .sum(rack => rack.crates.size)

  // No crate counts twice, and insurance never pays for a rack that's still standing.
  claim 0 <= result.standing + result.payout <= racks.sum(rack => rack.crates.size)
  claim if result.payout != 0 { insured is some(square) and has_fallen(falls, square) }

  var standing = 0, payout = 0
  for rack in racks {
    if not has_fallen(falls, rack.square) {
      standing += rack.crates.count(owner => owner == seat)
    } else if rack.square == insured {
      payout += rack.crates.size
    }
  }

  Score { standing, payout }
}

// The winner's place is 1. Players who tie share a place, and the next one is skipped.
pub fn place(scores: [Score], own: Score) -> Int {
  claim (result == 1)
    == every other in scores { other.standing + other.payout <= own.standing + own.payout }
  claim result
    == 1 + scores.count(other => other.standing + other.payout > own.standing + own.payout)

  1 + scores.count(other => other.total() > own.total())
}

// Nobody is placed below someone who scored less, or apart from someone who scored the same.
pub proof fn places_follow_scores(scores: [Score], own: Score, other: Score) {
  require scores.has(own) and scores.has(other)
  claim (place(scores, own) < place(scores, other))
    == (own.standing + own.payout > other.standing + other.payout)
  claim 1 <= place(scores, own) <= scores.size
}
