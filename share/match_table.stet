// Where the players of a match stand.
import ./moves { PlayerCount }
import ./racks { Seat }

// One of a match's finished games, with each seat's points. The first has the number 1.
pub data Result { key id: Text, number: Int, points: List<Int> }

// A shared win counts.
pub fn Result.is_won_by(self, seat: Seat) -> Bool {
  claim result == every other in @points { other <= @points[seat] }

  @points.max() == @points[seat]
}

pub data Standing { key seat: Seat, total: Int, wins: Int, place: Int }

// Returns one for each seat. Players who are level share a place, and the next one is skipped.
pub fn standings(results: [Result], players: PlayerCount) -> List<Standing> {
  claim result.size == players
  claim every seat, own in result {
    own.seat == seat
      and own.total == results.sum(game => game.points[seat])
      and own.wins == results.count(game => game.is_won_by(own.seat))
      and own.place == 1 + result.count(other => is_ahead(other, own))
  }

  // However many games they've won, nobody is placed with or above someone who has more points.
  claim every own in result {
    every other in result { own.total <= other.total or own.place < other.place }
  }

  tallies = List.filled_by(players, seat => {
    (results.sum(game => game.points[seat]), results.count(game => game.is_won_by(seat)))
  })

  List.filled_by(players, seat => Standing {
    seat,
    total: tallies[seat].0,
    wins: tallies[seat].1,
    place: 1 + tallies.count(other => other > tallies[seat]),
  })
}

spec fn is_ahead(one: Standing, other: Standing) -> Bool {
  one.total > other.total or (one.total == other.total and one.wins > other.wins)
}

// Those who share a place are in seating order.
pub fn best_first(standings: [Standing]) -> List<Standing> {
  standings.sorted_by(standing => (standing.place, standing.seat))
}
