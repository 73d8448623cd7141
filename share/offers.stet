// Everyone insures a different rack, and nobody may learn another's. Refusing a rack because it's
// taken would give that away, so the racks are dealt out first, and each player picks from their
// own.
import ./floor { Floor }
import ./grid { Square }
import ./moves { PlayerCount }

// With fewer, there would be nothing to choose.
const min_offers = 2

// The forklift's rack is left out, since it's certain to fall.
pub fn insurable(floor: Floor) -> List<Square> {
  claim every square in result { floor.has_rack(square) and square != floor.target }
  claim every spot in floor.spots { spot.square == floor.target or result.has(spot.square) }
  claim has_no_repeats(result)
  claim result.size >= floor.spots.size - 1

  floor.spots.map(spot => spot.square).filter(square => square != floor.target)
}

// Gives each player an equal run of the deck. What's left over is offered to nobody.
pub fn deal(deck: [Square], players: PlayerCount) -> List<List<Square>> {
  claim result.size == players
  claim every hand in result { hand.size == deck.size / players }
  claim every hand in result {
    every square in hand { deck.has(square) }
  }

  // No rack is offered to two players, if none is in the deck twice.
  claim if has_no_repeats(deck) {
    every seat in 0..players {
      every earlier in 0..seat {
        every square in result[seat] { not result[earlier].has(square) }
      }
    }
  }

  share = deck.size / players
  List.filled_by(players, seat => deck[seat * share..(seat + 1) * share])
}

pub spec fn has_no_repeats(deck: [Square]) -> Bool {
  every i in 0..deck.size {
    every j in 0..i { deck[i] != deck[j] }
  }
}

// What the host still has to do before the game can start, if anything.
pub fn reason_not_to_start(floor: Floor, players: PlayerCount) -> Text? {
  claim (result is none)
    == (floor.target is not none and players >= 2 and floor.spots.size - 1 >= 2 * players)

  needed = players * min_offers + 1
  if floor.spots.is_empty() {
    "Set out some racks, or pick a ready-made floor."
  } else if floor.target is none {
    "Pick the rack that the forklift will bump."
  } else if players < 2 {
    "Invite a friend, or add a robot."
  } else if floor.spots.size < needed {
    "{players} players need at least {needed} racks, so that each has some to choose from."
  } else {
    none
  }
}
