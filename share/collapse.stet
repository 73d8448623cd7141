// The chain reaction. The server scores by it, and the page forecasts and replays it.
import ./grid { Square }
import ./racks { Rack, rack_on }

// `toppled_by` is none for the rack that the forklift bumps.
pub data Fall { rack: Rack, toppled_by: Square? }

pub fn has_fallen(falls: [Fall], square: Square) -> Bool {
  falls.any(fall => fall.rack.square == square)
}

// Returns the racks that fall when the one on `bumped` does, in the order that they go.
pub fn trace(racks: [Rack], bumped: Square) -> List<Fall> {
  first = rack_on(racks, bumped) else return []
  var falls: List<Fall> = [Fall { rack: first, toppled_by: none }], landed: Size = 0
  while landed < falls.size {
    falling = copy falls[landed].rack
    for rack in racks {
      if falling.reaches(rack.square) and not has_fallen(falls, rack.square) {
        falls.push(Fall { rack, toppled_by: falling.square })
      }
    }

    landed += 1
  }

  falls
}
