// The chain reaction. The server scores by it, and the page forecasts and replays it.
import ./grid { Square }
import ./racks { Rack, rack_on }

// `toppled_by` is none for the rack that the forklift bumps.
pub data Fall { rack: Rack, toppled_by: Square? }

pub fn has_fallen(falls: [Fall], square: Square) -> Bool {
  claim result == any fall in falls { fall.rack.square == square }

  falls.any(fall => fall.rack.square == square)
}

// Returns the racks that fall when the one on `bumped` does, in the order that they go.
pub fn trace(racks: [Rack], bumped: Square) -> List<Fall> {
  // The bumped rack falls first, and only racks that are on the floor fall.
  claim result.is_empty() == every rack in racks { rack.square != bumped }
  claim if result.size > 0 { result[0].rack.square == bumped }
  claim every fall in result { racks.has(fall.rack) }

  // Every rack that a falling rack reaches falls too.
  claim every fall in result {
    every rack in racks {
      if fall.rack.reaches(rack.square) { has_fallen(result, rack.square) }
    }
  }

  // Nothing falls unless a rack that fell before it reached it.
  claim every i in 1..result.size { is_caused(result, i) }

  // No rack falls twice.
  claim every i in 0..result.size {
    every earlier in 0..i { result[earlier].rack.square != result[i].rack.square }
  }

  first = rack_on(racks, bumped) else return []
  var falls: List<Fall> = [Fall { rack: first, toppled_by: none }], landed: Size = 0
  while landed < falls.size {
    falling = copy falls[landed].rack
    for rack in racks {
      if falling.reaches(rack.square) and not has_fallen(falls, rack.square) {
        falls.push(Fall { rack, toppled_by: falling.square })
      }
    }

    landed += 1
  }

  falls
}

// The same for a floor whose host may not have picked the forklift's rack yet. Nothing falls then.
pub fn trace_if_aimed(racks: [Rack], target: Square?) -> List<Fall> {
  if target is some(bumped) { trace(racks, bumped) } else { [] }
}

spec fn is_caused(falls: [Fall], i: Int) -> Bool {
  0 <= i < falls.size and any earlier in 0..i {
    falls[i].toppled_by == falls[earlier].rack.square
      and falls[earlier].rack.reaches(falls[i].rack.square)
  }
}
