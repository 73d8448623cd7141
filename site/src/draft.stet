// What a player has in mind for their turn, and hasn't made yet.
import ../../share/grid { Direction, Square }
import ../../share/moves { Move }
import ../../share/racks { Rack, rack_on }
import ./advice { Advice }

// Each takes the place of the one before, so nothing comes back when a suggestion goes. A picked
// square has the way that the player has asked to turn its rack, if they have. It may have no rack,
// and may be picked on someone else's turn.
pub type Draft = nothing | picked(Square, turning: Direction?) | suggested(Advice)

pub fn Draft.square(self) -> Square? {
  match self {
    :nothing => none
    :picked(square, _) => square
    :suggested(advice) => advice.move.square()
  }
}

pub fn Draft.rack(self, racks: [Rack]) -> Rack? { rack_on(racks, try @square()) }

pub fn Draft.advice(self) -> Advice? {
  if self is :suggested(advice) { advice } else { none }
}

// Picking a rack drafts a crate for it, until the player asks to turn it instead.
pub fn Draft.move(self, racks: [Rack]) -> Move? {
  rack = try @rack(racks)
  match self {
    :suggested(advice) => advice.move
    :picked(square, some(lean)) if lean != rack.lean => Move.turn(square, lean)
    else => Move.stack(rack.square)
  }
}
