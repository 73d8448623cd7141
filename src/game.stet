// A game as it's saved. It holds nothing that has to be hidden from its players.
import ../share/floor { Floor }
import ../share/grid { Square }
import ../share/moves { Move, racks_after, rounds, seat_at }
import ../share/racks { Rack, Seat, max_players }

// A form shows the message that follows a `where`.
pub type GameName = Text
  where not it.is_blank() and it.char_count() <= 60, "Enter a name of up to 60 characters."

pub data Player { id: Text, name: Text, is_insured: Bool = false }

pub type Stage = setting_up | insuring | playing | crashed

// The players are in the order that they move, and the first is the host. Whoever knows `code` is
// invited.
pub data Game {
  name: GameName,
  code: Text,
  players: List<Player>,
  floor: Floor = Floor {},
  is_started: Bool = false,
  moves: List<Move> = [],
} where 1 <= players.size <= max_players

pub fn Game.host(self) -> read Player { @players[0] }

pub fn Game.seat_of(self, player_id: Str) -> Seat? {
  Seat(try @players.find_where(player => player.id == player_id))
}

pub fn Game.is_full(self) -> Bool { @players.size == max_players }

pub fn Game.stage(self) -> Stage {
  if not @is_started {
    :setting_up
  } else if @players.any(player => not player.is_insured) {
    :insuring
  } else if @moves.size < @players.size * rounds {
    :playing
  } else {
    :crashed
  }
}

pub fn Game.seat_to_move(self) -> Seat { seat_at(@moves.size, @players.size) }

pub fn Game.racks(self) -> List<Rack> { racks_after(@floor, @moves, @players.size) }

pub fn Game.bumped(self) -> Square {
  @floor.target else panic("a game can't start without a rack to bump")
}
