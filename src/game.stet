// A game as it's saved. It holds nothing that has to be hidden from its players.
import ../share/racks { max_players }

// A form shows the message that follows a `where`.
pub type GameName = Text
  where not it.is_blank() and it.char_count() <= 60, "Enter a name of up to 60 characters."

pub data Player { id: Text, name: Text }

// The players are in the order that they move, and a player's place in that order is their seat.
pub data Game { name: GameName, players: List<Player> } where 1 <= players.size <= max_players

pub fn Game.host(self) -> read Player { @players[0] }
