// What several stages need to know of a game, and can work out from what the server has sent.
import ../../share/moves { racks_after }
import ../../share/racks { Rack, host_seat }
import ../../src/games { ShownGame }

// The racks as the moves so far have left them.
pub fn racks_of(game: ShownGame) -> List<Rack> {
  racks_after(game.floor, game.moves, game.players.size, game.first_seat)
}

pub fn am_host(game: ShownGame) -> Bool { game.my_seat == host_seat }

// Whether this is a match that goes on after its game `number`. It has a game for each player.
pub fn goes_on_after(game: ShownGame, number: Int) -> Bool {
  game.is_match and number < game.players.size
}
