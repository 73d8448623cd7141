// Whose turn is whose. In a match, that differs from game to game.
import ../../share/moves
import ../../src/games { ShownGame, ShownPlayer }

pub fn mover_at(game: ShownGame, turn: Size) -> ShownPlayer {
  game.players[moves.seat_at(turn, game.players.size, game.first_seat)]
}

// The players, in the order that they move.
pub fn of_play(game: ShownGame) -> List<ShownPlayer> {
  List.filled_by(game.players.size, turn => mover_at(game, turn))
}
