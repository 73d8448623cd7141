// Every move so far, with the newest first.
import ../../share/moves { Move }
import ../../share/names { isolated }
import ../../src/games { ShownGame }
import ./crate { Crate }
import ./order

pub view MoveLog(game: ShownGame) {
  if not game.moves.is_empty() {
    <section class="card stack" aria-label="Moves">
      <ol class="log" reversed tabindex="0" aria-label="Moves, newest first">
        for turn in reverse 0..game.moves.size {
          player = order.mover_at(game, turn)
          <li>
            <Crate seat={player.seat}/>
            <span>"{isolated(player.name)} {deed(game.moves[turn])}"</span>
            <small class="muted end">"Round {turn / game.players.size + 1}"</small>
          </li>
        }
      </ol>
    </section>
  }
}

fn deed(move: Move) -> Text {
  match move {
    :stack(square) => "stacked on {square.name()}"
    :turn(square, lean) => "turned {square.name()} {lean.name}"
  }
}
