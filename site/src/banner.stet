// The line above the board, which says what's happening and whether it's up to this player.
import icons { Icon }
import ../../share/moves { rounds }
import ../../share/names { isolated }
import ../../src/games { ShownGame }
import ./crate { Crate }
import ./order

pub view Banner(game: ShownGame, headline: Str, is_up_to_me: Bool = false) {
  <title>"{headline} · {isolated(game.name)}"</title>
  <header class="banner">
    <hgroup>
      <h1 class="eyebrow">{isolated(game.name)}</h1>
      <p class="headline" class.mine={is_up_to_me} role="status">{headline}</p>
    </hgroup>
    if game.floor.target is some(target) and game.stage is not :crashed {
      <Countdown game={game} target={target.name()}/>
    }
    if game.is_match and game.stage is not :setting_up { <OrderOfPlay game={game}/> }
  </header>
}

view OrderOfPlay(game: ShownGame) {
  <div class="order">
    <strong>"Game {game.number} of {game.players.size}"</strong>
    <ol aria-label="Order of play">
      for player in order.of_play(game) {
        <li><Crate seat={player.seat}/><span>{isolated(player.name)}</span></li>
      }
    </ol>
  </div>
}

// The forklift creeps along a lane, by one mark for each round.
view Countdown(game: ShownGame, target: Str) {
  live rounds_done = game.moves.size / game.players.size

  <div class="countdown">
    <p>
      if game.stage is :playing {
        <strong>"Round {@rounds_done + 1} of {rounds}"</strong>
        <span class="muted">"Then the forklift bumps {target}"</span>
      } else {
        <span class="muted">"After {rounds} rounds, the forklift bumps {target}"</span>
      }
    </p>
    <div class="lane" aria-hidden="true">
      for round in 0..rounds {
        <span class.done={round < @rounds_done} class.now={round == @rounds_done}>
          if round == @rounds_done { <Icon name={icons.forklift}/> }
        </span>
      }
    </div>
  </div>
}
