// What each player would score if the forklift came now, as far as this player can know.
import ../../share/racks { Seat }
import ../../share/scoring
import ../../share/scoring { Score }
import ../../src/games { ShownGame }
import ./board { Scene }
import ./order
import ./seat_label { SeatLabel }
import ./secret

// `preview` is the board after the move that's being drafted.
pub view Standings(game: ShownGame, now: Scene, preview: Scene) {
  <section class="card stack" aria-label="Standings">
    <h2>"If the forklift came now"</h2>
    <ul class="players">
      for player in order.of_play(game) {
        before = known_score(game, now, player.seat)
        after = known_score(game, preview, player.seat)
        <li aria-current={player.seat == order.mover_at(game, game.moves.size).seat}>
          <SeatLabel game={game} player={player}/>
          <span class="points end">
            <Figure before={before.standing} after={after.standing}/>
            " safe"
            if before.payout > 0 or after.payout > 0 {
              " + "
              <Figure before={before.payout} after={after.payout}/>
              " insured"
            }
          </span>
        </li>
      }
    </ul>
    <small class="muted">
      "Racks edged in red would fall. Only your own insurance is counted."
    </small>
  </section>
}

fn known_score(game: ShownGame, scene: Scene, seat: Seat) -> Score {
  insured = if seat == game.my_seat { secret.shown_policy(game) } else { none }
  scoring.score(scene.racks, scene.forecast, seat, insured)
}

view Figure(before: Int, after: Int) {
  if after != before { "{before} → " }
  <strong class.success={after > before} class.danger={after < before}>"{after}"</strong>
}
