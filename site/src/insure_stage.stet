// Each player picks one of the racks that they've been offered.
import icons { Icon }
import ../../share/grid { Square }
import ../../share/moves { racks_after }
import ../../src/games { ShownGame }
import ../../src/insurance
import ./absences { Absences, StepAwayButton }
import ./banner { Banner }
import ./board { Board, Scene }
import ./match_card { MatchCard }
import ./order
import ./secret
import ./secret { OwnPolicy }
import ./seat_label { SeatLabel }

pub view InsureStage(game: ShownGame) {
  var chosen: Square? = none
  live is_choosing = game.my_policy is none and game.players[game.my_seat].control is :person
  live is_sealed = secret.is_sealed(game)
  live scene = Scene {
    racks: racks_after(game.floor, [], 1),
    target: game.floor.target,
    offered: if @is_choosing { game.my_offers } else { [] },
    insured: secret.marks(game),
  }

  task forget_choice {
    run while @is_sealed

    @chosen = none
  }

  <Banner
    game={game}
    headline={if @is_choosing { "Insure a rack" } else { "Waiting for the others to insure" }}
    is_up_to_me={@is_choosing}
  />
  <div class="stage">
    <Board
      scene={@scene}
      selected={if @is_choosing { @chosen } else { none }}
      concealed={
        if secret.is_hidden and (@is_sealed or not @is_choosing) { game.my_offers } else { [] }
      }
      on.pick={if game.my_offers.has(value) and not @is_sealed { @chosen = value }}
    />
    <aside>
      <Absences game={game}/>
      if @is_choosing {
        <Offers game={game} chosen={edit @chosen} is_sealed={@is_sealed}/>
      } else if game.my_policy is not none {
        <OwnPolicy game={game}/>
      }
      <section class="card stack" aria-label="Players">
        <h2>"Players"</h2>
        <ul class="players">
          for player in order.of_play(game) {
            <li>
              <SeatLabel game={game} player={player}/>
              <span class="status end" class.success={player.is_insured}>
                if player.is_insured { "Insured" } else { "Choosing" }
              </span>
            </li>
          }
        </ul>
      </section>
      <MatchCard game={game}/>
      <StepAwayButton game={game}/>
    </aside>
  </div>
}

view Offers(game: ShownGame, edit chosen: Square?, is_sealed: Bool) {
  <section class="card stack" aria-label="Your offers">
    <h2>"Your offers"</h2>
    <p class="muted">
      "These racks are offered to you alone. If the one that you insure falls, you score every crate on it, of any color."
    </p>
    <div class="offers">
      for square in game.my_offers key square {
        <button aria-pressed={square == @chosen} disabled={is_sealed} on.click={@chosen = square}>
          {square.name()}
        </button>
      }
    </div>
    // Without a tabindex, Safari doesn't give a button the focus when it's clicked.
    <button
      class="primary commit"
      tabindex="0"
      disabled={@chosen is none}
      on.click={if @chosen is some(square) { await Server.insurance.insure(game.id, square) }}
    >
      <Icon name={icons.lock}/>
      if @chosen is some(square) {
        "Insure {square.name()}"
      } else if is_sealed {
        "Insuring…"
      } else {
        "Pick a rack"
      }
    </button>
    <small class="muted">
      "You can't change it afterward, and nobody sees it until the crash."
    </small>
  </section>
}
