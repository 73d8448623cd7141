// Each player picks one of the racks that they've been offered.
import icons { Icon }
import ../../share/grid { Square }
import ../../src/games { ShownGame }
import ../../src/insurance
import ./absences { Absences, StepAwayButton }
import ./banner { Banner }
import ./board { Board, Scene }
import ./match_card { MatchCard }
import ./order
import ./secret
import ./secret { OwnPolicy }
import ./seat_label { SeatLabel }

// Where this player's choosing stands. It's over once they've insured, or while a stand-in has
// their seat. With "Hide" on it ends sooner, at the press of "Insure", and is `sent_hidden` until
// the reply.
table Choosing | shows_offers: Bool | hides_choice: Bool {
  open         | true               | false
  sent_hidden  | true               | true
  over_hidden  | false              | true
  over_shown   | false              | false
}

fn choosing_in(game: ShownGame) -> Choosing {
  if game.my_policy is none and game.players[game.my_seat].control is :person {
    if secret.is_insuring_hidden(game) { :sent_hidden } else { :open }
  } else {
    if secret.may_show { :over_shown } else { :over_hidden }
  }
}

pub view InsureStage(game: ShownGame) {
  var chosen: Square? = none
  live choosing = choosing_in(game)
  live scene = Scene {
    racks: game.floor.empty_racks(),
    target: game.floor.target,
    offered: if @choosing.shows_offers { game.my_offers } else { [] },
    insured: secret.marks(game),
  }

  // So if the policy wasn't saved, the player chooses again with nothing picked.
  task forget_choice {
    run while @choosing is :sent_hidden

    @chosen = none
  }

  fn pick(square: Square) {
    if game.my_offers.has(square) and @choosing is not :sent_hidden { @chosen = square }
  }

  <Banner
    game={game}
    headline={
      if @choosing.shows_offers { "Insure a rack" } else { "Waiting for the others to insure" }
    }
    is_up_to_me={@choosing.shows_offers}
  />
  <div class="stage">
    <Board
      scene={@scene}
      selected={if @choosing.shows_offers { @chosen } else { none }}
      hidden_among={if @choosing.hides_choice { game.my_offers } else { [] }}
      on.pick={pick(value)}
    />
    <aside>
      <Absences game={game}/>
      if @choosing.shows_offers {
        <Offers game={game} choosing={@choosing} chosen={edit @chosen}/>
      } else if game.my_policy is not none {
        <OwnPolicy game={game}/>
      }
      <section class="card stack" aria-label="Players">
        <h2>"Players"</h2>
        <ul class="players">
          for player in order.of_play(game) {
            <li>
              <SeatLabel game={game} player={player}/>
              <span class="status end" class.success={player.is_insured}>
                if player.is_insured { "Insured" } else { "Choosing" }
              </span>
            </li>
          }
        </ul>
      </section>
      <MatchCard game={game}/>
      <StepAwayButton game={game}/>
    </aside>
  </div>
}

view Offers(game: ShownGame, choosing: Choosing, edit chosen: Square?) {
  <section class="card stack" aria-label="Your offers">
    <h2>"Your offers"</h2>
    <p class="muted">
      "These racks are offered to you alone. If the one that you insure falls, you score every crate on it, of any color."
    </p>
    <div class="offers">
      for square in game.my_offers key square {
        <button
          aria-pressed={square == @chosen}
          disabled={choosing is :sent_hidden}
          on.click={@chosen = square}
        >
          {square.name()}
        </button>
      }
    </div>
    // Without a tabindex, Safari doesn't give a button the focus when it's clicked.
    <button
      class="primary commit"
      tabindex="0"
      disabled={@chosen is none}
      on.click={if @chosen is some(square) { await Server.insurance.insure(game.id, square) }}
    >
      <Icon name={icons.lock}/>
      if @chosen is some(square) {
        "Insure {square.name()}"
      } else if choosing is :sent_hidden {
        "Insuring…"
      } else {
        "Pick a rack"
      }
    </button>
    <small class="muted">
      "You can't change it afterward, and nobody sees it until the crash."
    </small>
  </section>
}
