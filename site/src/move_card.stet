// The controls for a turn.
import ../../share/grid { Direction }
import ../../share/moves { Move }
import ../../share/racks { Rack, Seat }
import ./compass { Compass }
import ./crate { Crate }

// `on.draft` gives the way to turn the rack, or none to stack a crate on it. The children go
// below the controls.
pub view MoveCard(
  seat: Seat,
  is_my_turn: Bool,
  rack: Rack?,
  draft: Move?,
  on.draft: Direction?,
  on.make: Move,
  children: view(),
) {
  <section class="card stack" class.ready={is_my_turn} aria-label="Your move">
    <div class="tools">
      <Compass
        current={rack?.lean}
        chosen={if draft is some(:turn(_, lean)) { lean } else { none }}
        is_disabled={draft is none}
        on.turn={on.draft(value)}
      >
        <button
          class="icon"
          aria-label="Stack a crate"
          aria-pressed={draft is some(:stack(_))}
          disabled={draft is none}
          on.click={on.draft(none)}
        >
          <Crate seat={seat}/>
        </button>
      </Compass>
      <div>
        <p class="about">
          if rack is some(picked) {
            <strong>"Rack {picked.square.name()}"</strong>
            "{picked.crates.size.with_noun("crate", "crates")}, leaning {picked.lean.name}"
          } else if is_my_turn {
            <strong>"Pick a rack"</strong>
            "Stack a crate on it, or turn it."
          } else {
            <strong>"While you wait"</strong>
            "Pick a rack to see how far it would fall."
          }
        </p>
        if draft is some(move) {
          // Without a tabindex, Safari doesn't give a button the focus when it's clicked.
          <button class="primary commit" tabindex="0" on.click={await on.make(move)}>
            {command(move)}
          </button>
        }
      </div>
    </div>
    children()
  </section>
}

fn command(move: Move) -> Text {
  match move {
    :stack(square) => "Stack on {square.name()}"
    :turn(square, lean) => "Turn {square.name()} {lean.name}"
  }
}
