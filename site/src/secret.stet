// A player's own insurance, which they can take off the screen while others are looking.
import icons { Icon }
import storage
import ../../share/grid { Square }
import ../../src/games { ShownGame }
import ./board { Insured }

// Of the areas that outlast a sign-out, only :unsent gives each account a value of its own.
live hiding = storage.slot("hide-insurance", false, area: :unsent, shows_notice: false)
live is_hidden = @hiding.value

// The insured rack, if the screen may show it.
pub fn shown_policy(game: ShownGame) -> Square? {
  if @is_hidden { none } else { game.my_policy }
}

pub fn marks(game: ShownGame) -> List<Insured> {
  square = shown_policy(game) else return []
  [Insured { square, seat: game.my_seat }]
}

pub view OwnPolicy(game: ShownGame) {
  <section class="card policy" aria-label="Your insurance">
    <Icon name={icons.umbrella}/>
    <p>
      if shown_policy(game) is some(square) {
        "You've secretly insured " <strong>{square.name()}</strong>
      } else {
        "Your insurance is hidden"
      }
    </p>
    <button class="ghost small end" on.click={@hiding.set(not @is_hidden)}>
      if @is_hidden { "Show" } else { "Hide" }
    </button>
  </section>
}
