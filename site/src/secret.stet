// A player's own insurance, which they can take off the screen while others are looking.
import icons { Icon }
import storage
import ../../share/grid { Square }
import ../../src/games { ShownGame }
import ../../src/insurance
import ./board { Insured }

// Of the areas that outlast a sign-out, only :unsent gives each account a value of its own.
live hiding = storage.slot("hide-insurance", false, area: :unsent, shows_notice: false)

// The slot can be wrong at first: the server draws a page as if nothing were stored, and a browser
// that has crashed gets its last saves back after the page opens. Until then, nothing is shown.
var is_known = false
pub live is_hidden = not @is_known or @hiding.value

task find_out {
  // There's no such file, but a call about files waits its turn behind putting those saves back.
  // Stet doesn't promise that, so test/hidden_until_restored.mjs checks it.
  _ = await Storage.get_file("none")
  @hiding.read_again()
  @is_known = true
}

fn set_hidden(wants_hidden: Bool) {
  @hiding.set(wants_hidden)
  @is_known = true
}

// With "Hide" on, choosing ends at the press of "Insure". This is true from then until the reply.
pub fn is_sealed(game: ShownGame) -> Bool {
  @is_hidden and Server.insurance.insure.pending_for(game.id) is not none
}

// The insured rack, if the screen may show it.
pub fn shown_policy(game: ShownGame) -> Square? {
  if @is_hidden { none } else { game.my_policy }
}

pub fn marks(game: ShownGame) -> List<Insured> {
  square = shown_policy(game) else return []
  [Insured { square, seat: game.my_seat }]
}

pub view OwnPolicy(game: ShownGame) {
  <section class="card policy" aria-label="Your insurance">
    <Icon name={icons.umbrella}/>
    <p>
      if shown_policy(game) is some(square) {
        "You've secretly insured " <strong>{square.name()}</strong>
      } else if @is_known {
        "Your insurance is hidden"
      } else {
        "Your insurance is loading…"
      }
    </p>
    <button class="ghost small end" on.click={set_hidden(not @is_hidden)}>
      if @is_hidden { "Show" } else { "Hide" }
    </button>
  </section>
}
