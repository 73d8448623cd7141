// "Hide", with which a player takes their own insurance off the screen while others are looking.
import icons { Icon }
import storage
import ../../share/grid { Square }
import ../../src/games { ShownGame }
import ../../src/insurance
import ./board { Insured }

// The page is `loading` until the browser has said whether "Hide" is on, and shows no more then
// than if it were.
type Visibility = loading | hidden | shown

// Of the areas that outlast a sign-out, only :unsent gives each account a value of its own.
live hide = storage.slot("hide-insurance", false, area: :unsent, shows_notice: false)

// The slot can be wrong at first: the server draws a page as if nothing were stored, and a browser
// that has crashed gets its last saves back after the page opens.
var is_known = false

live visibility: Visibility = if not @is_known {
  :loading
} else if @hide.value {
  :hidden
} else {
  :shown
}

pub live may_show = @visibility is :shown

task find_out {
  // There's no such file, but a call about files waits its turn behind putting those saves back.
  // Stet doesn't promise that, so test/hidden_until_restored.mjs checks it.
  _ = await Storage.get_file("none")
  @hide.read_again()
  @is_known = true
}

fn set_hide(is_on: Bool) {
  @hide.set(is_on)
  @is_known = true
}

// With "Hide" on, this is true from the press of "Insure" until the reply.
pub fn is_insuring_hidden(game: ShownGame) -> Bool {
  not @may_show and Server.insurance.insure.pending_for(game.id) is not none
}

// The insured rack, if the screen may show it.
pub fn shown_policy(game: ShownGame) -> Square? {
  if @may_show { game.my_policy } else { none }
}

pub fn marks(game: ShownGame) -> List<Insured> {
  square = shown_policy(game) else return []
  [Insured { square, seat: game.my_seat }]
}

pub view OwnPolicy(game: ShownGame) {
  <section class="card policy" aria-label="Your insurance">
    <Icon name={icons.umbrella}/>
    <p>
      if shown_policy(game) is some(square) {
        "You've secretly insured " <strong>{square.name()}</strong>
      } else if @visibility is :loading {
        "Your insurance is loading…"
      } else {
        "Your insurance is hidden"
      }
    </p>
    <button class="ghost small end" on.click={set_hide(@may_show)}>
      if @may_show { "Hide" } else { "Show" }
    </button>
  </section>
}
