// What a visitor sees: the idea of the game, a crash to set off, and the way in.
import icons { Icon }
import router
import ../../share/collapse
import ../../share/collapse { Fall }
import ../../share/grid { Direction, Square }
import ../../share/racks { Rack, Seat }
import ./how_to_play { HowToPlay }
import ./playback { playback }
import ./sign_in { SignInForm }
import ./warehouse { Warehouse }

pub view Welcome() {
  <main class="welcome">
    <div class="pitch">
      <h1>"Mind the Racks"</h1>
      <p>
        "Every crate makes a rack worth more, and lets it fall farther. Everyone has secretly insured one. And the forklift is coming."
      </p>
      if router.segments().first() == "join" {
        <p class="alert primary">"You've been invited to a game. Sign in to take your seat."</p>
      }
      <SignInForm/>
    </div>
    <Demo/>
    <section aria-label="How to play"><HowToPlay/></section>
  </main>
}

const demo_racks: List<Rack> = [
  rack(1, 1, :east, [0, 1, 2]),
  rack(4, 1, :south, [1, 3, 3]),
  rack(4, 4, :west, [2, 0]),
  rack(2, 4, :north, [3]),
  rack(2, 3, :west, [0, 2]),
  rack(0, 3, :south, [1, 0]),
  rack(3, 0, :west, [2, 2]),
  rack(5, 2, :north, [0, 3, 0, 1]),
  rack(3, 5, :east, [1]),
]

const demo_falls: List<Fall> = collapse.trace(demo_racks, demo_racks[0].square)

fn rack(column: Int, row: Int, lean: Direction, crates: [Seat]) -> Rack {
  Rack { square: Square { column, row }, lean, crates }
}

view Demo() {
  var is_bumped = false
  live film = playback(demo_falls.size, starts_playing: false)

  <figure class="demo">
    <Warehouse
      racks={demo_racks}
      target={demo_racks[0].square}
      forecast={if @is_bumped { [] } else { demo_falls }}
      fallen={demo_falls[..if @is_bumped { @film.fallen } else { 0 }]}
      is_forklift_coming={@film.is_playing}
    />
    <button
      disabled={@film.is_playing}
      on.click={
        @is_bumped = true
        @film.replay()
      }
    >
      <Icon name={icons.forklift}/>
      "Send in the forklift"
    </button>
  </figure>
}
