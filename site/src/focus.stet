// Keeps the keyboard's place when a change to the game removes or disables what had the focus.
import browser { document }
import ../../share/grid { Square }
import ../../src/games { ShownGame }
import ./board
import ./order
import ./secret

pub view FocusKeeper(game: ShownGame) {
  var is_drawn = false
  var is_using_keys = false

  task follow_input {
    loop { @is_using_keys = await Window.wait_for_input(false) }
  }

  task catch_focus {
    run while game.stage is not :crashed

    // With "Hide" on, pressing "Insure" disables that button before the game has changed.
    restart on game, secret.is_insuring_hidden(game)

    // The page still shows what it did before, which at first is some other screen.
    had_focus = @is_drawn and is_anything_focused()
    await next_draw()
    @is_drawn = true
    if had_focus and not is_anything_focused() {
      board.focus(home(game), may_scroll: @is_using_keys)
    }
  }
}

// A button that has just been disabled is still the active element, but takes no keys.
fn is_anything_focused() -> Bool { document.active_element?.matches("body, :disabled") == false }

// The square that the player last played, or else the forklift's rack. It's none during the set-up,
// when the host carries on from where they were.
fn home(game: ShownGame) -> Square? {
  if game.stage is :setting_up { return none }
  for turn in reverse 0..game.moves.size {
    if order.mover_at(game, turn).seat == game.my_seat { return game.moves[turn].square() }
  }

  game.floor.target
}
