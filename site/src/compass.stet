// Four buttons for the way that a rack leans.
import icons { Icon }
import ../../share/grid { Direction }

// `current` is none if no rack is selected.
pub view Compass(current: Direction?, is_disabled: Bool, on.turn: Direction) {
  <div class="compass" role="group" aria-label="Turn the rack">
    for direction in Direction.all {
      <button
        class="icon {direction.name}"
        class.current={direction == current}
        aria-label="Lean {direction.name}"
        disabled={is_disabled or current is none or direction == current}
        on.click={await on.turn(direction)}
      >
        <Icon name={icons.arrow_up} style.rotate="{Int(direction) * 90}deg"/>
      </button>
    }
    <small aria-hidden="true">"Lean"</small>
  </div>
}
