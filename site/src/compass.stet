// Four buttons for the way that a rack leans.
import icons { Icon }
import ../../share/grid { Direction }

// `current` is none if no rack is selected. The children go in the middle.
pub view Compass(
  current: Direction?,
  chosen: Direction? = none,
  is_disabled: Bool = false,
  on.turn: Direction,
  children: view(),
) {
  <div class="compass" role="group" aria-label="Turn the rack">
    for direction in Direction.all {
      <button
        class="icon {direction.name}"
        class.current={direction == current}
        aria-label="Lean {direction.name}"
        aria-pressed={direction == chosen}
        disabled={is_disabled or direction == current}
        on.click={await on.turn(direction)}
      >
        <Icon name={icons.arrow_up} style.rotate="{Int(direction) * 90}deg"/>
      </button>
    }
    <div class="middle">children()</div>
  </div>
}
