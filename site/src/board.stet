// The warehouse with a button over each square. Tab stops at one of them, and the arrow keys reach
// the rest.
import browser { document }
import icons { Icon }
import ../../share/collapse { Fall, has_fallen }
import ../../share/grid
import ../../share/grid { Direction, Square }
import ../../share/racks { Rack, Seat, rack_on }
import ./crate
import ./warehouse { Warehouse }

pub data Insured { key seat: Seat, square: Square }

// What a board shows.
pub data Scene {
  racks: List<Rack>,
  target: Square?,
  forecast: List<Fall> = [],
  fallen: List<Fall> = [],
  is_forklift_coming: Bool = false,
  offered: List<Square> = [],
  insured: List<Insured> = [],
  drafted_crate: Square? = none,  // This rack's top crate hasn't been stacked yet.
  last_moved: Square? = none,
}

// With "Hide" on, the insured rack is `hidden_among` some squares, and nothing may single out one
// of them. So whenever the board changes, the keyboard's place moves from any of them to the
// forklift's rack. And while there are any, no square lights up under the pointer.
pub view Board(
  scene: Scene,
  selected: Square? = none,
  hidden_among: [Square] = [],
  on.pick: Square,
) {
  var cursor = Square { column: 0, row: 0 }

  task step_off {
    restart on hidden_among, scene

    if hidden_among.has(@cursor) and scene.target is some(target) {
      if document.active_element?.id == id_of(@cursor) { focus(target, may_scroll: false) }
      @cursor = target
    }
  }

  <div id="board" class="board">
    <div class="letters" aria-hidden="true">
      for column in 0..grid.side { <span>{grid.column_name(column)}</span> }
    </div>
    <div class="numbers" aria-hidden="true">
      for row in 1..=grid.side { <span>"{row}"</span> }
    </div>
    <div class="floor">
      <Warehouse
        racks={scene.racks}
        target={scene.target}
        forecast={scene.forecast}
        fallen={scene.fallen}
        is_forklift_coming={scene.is_forklift_coming}
        selected={selected}
        drafted_crate={scene.drafted_crate}
      />
      <div
        class="squares"
        class.no-hover={not hidden_among.is_empty()}
        role="group"
        aria-label="Warehouse floor"
        on.keydown={
          direction = arrow_key(event.key) else return
          event.prevent_default()
          if @cursor.next(direction) is some(next) { Window.focus(id_of(next)) }
        }
      >
        for square in grid.squares() key square {
          <button
            id={id_of(square)}
            class="plain"
            class.faded={not scene.offered.is_empty() and not scene.offered.has(square)}
            class.recent={square == scene.last_moved}
            tabindex={if square == @cursor { 0 } else { -1 }}
            aria-label={describe(scene, square)}
            aria-pressed={square == selected}
            on.focus={@cursor = square}
            on.click={on.pick(square)}
          >
            <Tags scene={scene} square={square}/>
          </button>
        }
      </div>
    </div>
  </div>
}

fn id_of(square: Square) -> HtmlName { "at-{square.column}-{square.row}" }

// With no square, this goes to the one that Tab stops at.
pub fn focus(square: Square?, may_scroll: Bool) {
  selector = if square is some(place) { "#{id_of(place)}" } else { "#board [tabindex='0']" }
  if document.query_selector(selector) is some(button) {
    button.focus(prevent_scroll: not may_scroll)
  }
}

table arrow_key(key: Str) -> Direction? {
  "ArrowUp"    => :north
  "ArrowRight" => :east
  "ArrowDown"  => :south
  "ArrowLeft"  => :west
  else         => none
}

// The small labels on a rack's corners.
view Tags(scene: Scene, square: Square) {
  if square == scene.target {
    <span class="tag forklift"><Icon name={icons.forklift}/></span>
  }
  if scene.offered.has(square) {
    <span class="tag offer"><Icon name={icons.umbrella}/></span>
  }
  for mark in scene.insured if mark.square == square {
    <span class="tag cover seat-{mark.seat}"><Icon name={icons.umbrella}/></span>
  }
  if rack_on(scene.racks, square) is some(rack) and not rack.crates.is_empty() {
    <span class="tag count" class.lost={has_fallen(scene.fallen, square)}>
      "{rack.crates.size}"
    </span>
  }
}

// All that the picture says about a square, for someone who can't see it.
fn describe(scene: Scene, square: Square) -> Text {
  rack = rack_on(scene.racks, square) else return "{square.name()}: no rack"
  var facts: List<Text> = ["{square.name()}: {contents(rack)}", "leans {rack.lean.name}"]
  if square == scene.target { facts.push("the forklift's") }
  if scene.offered.has(square) { facts.push("offered to you") }
  for mark in scene.insured {
    if mark.square == square { facts.push("insured by {crate.color_name(mark.seat)}") }
  }

  if has_fallen(scene.forecast, square) { facts.push("would fall") }
  if has_fallen(scene.fallen, square) { facts.push("fell") }
  facts.join(", ")
}

// Such as "2 red and 1 blue".
fn contents(rack: Rack) -> Text {
  if rack.crates.is_empty() { return "empty" }
  var parts = List<Text>()
  for seat in Set.of(rack.crates.sorted()) {
    parts.push("{rack.crates.count(owner => owner == seat)} {crate.color_name(seat)}")
  }

  parts.join(" and ")
}
