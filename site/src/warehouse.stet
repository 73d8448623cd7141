// A picture of the warehouse from above. Each square is 100 units wide.
import ../../share/collapse { Fall, has_fallen }
import ../../share/grid
import ../../share/grid { Direction, Square }
import ../../share/racks { Rack, rack_on }
import ./crate { CrateShape }

// `forecast` has the racks that would fall, and `fallen` those that have. `selected` is one whose
// reach is shown.
pub view Warehouse(
  racks: [Rack],
  target: Square?,
  forecast: [Fall] = [],
  fallen: [Fall] = [],
  is_forklift_coming: Bool = false,
  selected: Square? = none,
  drafted_crate: Square? = none,
) {
  <svg class="warehouse" viewBox="0 0 600 600" aria-hidden="true">
    <rect class="concrete" width="600" height="600"/>
    for line in 1..grid.side {
      <path class="joint" d="M{line * 100} 0V600M0 {line * 100}H600"/>
    }
    if target is some(square) { <HazardPaint square={square}/> }
    for fall in forecast key fall.rack.square { <FallPath rack={fall.rack} class="forecast"/> }
    if selected is some(square) and rack_on(racks, square) is some(rack) {
      <FallPath rack={rack} class="selected"/>
    }
    for rack in racks if not has_fallen(fallen, rack.square) key rack.square {
      <Frame rack={rack} is_doomed={has_fallen(forecast, rack.square)}/>
    }
    for fall in fallen key fall.rack.square { <Wreck rack={fall.rack}/> }
    if is_forklift_coming and target is some(square) and rack_on(racks, square) is some(rack) {
      <Forklift rack={rack}/>
    }
    for rack in racks key rack.square {
      <Load
        rack={rack}
        is_spilled={has_fallen(fallen, rack.square)}
        is_top_drafted={rack.square == drafted_crate}
      />
    }
  </svg>
}

fn middle(line: Int) -> Int { line * 100 + 50 }

// Shapes are drawn leaning north, and then turned.
fn degrees(lean: Direction) -> Int { Int(lean) * 90 }

// Puts the origin in the middle of a square, with north turned toward `lean`.
view On(square: Square, lean: Direction = :north, children: view()) {
  <g transform="translate({middle(square.column)} {middle(square.row)})">
    <g class="turning" style.rotate="{degrees(lean)}deg">children()</g>
  </g>
}

view HazardPaint(square: Square) {
  <On square={square}>
    <rect class="hazard" x="-46" y="-46" width="92" height="92"/>
    <rect class="hazard stripes" x="-46" y="-46" width="92" height="92"/>
  </On>
}

// The squares that a rack would come down on.
view FallPath(rack: Rack, ...path) {
  live tip = -rack.reach() * 100 - 46

  if rack.reach() > 0 {
    <On square={rack.square} lean={rack.lean}>
      <path d="M-41 0V{@tip + 24}L0 {@tip}L41 {@tip + 24}V0Z" .../>
    </On>
  }
}

view Frame(rack: Rack, is_doomed: Bool) {
  <On square={rack.square} lean={rack.lean}>
    <g class="rack" class.doomed={is_doomed}>
      <rect class="deck" x="-33" y="-31" width="66" height="64" rx="5"/>
      <path class="slats" d="M-26-14H26M-26 2H26M-26 18H26"/>
      <path class="beam" d="M-34-29V-36H-15L0-51 15-36H34V-29Z"/>
    </g>
  </On>
}

// A rack on its side, which is as long as it was tall, and a mark where it stood.
view Wreck(rack: Rack) {
  live top = -rack.reach() * 100 - 30

  <On square={rack.square} lean={rack.lean}>
    <rect class="footprint" x="-36" y="-36" width="72" height="72" rx="6"/>
    <g class="wreck">
      for rung in 0..=rack.reach() * 2 + 1 {
        <path class="rung" d="M-27 {25 - rung * 50}h54"/>
      }
      <path class="rail" d="M-28 32V{@top}M28 32V{@top}"/>
    </g>
  </On>
}

// It drives up behind the rack, forks first.
view Forklift(rack: Rack) {
  <On square={rack.square} lean={rack.lean}>
    <g class="truck">
      <path class="forks" d="M-13 48V20M13 48V20M-24 48H24"/>
      <path class="tires" d="M-26 58v12M26 58v12M-26 92v10M26 92v10"/>
      <rect class="body" x="-23" y="52" width="46" height="60" rx="9"/>
      <rect class="cab" x="-15" y="62" width="30" height="28" rx="4"/>
    </g>
  </On>
}

view Load(rack: Rack, is_spilled: Bool, is_top_drafted: Bool) {
  <g transform="translate({middle(rack.square.column)} {middle(rack.square.row)})">
    for i, owner in rack.crates key i {
      (x, y, scale) = if is_spilled { on_floor(i, rack) } else { on_shelf(i, rack.crates.size) }
      <g
        class="load"
        class.drafted={is_top_drafted and i == rack.crates.size - 1}
        style.translate="{x}px {y}px"
        style.scale={scale}
        style.rotate="{if is_spilled { 25 + i * 67 % 180 } else { 0 }}deg"
      >
        <CrateShape seat={owner}/>
      </g>
    }
  </g>
}

// Where a rack's crate goes, and its scale. They fill rows from the bottom, and shrink to fit.
fn on_shelf(i: Int, count: Int) -> (F64, F64, F64) {
  var per_row = 2
  while per_row * per_row < count { per_row += 1 }
  size = 54.0 / F64(per_row)
  (size * (F64(i % per_row) + 0.5) - 27.0, 27.0 - size * (F64(i / per_row) + 0.5), size / 20.0)
}

// Spilled crates are strewn along the fall, and the higher that one was, the farther it goes.
fn on_floor(i: Int, rack: Rack) -> (F64, F64, F64) {
  along = (rack.reach() * 100 + 40) * (i + 1) / rack.crates.size - 25
  aside = (i * 37 + rack.square.column * 13 + rack.square.row * 29) % 57 - 28
  (across, down) = (rack.lean.across, rack.lean.down)
  (F64(along * across + aside * down), F64(along * down + aside * across), 1.15)
}
