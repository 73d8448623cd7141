// Each player's crates have a color, and a mark for those who can't tell the colors apart.
import ../../share/racks { Seat }

pub table color_name(seat: Seat) -> Str {
  0 => "red"
  1 => "blue"
  2 => "yellow"
  3 => "green"
  4 => "purple"
  5 => "white"
}

table mark(seat: Seat) -> Literal {
  0 => "M-5-5 5 5M5-5-5 5"
  1 => "M-5-3H5M-5 3H5"
  2 => "M0-5A5 5 0 0 0 0 5 5 5 0 0 0 0-5"
  3 => "M0-5 5 4H-5Z"
  4 => "M-3-5V5M3-5V5"
  5 => "M0-5.5 5.5 0 0 5.5-5.5 0Z"
}

// For use in an <svg>. It's 20 units square, around the origin.
pub view CrateShape(seat: Seat) {
  <g class="crate seat-{seat}">
    <rect x="-9" y="-9" width="18" height="18" rx="2.5"/>
    <path d={mark(seat)}/>
  </g>
}

// A crate to put beside a player's name.
pub view Crate(seat: Seat) {
  <svg class="chip" viewBox="-10 -10 20 20" role="img" aria-label={color_name(seat)}>
    <CrateShape seat={seat}/>
  </svg>
}
