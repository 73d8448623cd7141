// The warehouse's squares, and the four ways to go from one.

pub const side = 6

pub type Line = Int where 0 <= it < side, "That square is outside the warehouse."

// A1 is in the north-west corner. Columns have letters, and rows have numbers.
pub data Square { column: Line, row: Line }

pub table Direction | across: Int | down: Int {
  north             | 0           | -1
  east              | 1           | 0
  south             | 0           | 1
  west              | -1          | 0
}

// Every square, in the order that they're read.
pub fn squares() -> List<Square> {
  List.filled_by(side * side, i => Square { column: i % side, row: i / side })
}

pub fn column_name(column: Line) -> Text { "{Char(u8(65 + column))}" }

pub fn Square.name(self) -> Text { "{column_name(@column)}{@row + 1}" }

// Returns none if that's beyond the wall.
pub fn Square.next(self, direction: Direction) -> Square? {
  Square {
    column: try Line.of(@column + direction.across),
    row: try Line.of(@row + direction.down),
  }
}

// How many squares there are between this one and the wall.
pub fn Square.room(self, direction: Direction) -> Int {
  match direction {
    :north => @row
    :east => side - 1 - @column
    :south => side - 1 - @row
    :west => @column
  }
}

// How many steps it takes to get to `other`. It's none if going that way never does.
pub fn Square.steps_to(self, other: Square, direction: Direction) -> Int? {
  (is_in_line, steps) = match direction {
    :north => (other.column == @column, @row - other.row)
    :east => (other.row == @row, other.column - @column)
    :south => (other.column == @column, other.row - @row)
    :west => (other.row == @row, @column - other.column)
  }

  if is_in_line and steps > 0 { steps } else { none }
}
