// The square with this name, such as "C4".
pub fn at(name: Str) -> Square {
  squares().first_where(square => square.name() == name) else panic("there's no such square")
}

expect at("A1") == Square { column: 0, row: 0 } and at("F2") == Square { column: 5, row: 1 }
expect at("C4").next(:north) == at("C3") and at("C4").next(:east) == at("D4")
expect at("A1").next(:west) is none and at("A6").next(:south) is none

test "walking to the wall passes each square that's in line, in order" (
  start: Square,
  direction: Direction,
) {
  var here = copy start, steps = 0
  while here.next(direction) is some(next) {
    steps += 1
    expect start.steps_to(next, direction) == steps
    here = next
  }

  expect start.room(direction) == steps
  expect squares().count(square => start.steps_to(square, direction) is not none) == steps
}
