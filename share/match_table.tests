// Each row, such as "1. seat 2 has 12".
fn table_after(games: [List<Int>]) -> List<Text> {
  results = List.filled_by(games.size, i => Result { id: "{i}", number: i + 1, points: games[i] })
  rows = best_first(standings(results, games[0].size))
  rows.map(row => "{row.place}. seat {row.seat} has {row.total}")
}

test "the highest total wins, even without winning a game" {
  expect table_after([[7, 5, 3], [2, 6, 9]])
    == ["1. seat 2 has 12", "2. seat 1 has 11", "3. seat 0 has 9"]
  expect table_after([[7, 5, 3], [2, 6, 9], [6, 5, 2]])
    == ["1. seat 1 has 16", "2. seat 0 has 15", "3. seat 2 has 14"]
}

test "equal totals go by games won, and not by seat" {
  expect table_after([[7, 5, 3], [2, 6, 9], [6, 4, 2]])
    == ["1. seat 0 has 15", "2. seat 1 has 15", "3. seat 2 has 14"]
  expect table_after([[5, 7, 3], [6, 2, 9], [4, 6, 2]])
    == ["1. seat 1 has 15", "2. seat 0 has 15", "3. seat 2 has 14"]
}

test "a shared win counts as a win" {
  expect table_after([[4, 5, 5], [4, 3, 9]])
    == ["1. seat 2 has 14", "2. seat 1 has 8", "3. seat 0 has 8"]
}

test "players who are still level share the place, in seating order" {
  expect table_after([[7, 5], [5, 7]]) == ["1. seat 0 has 12", "1. seat 1 has 12"]
  expect table_after([[0, 5, 7], [0, 7, 5]])
    == ["1. seat 1 has 12", "1. seat 2 has 12", "3. seat 0 has 0"]
  expect table_after([[0, 0]]) == ["1. seat 0 has 0", "1. seat 1 has 0"]
}
