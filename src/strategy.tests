import ../share/floor_plans { Plan }
import ../share/grid { at }
import ../share/offers
import ./game { Player }

fn new_game(plan: Plan, players: Size) -> Game {
  seats = List.filled_by(players, seat => Player { id: "{seat}", name: "", is_insured: true })
  Game { name: "Test", code: "", players: seats, floor: plan.floor(), is_started: true }
}

// Plays a whole game in which the first `clever` seats use the strategy, and the rest move at
// random. Returns each seat's score, and how many racks fell.
fn play_out(plan: Plan, players: Size, clever: Size, seed: Int) -> (List<Int>, Int) {
  var game = new_game(plan, players), luck = random.new(seed)
  insured = luck.sample(offers.insurable(game.floor), players)
  while game.stage() is :playing {
    seat = game.seat_to_move()
    move = if seat < clever {
      choose_move(game, insured[seat], edit luck)
    } else {
      luck.choice(moves.legal_moves(game.racks())) else never
    }

    expect moves.is_legal(game.racks(), move)
    game.moves.push(move)
  }

  falls = collapse.trace(game.racks(), game.bumped())
  scores = List.filled_by(players, seat => scoring.score(game.racks(), falls, seat, insured[seat]))
  (scores.map(score => score.total()), falls.size)
}

test "six robots finish a game with only legal moves" {
  _ = play_out(each(Plan.pinwheel, Plan.aisles), 6, clever: 6, seed: 1)
}

test "a robot usually beats someone who moves at random, even without the last move" {
  games = List.filled_by(10, seed => play_out(:stockroom, 2, clever: 1, seed: seed).0)
  expect games.count(scores => scores[0] > scores[1]) >= 8
}

test "with the last move, a robot topples its insured rack" (seed: u8) {
  var game = new_game(:stockroom, 2), luck = random.new(seed)
  game.moves = [Move.stack(at("C3"))] + List.filled(18, Move.stack(at("B3")))
  expect choose_move(game, at("B3"), edit luck) == Move.turn(at("C3"), :west)
}

// A later game of a match is like the first with its colors passed round, so no move should differ.
test "a robot plays just the same, whichever seat moves first" {
  var first = new_game(:stockroom, 3), luck = random.new(1)
  var later = Game { ..first, is_match: true, earlier: List.filled(each(1, 2), Text("an id")) }
  var same_luck = random.new(1)
  insured = [at("B3"), at("E3"), at("C5")]
  for turn in 0..30 {
    first.moves.push(choose_move(first, insured[turn % 3], edit luck))
    later.moves.push(choose_move(later, insured[turn % 3], edit same_luck))
  }

  expect later.moves == first.moves and later.racks() != first.racks()
}
