// `Party`, which gets a game or a match to any stage by calling the server as its players. Scenes
// share these helpers, and there are no tests here.
import calls { Seen }
import test_tabs { BrowserTab }
import server/scenarios { TestClient }
import ../share/floor_plans { Plan }
import ../share/grid { Direction, Square, at }
import ../share/moves { Move }
import ../share/pace { Pace }
import ./account { joined }
import ./games { ShownGame }
import ./insurance
import ./matches
import ./seats
import ./setup
import ./turns

// A game, and a client for each of its players, in the order of their seats.
pub data Party { id: Text, players: List<TestClient> }

pub fn Party.shown(self, seat: Int) -> ShownGame { @players[seat].send(Server.games.show(@id)) }

pub fn Party.tab(self, seat: Int) -> BrowserTab { @players[seat].open_tab("/games/{@id}") }

// ## Setting up

// The first of these people hosts a game, and the rest join it.
pub fn gather(names: [Str], pace: Pace = :brisk) -> Party {
  seat_all(names.map(name => joined(name)), pace)
}

// A second game for the same people.
pub fn Party.another(self) -> Party { seat_all(@players, :brisk) }

pub fn seat_all(players: [TestClient], pace: Pace) -> Party {
  party = Party { id: players[0].send(Server.seats.host("Friday", pace)), players }
  for friend in party.players[1..] { _ = friend.send(Server.seats.join(party.shown(0).code)) }
  party
}

// Has the host choose "A match".
pub fn Party.as_match(self) -> Party {
  @players[0].send(Server.setup.set_match(@id, true))
  self
}

pub fn Party.start(self, plan: Plan = :stockroom) {
  @players[0].send(Server.setup.use_plan(@id, Seen.of(@shown(0).floor), plan))
  @players[0].send(Server.insurance.start(@id))
}

// Starts the game on five racks that lean east from A1, which the forklift bumps.
pub fn Party.start_on_a_row(self) {
  @start_on([("A1", :east), ("B1", :east), ("C1", :east), ("D1", :east), ("E1", :east)])
}

// The forklift bumps the first of these racks.
fn Party.start_on(self, racks: [(Str, Direction)]) {
  for (name, lean) in racks {
    @players[0].send(Server.setup.place_rack(@id, at(name), lean))
  }

  @players[0].send(Server.setup.aim_forklift(@id, at(racks[0].0)))
  @players[0].send(Server.insurance.start(@id))
}

// ## Insuring and playing

// Has this player insure the first rack that they were offered.
pub fn Party.insure(self, seat: Int) {
  @players[seat].send(Server.insurance.insure(@id, @shown(seat).my_offers[0]))
}

pub fn Party.insure_all(self) {
  for seat in 0..@players.size { @insure(seat) }
}

// Plays the next turn, as whoever's it is.
pub fn Party.play(self, move: Move) {
  shown = @shown(0)
  mover = @players[(shown.first_seat + shown.moves.size) % @players.size]
  mover.send(Server.turns.take_turn(@id, shown.moves.size, move))
}

// Plays on until there have been `turns` moves. Each seat is to score its `points`, by stacking
// that many crates on B5 and the rest on C3, which is worth the same whatever was insured.
pub fn Party.play_for(self, points: [Int], turns: Int) {
  shown = @shown(0)
  for turn in shown.moves.size..turns {
    seat = (shown.first_seat + turn) % points.size
    square = at(if turn / points.size < points[seat] { "B5" } else { "C3" })
    @players[seat].send(Server.turns.take_turn(@id, turn, :stack(square)))
  }
}

// Plays from the insuring to the crash, so that each seat scores its `points`.
pub fn Party.play_game(self, points: [Int]) {
  @insure_all()
  @play_for(points, turns: 10 * points.size)
}

// Plays from the set-up to the crash, with every crate going on B2.
pub fn Party.play_through(self) {
  @start()
  @insure_all()
  for turn in 0..@players.size * 10 {
    @players[turn % @players.size].send(Server.turns.take_turn(@id, turn, :stack(at("B2"))))
  }
}

// ## Matches

// The first game of a match on the Stockroom floor, which nobody has insured in yet.
pub fn start_match(names: [Str]) -> Party {
  party = gather(names).as_match()
  party.start()
  party
}

// The game that this player's press of "Next game" leads to.
pub fn Party.go_on(self, seat: Int) -> Party {
  Party { ..self, id: @players[seat].send(Server.matches.next_game(@id)) }
}

// Plays a game for each list of points, beginning with this one, and returns the last.
pub fn Party.play_games(self, games: [List<Int>]) -> Party {
  var party = copy self
  for i, points in games {
    if i > 0 { party = party.go_on(0) }
    party.play_game(points)
  }

  party
}

// ## Positions

// A game on the Stockroom floor, in which everyone has insured.
pub fn under_way(names: [Str]) -> Party {
  party = gather(names)
  party.start()
  party.insure_all()
  party
}

// A1 has four of Ann's crates, and so topples the whole row. Bo has four on the rack that she has
// insured, whose name this returns. It's her turn.
pub fn down_a_row() -> (Party, Text) {
  party = gather(["ann", "bo"])
  party.start_on_a_row()
  party.insure_all()
  anns = party.shown(0).my_offers[0]
  for _ in 0..4 {
    for rack in [at("A1"), anns] { party.play(:stack(rack)) }
  }

  (party, anns.name())
}

// A game of two on a cross. The forklift's rack is C3, which leans north, and each of the other
// four is two squares from it and leans away. Returns the racks that Ann and Bo have insured too.
pub fn on_a_cross() -> (Party, Square, Square) {
  party = gather(["ann", "bo"])
  party.start_on([("C3", :north), ("C1", :north), ("E3", :east), ("C5", :south), ("A3", :west)])

  // Ann avoids C1, so that she always has to turn C3 toward her rack.
  anns = party.shown(0).my_offers.first_where(square => square != at("C1")) else never
  party.players[0].send(Server.insurance.insure(party.id, anns))
  party.insure(1)
  (party, anns, party.shown(1).my_offers[0])
}

// All but the last move of a game on the cross. With Bo's last crate on his own rack:
// - C3 has 1 of Ann's and 1 of Bo's. It falls, and just reaches Ann's rack.
// - Ann's rack has 5 of hers and 3 of his, and falls, so it pays her 8.
// - Bo's has 3 of hers and 6 of his, and stands. That makes 11 for Ann, and 6 for Bo.
pub fn Party.play_to_the_brink(self, anns: Square, bos: Square) {
  toward = Direction.all.first_where(way => at("C3").steps_to(anns, way) is not none) else never
  anns_moves = [Move.turn(at("C3"), toward), Move.stack(at("C3"))]
    + List.filled(5, Move.stack(anns))
    + List.filled(3, Move.stack(bos))
  bos_moves =
    [Move.stack(at("C3"))] + List.filled(3, Move.stack(anns)) + List.filled(5, Move.stack(bos))
  for round, move in anns_moves {
    @play(move)
    if bos_moves.get(round) is some(reply) { @play(reply) }
  }
}
