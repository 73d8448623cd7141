// A game as it's saved. It holds nothing that has to be hidden from its players.
import ../share/floor { Floor }
import ../share/grid { Square }
import ../share/moves { Move, racks_after, rounds, seat_at }
import ../share/pace { Pace }
import ../share/racks { Rack, Seat, host_seat, max_players }

// A form shows the message that follows a `where`.
pub type GameName = Text
  where not it.is_blank() and it.char_count() <= 60, "Enter a name of up to 60 characters."

// Who makes a seat's moves. A stand-in is a robot that's keeping a person's seat for them.
pub type Control = person | stand_in | robot

// A person's id is that of their account.
pub data Player { id: Text, name: Text, control: Control = :person, is_insured: Bool = false }

// Robots wait this long, so that people can see one move at a time.
const robot_pause = 1500ms

pub type Stage = setting_up | insuring | playing | crashed

// The players are in the order that they sat down, and the first is the host. Whoever knows `code`
// is invited.
pub data Game {
  name: GameName,
  code: Text,
  pace: Pace = :brisk,
  is_match: Bool = false,
  players: List<Player>,
  floor: Floor = Floor {},
  is_started: Bool = false,
  moves: List<Move> = [],
  waiting_since: Moment = Moment.epoch(),  // when the insuring, or this turn, began

  // Each game of a match is saved by itself. It has the ids of those before it, in order, and of
  // the next once that has started.
  earlier: List<Text> = [],
  next: Text? = none,

  // A rematch has the id of the game before it, whose people need no code unless they're removed.
  follows: Text? = none,
  invited: List<Text> = [],

  // Only older_rematches.stet uses this. It stays so that saved games still open.
  rematch_code: Text? = none,
}
  where 1 <= players.size <= max_players,
    earlier.is_empty() or (is_match and is_started and earlier.size < players.size)

pub fn Game.host(self) -> read Player {
  // The rules and the mutations both go by `host_seat`, so only this would notice a slip in it.
  claim result == @players[0]

  @players[host_seat]
}

pub fn Game.seat_of(self, player_id: Str) -> Seat? {
  claim match result {
    some(seat) => seat < @players.size and @players[seat].id == player_id
    none => every player in @players { player.id != player_id }
  }

  Seat(try @players.find_where(player => player.id == player_id))
}

pub fn Game.is_full(self) -> Bool { @players.size == max_players }

pub fn Game.stage(self) -> Stage {
  // The rules and the mutations both go by this, so only these claims would notice a slip in it.
  spec is_ready = @is_started and every player in @players { player.is_insured }
  claim (result is :playing) == (is_ready and @moves.size < 10 * @players.size)
  claim (result is :crashed) == (is_ready and @moves.size >= 10 * @players.size)

  if not @is_started {
    :setting_up
  } else if @players.any(player => not player.is_insured) {
    :insuring
  } else if @moves.size < @players.size * rounds {
    :playing
  } else {
    :crashed
  }
}

// Which game of its match this is, counting from 1.
pub fn Game.number(self) -> Int { @earlier.size + 1 }

// A match has a game for each player, and a single game is its own last.
pub fn Game.is_last(self) -> Bool { not @is_match or @earlier.size + 1 == @players.size }

// Whether a match is waiting for someone to start the game after this one.
pub fn Game.is_between_games(self) -> Bool {
  @stage() is :crashed and not @is_last() and @next is none
}

// The first move passes on by one seat with each game of a match.
pub fn Game.first_seat(self) -> Seat { @earlier.size }

pub fn Game.seat_to_move(self) -> Seat {
  claim result == (@earlier.size + @moves.size) % @players.size

  seat_at(@moves.size, @players.size, @first_seat())
}

pub fn Game.racks(self) -> List<Rack> { racks_after(@floor, @moves, @players.size, @first_seat()) }

pub fn Game.bumped(self) -> Square {
  @floor.target else panic("a game can't start without a rack to bump")
}

// Whether the game can't go on until this seat has insured or moved.
pub fn Game.awaits(self, seat: Int) -> Bool {
  match @stage() {
    :insuring => @players.get(seat)?.is_insured == false
    :playing => seat == @seat_to_move()
    :setting_up | :crashed => false
  }
}

pub fn Game.awaits_robot(self, seat: Int) -> Bool {
  @awaits(seat) and @players[seat].control is not :person
}

// Whether this seat's time is up, whoever is playing it.
pub fn Game.has_run_out(self, seat: Int, now: Moment) -> Bool {
  claim result == @has_waited_its_limit(seat, now)

  @awaits(seat) and now >= @waiting_since + @pace.limit
}

pub fn Game.is_overdue(self, seat: Int, now: Moment) -> Bool {
  claim result == (@has_waited_its_limit(seat, now) and @players[seat].control is :person)

  @has_run_out(seat, now) and @players[seat].control is :person
}

spec fn Game.has_waited_its_limit(self, seat: Int, now: Moment) -> Bool {
  is_awaited = (@stage() is :playing and seat == (@earlier.size + @moves.size) % @players.size)
    or (@stage() is :insuring and @players.get(seat)?.is_insured == false)
  is_awaited and now >= @waiting_since + if @pace is :brisk { 2m } else { 24h }
}

// The first seat that the game is waiting for a robot to play.
pub fn Game.awaited_robot(self) -> Seat? {
  for seat in 0..@players.size {
    if @awaits_robot(seat) { return seat }
  }

  none
}

// Each seat's time differs a little, since several may be waiting to insure, and a job has to move
// its row's time on.
pub fn Game.robot_due(self) -> Moment? {
  seat = try @awaited_robot()
  @waiting_since + robot_pause + 10ms * seat
}

pub fn Game.add_move(edit self, move: Move, now: Moment) {
  @moves.push(move)
  @waiting_since = now
}

// The user whom the robots' job acts for. No account has this id.
pub const robots_job = "robots"

// Whether a change that's made for `user_id` may insure or move for this player.
pub fn Player.is_played_by(self, user_id: Str) -> Bool {
  claim if @control is :person { result == (@id == user_id) }
  claim if @control is not :person { result == (user_id == robots_job) }

  user_id == if @control is :person { @id } else { robots_job }
}
