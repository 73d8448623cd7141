// The ways in which the saved rows may change. `State.rules` applies these to every change.
import server/private_rows
import ../share/moves
import ./game { Game, Player, robots_job }
import ./state { Games, State }

// ## Games
// Each takes one game as it was and as it would be, and either is none if there's no such game.

// Someone who is joining counts as a player, and so do the robots while the game waits for one.
pub fn is_by_a_player(was: Game?, now: Game?, user_id: Str) -> Bool {
  was?.seat_of(user_id) is not none
    or now?.seat_of(user_id) is not none
    or (user_id == robots_job and was?.awaited_robot() is not none)
}

// A match's later games aren't set up by anyone, and have to pass `carries_on` instead.
fn is_next_game(was: Game?, now: Game?) -> Bool { was is none and now?.earlier.is_empty() == false }

pub fn host_sets_up(was: Game?, now: Game?, user_id: Str) -> Bool {
  if is_next_game(was, now) { return true }
  before = was else return now?.host().id == user_id
  after = now else return before.host().id == user_id
  is_set_up_alike = (after.name, after.code, after.pace, after.floor, after.is_started)
      == (before.name, before.code, before.pace, before.floor, before.is_started)
    and after.is_match == before.is_match
  after.host().id == before.host().id and (is_set_up_alike or before.host().id == user_id)
}

// Until the start, people seat and unseat themselves, and the host seats robots and unseats anyone.
// Newcomers sit last, and the others keep their order.
pub fn seating_is_fair(was: Game?, now: Game?, user_id: Str) -> Bool {
  if was?.is_started == true or is_next_game(was, now) { return true }
  after = now else return true
  before = was?.players else []
  is_host = after.host().id == user_id
  if after.players.size < before.size {
    for seat, leaver in before {
      is_gone = after.players == before[..seat] + before[seat + 1..]
      if is_gone and (is_host or leaver.id == user_id) { return true }
    }

    return false
  }

  after.players[..before.size] == before and after.players[before.size..].all(newcomer => {
    not newcomer.is_insured and match newcomer.control {
      :person => newcomer.id == user_id
      :robot => is_host
      :stand_in => false
    }
  })
}

// A rematch stays one of the same game. Its invitations last until the host removes that person.
pub fn invitations_last(was: Game?, now: Game?, user_id: Str) -> Bool {
  before = was else return true
  after = now else return true
  after.follows == before.follows and (before.invited + after.invited).all(person => {
    is_removed = person != user_id and seats_held(after, person) < seats_held(before, person)
    after.invited.has(person) == (before.invited.has(person) and not is_removed)
  })
}

fn seats_held(game: Game, person: Str) -> Int { game.players.count(player => player.id == person) }

// A game starts with a rack to bump, a rival, and two other racks for each player.
pub fn starts_when_ready(was: Game?, now: Game?) -> Bool {
  after = now else return true
  if not after.is_started or was?.is_started == true { return true }
  (was is not none or is_next_game(was, now))
    and after.floor.target is not none
    and after.players.size >= 2
    and after.floor.spots.size > 2 * after.players.size
}

// A game that has started is never deleted, and keeps its players, its floor, its code and whether
// it's a match.
pub fn start_is_final(was: Game?, now: Game?) -> Bool {
  if was is not some(before) or not before.is_started { return true }
  after = now else return false
  after.is_started
    and has_same_players(before, after)
    and after.floor == before.floor
    and after.code == before.code
    and after.is_match == before.is_match
}

fn has_same_players(before: Game, after: Game) -> Bool {
  after.players.map(player => player.id) == before.players.map(player => player.id)
    and after.players.map(player => player.name) == before.players.map(player => player.name)
}

// A change either leaves the moves alone, or adds a legal one for the player whose turn it is.
pub fn moves_in_turn(was: Game?, now: Game?, user_id: Str) -> Bool {
  after = now else return true
  before = was else return after.moves.is_empty()
  if after.moves == before.moves { return true }
  count = before.moves.size
  after.moves.size == count + 1
    and after.moves[..count] == before.moves
    and before.stage() is :playing
    and before.players[(before.earlier.size + count) % before.players.size].is_played_by(user_id)
    and moves.is_legal(before.racks(), after.moves[count])
}

// A robot stays a robot. A person's seat goes to a stand-in if they ask, or if another player does
// once they're out of time, and only they can take it back.
pub fn seats_stay_theirs(was: Game?, now: Game?, user_id: Str, time: Moment) -> Bool {
  if was is not some(before) or not before.is_started { return true }
  after = now else return true
  for seat, player in before.players {
    is_allowed = match (player.control, after.players.get(seat)?.control else player.control) {
      (:person, :stand_in) => player.id == user_id
        or (before.seat_of(user_id) is not none and before.is_overdue(seat, time))
      (:stand_in, :person) => player.id == user_id
      (old_control, new_control) => old_control == new_control
    }

    if not is_allowed { return false }
  }

  true
}

// Only time makes a game overdue. No change does, so once a stand-in has a turn whose time is up,
// nobody can put the game back to waiting for a person.
pub fn nobody_stalls(was: Game?, now: Game?, time: Moment) -> Bool {
  before = was else return true
  after = now else return true
  for seat in 0..after.players.size {
    if after.is_overdue(seat, time) and not before.is_overdue(seat, time) { return false }
  }

  true
}

// The insuring and each turn get their full time, and no more. So the clock restarts when the game
// starts, when the last player insures and at each move, and at no other time.
pub fn clock_is_fair(was: Game?, now: Game?, time: Moment) -> Bool {
  after = now else return true
  before = was else return not after.is_started or after.waiting_since == time
  is_new_wait = after.is_started != before.is_started
    or (before.stage() is :insuring and after.stage() is :playing)
    or after.moves.size != before.moves.size
  (after.pace == before.pace or not before.is_started)
    and after.waiting_since == if is_new_wait { time } else { before.waiting_since }
}

// ## Matches
// These compare one game with another, so each takes all the games.

pub fn next_games_carry_on(before: Games, after: Games, user_id: Str) -> Bool {
  after.all_changes(before, (id, was, now) => {
    if was is not none or now is not some(game) { return true }
    last_id = game.earlier.last() else return true
    before.get(last_id) is some(last)
      and carries_on(last_id, last, game, user_id)
      and after.get(last_id)?.next == id
  })
}

// Once a match's latest game has crashed, one of its players may start another that's just like it.
// They take their own seat back by doing so, and nobody else's changes hands.
fn carries_on(last_id: Str, last: Game, next: Game, user_id: Str) -> Bool {
  last.is_between_games()
    and last.seat_of(user_id) is not none
    and next.earlier == last.earlier + [Text(last_id)]
    and (next.name, next.pace, next.floor) == (last.name, last.pace, last.floor)
    and next.follows is none
    and next.players == last.players.map(player => Player {
      ..player,
      control: if (player.id, player.control) == (user_id, :stand_in) {
        :person
      } else {
        player.control
      },
      is_insured: false,
    })
}

// The games before one never change, and its next is only ever a new game that follows it.
pub fn games_stay_linked(before: Games, after: Games) -> Bool {
  after.all_changes(before, (id, was, now) => {
    game = now else return true
    if was is some(saved) and game.earlier != saved.earlier { return false }
    game.next == was?.next
      or (was is not none
        and game.next is some(next_id)
        and not before.has(next_id)
        and after.get(next_id)?.earlier.last() == id)
  })
}

// ## Insurance
// Each takes all the tables. The last two look inside the secrets, so main.stet only lets
// `State.rules` call them.

pub fn insured_have_policies(before: State, after: State) -> Bool {
  after.games.all_changes(before.games, (id, was, now) => {
    game = now else return true
    newly_insured(was, game).all(player => after.policies.has((id, player.id)))
  })
}

fn newly_insured(was: Game?, now: Game) -> List<Player> {
  now.players.filter(player => {
    was_insured = was?.players.any(earlier => earlier.id == player.id and earlier.is_insured)
    player.is_insured and was_insured != true
  })
}

pub fn dealt_at_start(before: State, after: State) -> Bool {
  after.offers.all_changes(before.offers, ((id, _), _, _) => {
    before.games.get(id)?.is_started != true and after.games.get(id)?.is_started == true
  })
}

pub fn insurance_is_locked(before: State, after: State) -> Bool {
  after.policies.all_old_rows(before.policies, _ => false)
    and after.games.all_changes(before.games, (_, was, now) => stays_insured(was, now))
}

// Otherwise a game could go back to the insuring, or hide its result again.
fn stays_insured(was: Game?, now: Game?) -> Bool {
  before = was else return true
  after = now else return true
  for seat, player in before.players {
    if before.is_started and player.is_insured and after.players.get(seat)?.is_insured != true {
      return false
    }
  }

  true
}

pub fn insured_by_holders(before: State, after: State, user_id: Str) -> Bool {
  after.policies.all_changes(before.policies, ((id, player_id), _, policy) => {
    game = before.games.get(id) else return false
    policy?.owner == player_id
      and game.players.any(player => player.id == player_id and player.is_played_by(user_id))
  })
}

pub fn policies_were_offered(before: State, after: State) -> Bool {
  after.policies.all_changes(before.policies, (key, _, policy) => {
    reader = private_rows.read_as(key.1)
    policy?.read(reader) is some(held)
      and after.offers.get(key)?.read(reader)?.squares.has(held.square) == true
  })
}

pub fn policies_are_distinct(before: State, after: State) -> Bool {
  after.policies.all_changes(before.policies, ((id, _), _, _) => {
    held = after.policies.all().under(id).values()
    Set.of(held.map(policy => policy.read(private_rows.read_as(policy.owner))?.square)).size
      == held.size
  })
}
