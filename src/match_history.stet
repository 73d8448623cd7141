// Finding the games of a match from any one of them. They all have the same players, so whoever may
// see one may see the rest.
import ./game { Game }
import ./state { Games }

// The latest game of the match that this one is in, and its id.
pub fn latest(games: Games, id: Str) -> (Text, Game) {
  claim games.row(result.0) == result.1 and result.1.next is none
  claim if are_linked(games) { is_game(games, id, result.0, result.1.earlier.size) }
  claim if are_linked(games) and games.row(id) is some(game) { result.1.is_match == game.is_match }

  game = games.get(id) else panic("a game that has started is never deleted")

  // allow(may-not-terminate): each game leads to a newer one, and a match has six at most.
  if game.next is some(next_id) { latest(games, next_id) } else { (id, game) }
}

// The games of that match that have crashed, in order, with their ids. A single game has none.
pub fn finished(games: Games, id: Str) -> List<(Text, Game)> {
  claim if are_linked(games) and games.row(id)?.is_match == false { result.is_empty() }
  claim if are_linked(games) {
    every i, found in result {
      games.row(found.0) == found.1
        and found.1.stage() is :crashed
        and is_game(games, id, found.0, i)
    }
  }

  claim if are_linked(games) and games.row(id)?.is_match == true {
    every other_id: Text {
      if games.row(other_id) is some(other)
          and other.stage() is :crashed
          and is_game(games, id, other_id, other.earlier.size) {
        result.get(other.earlier.size)?.0 == other_id
      }
    }
  }

  (last_id, last) = latest(games, id)
  if not last.is_match { return [] }
  prove every i in 0..last.earlier.size {
    if are_linked(games) { came_before(games, last_id, last, i) }
  } by {
    if are_linked(games) { none_is_skipped(games, last_id, last, i) }
  }

  prove every other_id: Text {
    if are_linked(games) { is_listed(games, last_id, last, other_id) }
  } by {
    if are_linked(games) { latest_has_them_all(games, last_id, last, other_id) }
  }

  var found = last.earlier.map(game_id => {
    (game_id, games.get(game_id) else panic("a game that has started is never deleted"))
  })

  if last.stage() is :crashed { found.push((last_id, last)) }
  found
}

// ## How the games are linked

pub spec fn are_linked(games: Games) -> Bool {
  every id: Text {
    if games.row(id) is some(game) { is_linked(games, id, game) }
  }
}

// Whether a game agrees with the one before it in its match, and the one after.
pub fn is_linked(games: Games, id: Str, game: Game) -> Bool {
  if game.earlier.last() is some(last_id) and games.get(last_id)?.next != id { return false }
  next_id = game.next else return true
  games.get(next_id) is some(next)
    and next.earlier == game.earlier + [Text(id)]
    and is_played_before(game, next)
}

fn is_played_before(game: Game, later: Game) -> Bool {
  game.is_match
    and game.stage() is :crashed
    and (later.floor, later.pace) == (game.floor, game.pace)
    and later.players.map(player => player.id) == game.players.map(player => player.id)
}

// Whether `other_id` is in the same match as `id`, with `position` games before it.
pub spec fn is_game(games: Games, id: Str, other_id: Str, position: Int) -> Bool {
  game = games.row(id) else return false
  other = games.row(other_id) else return false
  other.earlier.size == position
    and (other.earlier.first() else other_id) == (game.earlier.first() else id)
}

spec fn came_before(games: Games, id: Str, game: Game, position: Int) -> Bool {
  other_id = game.earlier.get(position) else return false
  games.row(other_id) is some(other)
    and is_game(games, id, other_id, position)
    and other.next is not none
    and is_played_before(other, game)
}

// Every place before a game's has a game that was played out, by the same players on the same
// floor.
pub proof fn none_is_skipped(games: Games, id: Text, game: Game, position: Int) {
  require are_linked(games), games.row(id) == game, 0 <= position < game.earlier.size
  claim came_before(games, id, game, position)
  decreases game.earlier.size

  last_id = game.earlier[game.earlier.size - 1]
  if games.row(last_id) is some(last) and position < last.earlier.size {
    none_is_skipped(games, last_id, last, position)
  }
}

// No two games have the same place in a match.
pub proof fn none_starts_twice(games: Games, id: Text, game: Game, other_id: Text) {
  require are_linked(games), games.row(id) == game, is_game(games, id, other_id, game.earlier.size)
  claim other_id == id
  decreases game.earlier.size

  if game.earlier.last() is some(last_id)
      and games.row(last_id) is some(last)
      and games.row(other_id)?.earlier.last() is some(others_last_id) {
    none_starts_twice(games, last_id, last, others_last_id)
  }
}

// If `other_id` is in this game's match, it's either this one or in its place among the earlier.
spec fn is_listed(games: Games, id: Str, game: Game, other_id: Str) -> Bool {
  position = games.row(other_id)?.earlier.size else return true
  not is_game(games, id, other_id, position)
    or other_id == id
    or game.earlier.get(position) == other_id
}

proof fn latest_has_them_all(games: Games, id: Text, game: Game, other_id: Text) {
  require are_linked(games), games.row(id) == game, game.next is none
  claim is_listed(games, id, game, other_id)

  // The later of the two has a game before it in the other's place, and only one game has that
  // place.
  if games.row(other_id) is some(other) and is_game(games, id, other_id, other.earlier.size) {
    if other.earlier.size < game.earlier.size {
      none_is_skipped(games, id, game, other.earlier.size)
      none_starts_twice(games, other_id, other, game.earlier[other.earlier.size])
    } else if other.earlier.size > game.earlier.size {
      none_is_skipped(games, other_id, other, game.earlier.size)
      none_starts_twice(games, id, game, other.earlier[game.earlier.size])
    } else {
      none_starts_twice(games, id, game, other_id)
    }
  }
}
