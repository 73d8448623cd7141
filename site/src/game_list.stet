// A list of games, each with a small picture of its floor and what it's waiting for.
import ../../share/collapse
import ../../share/collapse { Fall }
import ../../share/moves { rounds }
import ../../share/names { isolated }
import ../../src/game_lists { ListedGame }
import ./warehouse { Warehouse }
import ./words

pub view GameList(games: [ListedGame], ...ul) {
  <ul class="games" ...>
    for game in games {
      <li>
        <a class="card" href="/games/{game.id}">
          <span class="picture">
            <Warehouse racks={game.racks} target={game.target} fallen={wreckage(game)}/>
          </span>
          <span class="about">
            <strong>{isolated(game.name)}</strong>
            <small class="muted">{words.list(game.players)}</small>
            if game.is_match { <small class="progress">{progress(game)}</small> }
          </span>
          <span
            class="badge"
            class.primary={game.is_waiting_for_me}
            class.success={place_and_points(game)?.0 == 1}
          >
            {status(game)}
          </span>
        </a>
      </li>
    }
  </ul>
}

fn wreckage(game: ListedGame) -> List<Fall> {
  if game.stage is :crashed { collapse.trace_if_aimed(game.racks, game.target) } else { [] }
}

fn progress(game: ListedGame) -> Text {
  if game.stage is :setting_up or game.my_standing is not none {
    words.format_name(true)
  } else {
    "Game {game.number} of {game.players.size}"
  }
}

// It's none until the game is finished, or the whole match if it's in one.
fn place_and_points(game: ListedGame) -> (Int, Int)? {
  if game.is_match { return game.my_standing.map(own => (own.place, own.total)) }
  game.my_outcome.map(own => (own.place, own.score.total()))
}

fn status(game: ListedGame) -> Text {
  if place_and_points(game) is some((place, points)) {
    return "{place_name(place)} · {points.with_noun("point", "points")}"
  }

  match (game.stage, game.is_waiting_for_me) {
    (:setting_up, _) => "Setting up"
    (:insuring, true) => "Insure a rack"
    (:insuring, false) => "Others are insuring"
    (:crashed, true) => "Start game {game.number + 1}"
    (:crashed, false) => "Between games"
    (_, true) => "Your turn"
    (_, false) => "Round {game.round} of {rounds}"
  }
}

fn place_name(place: Int) -> Text {
  match place {
    1 => "Won"
    2 => "2nd"
    3 => "3rd"
    else => "{place}th"
  }
}
