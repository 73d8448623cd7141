// A list of games, each with a small picture of its floor and what it's waiting for.
import ../../share/collapse
import ../../share/collapse { Fall }
import ../../share/moves { rounds }
import ../../src/game_lists { ListedGame }
import ./warehouse { Warehouse }
import ./words

pub view GameList(games: [ListedGame], ...ul) {
  <ul class="games" ...>
    for game in games {
      <li>
        <a class="card" href="/games/{game.id}">
          <span class="picture">
            <Warehouse racks={game.racks} target={game.target} fallen={wreckage(game)}/>
          </span>
          <span class="about">
            <strong>{game.name}</strong>
            <small class="muted">{words.list(game.players)}</small>
          </span>
          <span
            class="badge"
            class.primary={game.is_waiting_for_me}
            class.success={game.my_outcome?.place == 1}
          >
            {status(game)}
          </span>
        </a>
      </li>
    }
  </ul>
}

fn wreckage(game: ListedGame) -> List<Fall> {
  if game.stage is :crashed and game.target is some(bumped) {
    collapse.trace(game.racks, bumped)
  } else {
    []
  }
}

fn status(game: ListedGame) -> Text {
  if game.my_outcome is some(outcome) {
    return "{place_name(outcome.place)} · {outcome.score.total().with_noun("point", "points")}"
  }

  match (game.stage, game.is_waiting_for_me) {
    (:setting_up, _) => "Setting up"
    (:insuring, true) => "Insure a rack"
    (:insuring, false) => "Others are insuring"
    (_, true) => "Your turn"
    (_, false) => "Round {game.round} of {rounds}"
  }
}

fn place_name(place: Int) -> Text {
  match place {
    1 => "Won"
    2 => "2nd"
    3 => "3rd"
    else => "{place}th"
  }
}
