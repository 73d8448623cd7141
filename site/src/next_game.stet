// The way on from any crash of a match but the last.
import router
import ../../src/games { ShownGame }
import ../../src/matches
import ./absences { SeatBetweenGames }

pub view NextGame(game: ShownGame) {
  live is_latest = game.number == game.latest_number

  <button
    class="primary commit"
    on.click={
      id = await Server.matches.next_game(game.id)
      router.push("/games/{id}")
    }
  >
    if @is_latest { "Next game" } else { "Go to game {game.latest_number}" }
  </button>
  if @is_latest { <SeatBetweenGames game={game}/> }
}
