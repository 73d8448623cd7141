// One game, at whatever stage it has reached.
import ../../src/games
import ./layout { Shell }
import ./setup_stage { SetupStage }

view GameScreen(id: Text) at "/games/{id}" in Shell {
  live game = await Server.games.show(id)

  <title>"{@game.name} · Mind the Racks"</title>
  <main class="game">
    <h1>{@game.name}</h1>
    <SetupStage game={@game}/>
  </main>
}
