// One game, at whatever stage it has reached.
import ../../src/games
import ./layout { Shell }
import ./lobby { Lobby }

view GameScreen(id: Text) at "/games/{id}" in Shell {
  live game = await Server.games.show(id)

  <title>"{@game.name} · Mind the Racks"</title>
  <main class="flow game">
    <h1>{@game.name}</h1>
    <Lobby game={@game}/>
  </main>
}
