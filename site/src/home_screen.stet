// The first screen has a player's games, and a form to host another.
import ../../src/games
import ../../src/seats
import ./layout { Field, Shell }

view HomeScreen() at "/" in Shell {
  live listed = await Server.games.list()

  <title>"Your games · Mind the Racks"</title>
  <main class="flow">
    <h1>"Your games"</h1>
    <ul class="list">
      for game in @listed {
        <li><div><strong>{game.name}</strong><small>{game.players.join(", ")}</small></div></li>
      }
    </ul>
    <form class="card" on.submit={_ = await Server.seats.host(form)}>
      <Field label="Name of the game" name="name" required autocomplete="off"/>
      <button class="primary">"Host a game"</button>
    </form>
  </main>
}
