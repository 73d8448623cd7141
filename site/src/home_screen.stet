// The first screen has a player's games, and the two ways into another.
import router
import ../../share/pace { Pace }
import ../../src/games { ListedGame }
import ../../src/seats
import ./layout { Field, Shell }

view HomeScreen() at "/" in Shell {
  live listed = await Server.games.list()

  <title>"Your games · Mind the Racks"</title>
  <main class="flow">
    <h1>"Your games"</h1>
    <div class="home">
      <div class="stack">
        if @listed.is_empty() {
          <p class="empty">"You have no games going. Host one, or join a friend's."</p>
        }
        <ul class="games">
          for game in @listed { <GameRow game={game}/> }
        </ul>
      </div>
      <aside class="stack"><HostForm/><CodeForm/></aside>
    </div>
  </main>
}

view GameRow(game: ListedGame) {
  <li>
    <a class="card" href="/games/{game.id}" aria-label={game.name}>
      <div><strong>{game.name}</strong><small class="muted">{game.players.join(", ")}</small></div>
    </a>
  </li>
}

view HostForm() {
  <form
    class="card"
    on.submit={
      id = await Server.seats.host(form)
      router.push("/games/{id}")
    }
  >
    <h2>"Host a game"</h2>
    <Field label="Name of the game" name="name" value="Night shift" required autocomplete="off"/>
    <label>
      "Time for a turn"
      <select name="pace" value="brisk">
        for pace in Pace.all { <option value={pace.name}>"Up to {pace.label}"</option> }
      </select>
      <small>"After that, the others can ask a robot to stand in."</small>
    </label>
    <button class="primary">"Set out the racks"</button>
  </form>
}

view CodeForm() {
  // Asking first puts a wrong code's refusal in the form, where it can be corrected.
  fn find(code: Text) {
    _ = await Server.seats.invitation(code)
    router.push("/join/{code}")
  }

  <form class="card" on.submit={await find(form)}>
    <h2>"Join a friend's"</h2>
    <Field label="Their code" name="code" required autocomplete="off" autocapitalize="characters"/>
    <button>"Find the game"</button>
  </form>
}
