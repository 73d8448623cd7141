// The first screen has a player's games, and the two ways into another.
import router
import unicode
import ../../share/pace { Pace }
import ../../src/game_lists
import ../../src/seats
import ./game_list { GameList }
import ./layout { Field, Shell }

view HomeScreen(before: Text? = none) at "/" in Shell {
  live unfinished = await Server.game_lists.unfinished()
  live finished = await Server.game_lists.finished(before)

  <title>"Your games · Mind the Racks"</title>
  <main class="flow">
    <h1>"Your games"</h1>
    <div class="home">
      <div class="lists">
        if @unfinished.is_empty() {
          <p class="empty">"You have no games going. Host one, or join a friend's."</p>
        }
        <GameList games={@unfinished} aria-label="Unfinished games"/>
        if not @finished.games.is_empty() {
          <h2>"Finished"</h2>
          <GameList games={@finished.games} aria-label="Finished games"/>
        }
        <nav class="row">
          if before is not none { <a href="/">"Newest games"</a> }
          if @finished.next is some(next) {
            <a class="end" href="/?before={next}">"Older games"</a>
          }
        </nav>
      </div>
      <aside class="lists"><HostForm/><CodeForm/></aside>
    </div>
  </main>
}

view HostForm() {
  <form
    class="card"
    on.submit={
      id = await Server.seats.host(form)
      router.push("/games/{id}")
    }
  >
    <h2>"Host a game"</h2>
    <Field label="Name of the game" name="name" value="Night shift" required autocomplete="off"/>
    <label>
      "Time for a turn"
      <select name="pace" value="brisk">
        for pace in Pace.all { <option value={pace.name}>"Up to {pace.label}"</option> }
      </select>
      <small>"After that, the others can ask a robot to stand in."</small>
    </label>
    <button class="primary">"Set out the racks"</button>
  </form>
}

view CodeForm() {
  // Asking first puts a wrong code's refusal in the form, where it can be corrected.
  fn find(code: Text) {
    wanted = code_in_link(code) else code
    _ = await Server.seats.invitation(wanted)
    router.push("/join/{wanted}")
  }

  <form class="card" on.submit={await find(form)}>
    <h2>"Join a friend's"</h2>
    <Field label="Their code" name="code" required autocomplete="off" autocapitalize="characters"/>
    <button>"Find the game"</button>
  </form>
}

// The code in a link such as "Copy link" gives, whichever site it names.
fn code_in_link(typed: Str) -> Text? {
  address = unicode.trim(typed).cut('?').0
  [scheme, "", _site, "join", code] = address.split('/').list() else return none
  if scheme.lower_ascii() is "http:" | "https:" { code } else { none }
}
