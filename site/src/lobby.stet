// Who is in a game that hasn't started, and how to bring in more.
import browser { window }
import icons { Icon }
import router
import widgets/dialog
import widgets/toasts
import ../../share/names { isolated }
import ../../share/offers
import ../../share/racks { host_seat, max_players }
import ../../src/games { ShownGame, ShownPlayer }
import ../../src/insurance
import ../../src/robots
import ../../src/seats
import ../../src/setup
import ./seat_label { SeatLabel }
import ./shown_game { am_host }
import ./words

pub view Lobby(game: ShownGame) {
  <Format game={game}/>
  <section class="card stack" aria-label="Players">
    <h2>"Players " <small class="muted">"{game.players.size} of {max_players}"</small></h2>
    <ul class="players" tabindex="-1">
      for player in game.players { <LobbyRow game={game} player={player}/> }
    </ul>
    if game.players.size < max_players {
      if am_host(game) {
        <button class="small" on.click={await Server.robots.add(game.id)}>
          <Icon name={icons.bot}/>
          "Add a robot"
        </button>
      }
      <Invite game={game}/>
    }
  </section>
  if am_host(game) {
    <StartButton game={game}/>
  } else {
    <p class="waiting muted">"The game begins when the host starts it."</p>
  }
  <LeaveButton game={game}/>
}

view LobbyRow(game: ShownGame, player: ShownPlayer) {
  <li>
    <SeatLabel game={game} player={player}/>
    if player.seat == host_seat { <span class="badge">"Host"</span> }
    if am_host(game) and player.seat != host_seat {
      <button
        class="ghost icon small end"
        aria-label="Remove {isolated(player.name)}"
        on.click={await remove(game.id, player)}
      >
        <Icon name={icons.x}/>
      </button>
    }
  </li>
}

fn remove(game_id: Text, player: ShownPlayer) {
  detail = "The game gets a new code, so the invitations that you've sent will stop working."
  if player.control is :robot
      or await dialog.confirm("Remove {isolated(player.name)}?", detail, accept: "Remove") {
    await Server.seats.remove(game_id, player.id)
  }
}

view Invite(game: ShownGame) {
  fn copy_link() {
    if await Clipboard.write("{window.location.origin}/join/{game.code}") {
      toasts.show("The link is copied. Send it to your friends.", kind: :success)
    } else {
      toasts.show("This browser wouldn't copy it. Send them the code instead.", kind: :error)
    }
  }

  fn change_code() {
    detail =
      "The invitations that have already been sent will stop working. Everyone keeps their seat."
    if await dialog.confirm("Get a new code?", detail, accept: "Change the code") {
      await Server.seats.change_code(game.id)
    }
  }

  <div class="invite">
    <p><small class="muted">"Friends join with this code"</small> <code>{game.code}</code></p>
    <div>
      <button class="small" on.click={await copy_link()}>
        <Icon name={icons.link}/>"Copy link"
      </button>
      if am_host(game) {
        <button class="small" on.click={await change_code()}>
          <Icon name={icons.refresh_cw}/>"New code"
        </button>
      }
    </div>
  </div>
}

view Format(game: ShownGame) {
  <section class="card stack format" aria-label="One game or a match">
    if am_host(game) {
      <div class="segmented">
        for is_match in [false, true] key is_match {
          <button
            aria-pressed={is_match == game.is_match}
            on.click={await Server.setup.set_match(game.id, is_match)}
          >
            {words.format_name(is_match)}
          </button>
        }
      </div>
    } else {
      <h2>{words.format_name(game.is_match)}</h2>
    }
    if game.is_match { <small class="muted">{words.match_summary}</small> }
  </section>
}

view StartButton(game: ShownGame) {
  live reason = offers.reason_not_to_start(game.floor, game.players.size)

  <div class="start">
    <button
      class="primary commit"
      disabled={@reason is not none}
      on.click={await Server.insurance.start(game.id)}
    >
      "Start the game"
    </button>
    if @reason is some(reason) { <small class="muted">{reason}</small> }
  </div>
}

view LeaveButton(game: ShownGame) {
  fn delete_game() {
    question = "Delete {isolated(game.name)}?"
    if await dialog.confirm(question, "It goes for everyone.", "Delete", is_destructive: true) {
      await Server.seats.delete_game(game.id)
      router.push("/")
    }
  }

  if am_host(game) {
    <button class="ghost small" on.click={await delete_game()}>"Delete this game"</button>
  } else {
    <button
      class="ghost small"
      on.click={
        await Server.seats.leave(game.id)
        router.push("/")
      }
    >
      "Leave this game"
    </button>
  }
}
