// Where an invitation leads.
import icons { Icon }
import router
import ../../share/names { isolated }
import ../../share/racks { host_seat }
import ../../src/seats
import ./crate { Crate }
import ./layout { Shell }
import ./words

view JoinScreen(code: Text) at "/join/{code}" in Shell {
  live invitation = await Server.seats.invitation(code)

  <title>"You're invited · Mind the Racks"</title>
  <main class="flow narrow">
    <section class="card stack">
      <hgroup>
        <p class="eyebrow">"You're invited to"</p>
        <h1>{isolated(@invitation.name)}</h1>
        <p>"Ten rounds, with up to {@invitation.pace.label} for each turn."</p>
      </hgroup>
      <p>
        <strong>{words.format_name(@invitation.is_match)}</strong>
        if @invitation.is_match { ". {words.match_summary}" }
      </p>
      <ul class="players">
        for seat, name in @invitation.players key seat {
          <li>
            <Crate seat={seat}/>
            <span class="name">{isolated(name)}</span>
            if seat == host_seat { <span class="badge">"Host"</span> }
          </li>
        }
      </ul>
      if @invitation.game_id is some(id) {
        <a class="button primary" href="/games/{id}">"Go to the game"</a>
      } else if @invitation.is_full {
        <p class="alert warning">"Every seat in this game is taken."</p>
      } else {
        <button
          class="primary"
          on.click={
            id = await Server.seats.join(code)
            router.replace("/games/{id}")
          }
        >
          <Icon name={icons.hard_hat}/>
          "Take a seat"
        </button>
      }
    </section>
  </main>
}
