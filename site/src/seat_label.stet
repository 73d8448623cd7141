// A player's color and name, as every list of players begins its rows.
import icons { Icon }
import ../../share/names { isolated }
import ../../src/games { ShownGame, ShownPlayer }
import ./crate { Crate }

pub view SeatLabel(game: ShownGame, player: ShownPlayer) {
  <Crate seat={player.seat}/>
  <span class="name">{isolated(player.name)}</span>
  if player.seat == game.my_seat { <span class="badge">"You"</span> }
  if player.control is not :person {
    <span class="badge">
      <Icon name={icons.bot}/>if player.control is :robot { "Robot" } else { "Away" }
    </span>
  }
}
