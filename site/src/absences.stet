// Handing a seat to a robot, and taking it back.
import icons { Icon }
import widgets/dialog
import ../../share/names { isolated }
import ../../src/games { ShownGame }
import ../../src/stand_ins

// Shows nothing while everyone is keeping up.
pub view Absences(game: ShownGame) {
  live overdue = Server.stand_ins.overdue(game.id)

  if game.players[game.my_seat].control is :stand_in {
    <div class="alert primary">
      <p>"A robot is playing for you."</p>
      <button class="small" on.click={await Server.stand_ins.take_back(game.id)}>
        "Take my seat back"
      </button>
    </div>
  }
  for seat in @overdue else [] {
    name = isolated(game.players[seat].name)
    <div class="alert warning">
      <p>"{name} has taken more than {game.pace.label}."</p>
      <button class="small" on.click={await Server.stand_ins.hand_over(game.id, seat)}>
        <Icon name={icons.bot}/>
        "Have a robot play for {name}"
      </button>
    </div>
  }
}

fn step_away(game: ShownGame) {
  detail = "It takes your turns until you come back. It isn't told what you've insured."
  if await dialog.confirm("Let a robot play for you?", detail, accept: "Step away") {
    await Server.stand_ins.hand_over(game.id, game.my_seat)
  }
}

pub view StepAwayButton(game: ShownGame) {
  if game.players[game.my_seat].control is :person {
    <button class="ghost small" on.click={await step_away(game)}>"Let a robot play for me"</button>
  }
}

// One button does both, since the crash screen has nowhere to send the focus if it went away.
pub view SeatBetweenGames(game: ShownGame) {
  live is_away = game.players[game.my_seat].control is :stand_in

  <div class={if @is_away { "alert primary" } else { "stack" }}>
    if @is_away {
      <p>"If someone else starts the next game, a robot will play it for you."</p>
    }
    <button
      class="small"
      class.ghost={not @is_away}
      on.click={
        if @is_away { await Server.stand_ins.take_back(game.id) } else { await step_away(game) }
      }
    >
      if @is_away { "Take my seat back" } else { "Let a robot play for me" }
    </button>
  </div>
}
