// Handing a seat to a robot, and taking it back.
import icons { Icon }
import widgets/dialog
import ../../src/games { ShownGame }
import ../../src/stand_ins

// Shows nothing while everyone is keeping up.
pub view Absences(game: ShownGame) {
  live overdue = Server.stand_ins.overdue(game.id)

  if game.players[game.my_seat].control is :stand_in {
    <div class="alert primary">
      <p>"A robot is playing for you."</p>
      <button class="small" on.click={await Server.stand_ins.take_back(game.id)}>
        "Take my seat back"
      </button>
    </div>
  }
  for seat in @overdue else [] {
    name = game.players[seat].name
    <div class="alert warning">
      <p>"{name} has taken more than {game.pace.label}."</p>
      <button class="small" on.click={await Server.stand_ins.hand_over(game.id, seat)}>
        <Icon name={icons.bot}/>
        "Have a robot play for {name}"
      </button>
    </div>
  }
}

pub view StepAwayButton(game: ShownGame) {
  fn step_away() {
    detail = "It takes your turns until you come back. It isn't told what you've insured."
    if await dialog.confirm("Let a robot play for you?", detail, accept: "Step away") {
      await Server.stand_ins.hand_over(game.id, game.my_seat)
    }
  }

  if game.players[game.my_seat].control is :person {
    <button class="ghost small" on.click={await step_away()}>"Let a robot play for me"</button>
  }
}
