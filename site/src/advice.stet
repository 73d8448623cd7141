// The "Suggest a move" button, and the line that it answers with.
import icons { Icon }
import ../../share/grid { Square }
import ../../share/moves { Move }
import ../../share/racks { Rack }
import ../../share/suggestion
import ../../src/games { ShownGame }
import ./secret

// A suggestion, with the turn that it's for and the insurance that it counted.
pub data Advice { move: Move, points: Int, turn: Size, insured: Square? }

// A move that goes by the payout gives the insured rack away, so with "Hide" on that's left out.
pub fn advise(game: ShownGame, racks: [Rack]) -> Advice {
  bumped = game.floor.target else panic("a game can't start without a rack to bump")
  insured = secret.shown_policy(game)
  best = suggestion.best(racks, bumped, game.my_seat, insured) else panic("the forklift has a rack")
  Advice { move: best.move, points: best.points, turn: game.moves.size, insured }
}

// "Hide" ends any that counted the insurance, since ending just those that it paid on would tell.
pub fn Advice.may_show(self, game: ShownGame) -> Bool {
  @turn == game.moves.size and (@insured is none or @insured == secret.shown_policy(game))
}

pub view Adviser(advice: Advice?, on.ask) {
  var presses = 0

  <div class="adviser">
    // Without a tabindex, Safari doesn't give a button the focus when it's clicked.
    <button
      class="small"
      tabindex="0"
      on.click={
        @presses += 1
        on.ask()
      }
    >
      <Icon name={icons.lightbulb}/>
      "Suggest a move"
    </button>
    // A screen reader only hears what's added here, so each press draws the line afresh.
    <div role="status">
      if advice is some(given) {
        <p key={@presses}>{sentence(given)}</p>
        if given.insured is none {
          <small class="muted">"This leaves out your insurance."</small>
        }
      }
    </div>
  </div>
}

fn sentence(advice: Advice) -> Text {
  action = match advice.move {
    :stack(square) => "stack on {square.name()}"
    :turn(square, lean) => "turn {square.name()} {lean.name}"
  }

  "Suggested: {action}, for {advice.points.with_noun("point", "points")}"
}
