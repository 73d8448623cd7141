// The ten rounds. A player drafts a move, sees what it would do, and then makes it.
import ../../share/collapse
import ../../share/grid { Direction, Square }
import ../../share/moves
import ../../share/moves { Move }
import ../../share/racks { Rack, rack_on }
import ../../src/games { ShownGame }
import ../../src/turns
import ./absences { Absences, StepAwayButton }
import ./banner { Banner }
import ./board { Board, Scene }
import ./match_card { MatchCard }
import ./move_card { MoveCard }
import ./move_log { MoveLog }
import ./order
import ./secret
import ./secret { OwnPolicy }
import ./standings { Standings }

pub view PlayStage(game: ShownGame) {
  var selected: Square? = none
  var turning: Direction? = none

  live mover = order.mover_at(game, game.moves.size)
  live is_my_turn = @mover.seat == game.my_seat and @mover.control is :person
  live rack: Rack? = if @selected is some(square) { rack_on(@now.racks, square) } else { none }
  live draft: Move? = if @is_my_turn and @rack is some(rack) {
    draft_on(rack, @turning)
  } else {
    none
  }

  live now = scene_of(game, draft: none)
  live preview = scene_of(game, @draft)

  fn pick(square: Square) {
    @selected = if square == @selected { none } else { square }
    @turning = none
  }

  fn make(move: Move) {
    await Server.turns.take_turn(game.id, game.moves.size, move)
    @selected = none
  }

  <Banner
    game={game}
    headline={if @is_my_turn { "Your turn" } else { "{@mover.name}'s turn" }}
    is_up_to_me={@is_my_turn}
  />
  <div class="stage">
    <Board scene={@preview} selected={@rack?.square} on.pick={pick(value)}/>
    <aside>
      <Absences game={game}/>
      <MoveCard
        seat={game.my_seat}
        is_my_turn={@is_my_turn}
        rack={@rack}
        draft={@draft}
        on.draft={@turning = value}
        on.make={await make(value)}
      />
      <OwnPolicy game={game}/>
      <Standings game={game} now={@now} preview={@preview}/>
      <MatchCard game={game}/>
      <MoveLog game={game}/>
      <StepAwayButton game={game}/>
    </aside>
  </div>
}

// Picking a rack drafts a crate for it, until the player asks to turn it instead.
fn draft_on(rack: Rack, turning: Direction?) -> Move {
  match turning {
    some(lean) if lean != rack.lean => :turn(rack.square, lean)
    else => :stack(rack.square)
  }
}

// The board as it would be after the draft, with what would fall if the forklift came then.
fn scene_of(game: ShownGame, draft: Move?) -> Scene {
  var played = copy game.moves
  if draft is some(move) { played.push(move) }
  racks = moves.racks_after(game.floor, played, game.players.size, game.first_seat)
  Scene {
    racks,
    target: game.floor.target,
    forecast: if game.floor.target is some(bumped) { collapse.trace(racks, bumped) } else { [] },
    insured: secret.marks(game),
    drafted_crate: if draft is some(:stack(square)) { square } else { none },
    last_moved: game.moves.last()?.square(),
  }
}
