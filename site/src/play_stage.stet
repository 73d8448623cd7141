// The ten rounds. A player drafts a move, sees what it would do, and then makes it.
import ../../share/collapse
import ../../share/grid { Direction, Square }
import ../../share/moves
import ../../share/moves { Move }
import ../../share/names { isolated }
import ../../share/racks { Rack, rack_on }
import ../../src/games { ShownGame }
import ../../src/turns
import ./absences { Absences, StepAwayButton }
import ./advice { Advice, Adviser, advise }
import ./banner { Banner }
import ./board { Board, Scene }
import ./match_card { MatchCard }
import ./move_card { MoveCard }
import ./move_log { MoveLog }
import ./order
import ./secret
import ./secret { OwnPolicy }
import ./standings { Standings }

pub view PlayStage(game: ShownGame) {
  var picked: Square? = none
  var turning: Direction? = none
  var asked: Advice? = none

  live mover = order.mover_at(game, game.moves.size)
  live is_my_turn = @mover.seat == game.my_seat and @mover.control is :person
  live advice: Advice? = if @is_my_turn and @asked is some(last) and last.may_show(game) {
    last
  } else {
    none
  }

  // A suggestion takes the place of what was picked, so nothing is left of it once it goes.
  live selected: Square? = if @advice is some(advice) { advice.move.square() } else { @picked }
  live rack: Rack? = if @selected is some(square) { rack_on(@now.racks, square) } else { none }
  live draft: Move? = if @advice is some(advice) {
    advice.move
  } else if @is_my_turn and @rack is some(rack) {
    draft_on(rack, @turning)
  } else {
    none
  }

  live now = scene_of(game, draft: none)
  live preview = scene_of(game, @draft)

  // Otherwise it would come back with the seat, or with "Show".
  task forget_advice {
    run while @asked is not none and @advice is none

    @asked = none
  }

  fn pick(square: Square) {
    @picked = if square == @selected { none } else { square }
    @turning = none
    @asked = none
  }

  fn redraft(lean: Direction?) {
    current = @rack else return
    if draft_on(current, lean) == @draft { return }
    @picked = current.square
    @turning = lean
    @asked = none
  }

  fn suggest() {
    // So asking can't move or restart the clock, and nobody else can tell.
    claim never uses Server

    @picked = none
    @asked = advise(game, @now.racks)
  }

  fn make(move: Move) {
    await Server.turns.take_turn(game.id, game.moves.size, move)
    @picked = none
  }

  <Banner
    game={game}
    headline={if @is_my_turn { "Your turn" } else { "{isolated(@mover.name)}'s turn" }}
    is_up_to_me={@is_my_turn}
  />
  <div class="stage">
    <Board scene={@preview} selected={@rack?.square} on.pick={pick(value)}/>
    <aside>
      <Absences game={game}/>
      <MoveCard
        seat={game.my_seat}
        is_my_turn={@is_my_turn}
        rack={@rack}
        draft={@draft}
        on.draft={redraft(value)}
        on.make={await make(value)}
      >
        if @is_my_turn { <Adviser advice={@advice} on.ask={suggest()}/> }
      </MoveCard>
      <OwnPolicy game={game}/>
      <Standings game={game} now={@now} preview={@preview}/>
      <MatchCard game={game}/>
      <MoveLog game={game}/>
      <StepAwayButton game={game}/>
    </aside>
  </div>
}

// Picking a rack drafts a crate for it, until the player asks to turn it instead.
fn draft_on(rack: Rack, turning: Direction?) -> Move {
  match turning {
    some(lean) if lean != rack.lean => :turn(rack.square, lean)
    else => :stack(rack.square)
  }
}

// The board as it would be after the draft, with what would fall if the forklift came then.
fn scene_of(game: ShownGame, draft: Move?) -> Scene {
  var played = copy game.moves
  if draft is some(move) { played.push(move) }
  racks = moves.racks_after(game.floor, played, game.players.size, game.first_seat)
  Scene {
    racks,
    target: game.floor.target,
    forecast: if game.floor.target is some(bumped) { collapse.trace(racks, bumped) } else { [] },
    insured: secret.marks(game),
    drafted_crate: if draft is some(:stack(square)) { square } else { none },
    last_moved: game.moves.last()?.square(),
  }
}
