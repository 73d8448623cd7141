// The ten rounds. A player drafts a move, sees what it would do, and then makes it.
import ../../share/collapse
import ../../share/grid { Direction, Square }
import ../../share/moves
import ../../share/moves { Move }
import ../../share/names { isolated }
import ../../src/games { ShownGame }
import ../../src/turns
import ./absences { Absences, StepAwayButton }
import ./advice { Adviser, advise }
import ./banner { Banner }
import ./board { Board, Scene }
import ./draft { Draft }
import ./match_card { MatchCard }
import ./move_card { MoveCard }
import ./move_log { MoveLog }
import ./order
import ./secret
import ./secret { OwnPolicy }
import ./shown_game { racks_of }
import ./standings { Standings }

pub view PlayStage(game: ShownGame) {
  var stored: Draft = :nothing

  live mover = order.mover_at(game, game.moves.size)
  live is_my_turn = @mover.seat == game.my_seat and @mover.control is :person

  // A suggestion lapses with the turn or the seat, or at "Hide". `draft` leaves it out at once.
  live has_lapsed = @stored is :suggested(advice) and not (@is_my_turn and advice.may_show(game))
  live draft: Draft = if @has_lapsed { :nothing } else { @stored }
  live rack = @draft.rack(@now.racks)
  live move: Move? = if @is_my_turn { @draft.move(@now.racks) } else { none }

  live now = scene_of(game, draft: none)
  live preview = scene_of(game, @move)

  // Otherwise it would come back with the seat, or with "Show".
  task forget_lapsed {
    run while @has_lapsed

    @stored = :nothing
  }

  fn pick(square: Square) {
    @stored = if square == @draft.square() { :nothing } else { :picked(square, turning: none) }
  }

  // A press that leaves the move as it was leaves a suggestion's line too.
  fn redraft(turning: Direction?) {
    current = @rack else return
    changed = Draft.picked(current.square, turning)
    if changed.move(@now.racks) != @move { @stored = changed }
  }

  fn suggest() {
    // So asking can't move or restart the clock, and nobody else can tell.
    claim never uses Server

    @stored = :suggested(advise(game, @now.racks))
  }

  // A suggestion is left to lapse, since after a late reply it may be one for the next turn.
  fn make(chosen: Move) {
    await Server.turns.take_turn(game.id, game.moves.size, chosen)
    if @stored is :picked(_, _) { @stored = :nothing }
  }

  <Banner
    game={game}
    headline={if @is_my_turn { "Your turn" } else { "{isolated(@mover.name)}'s turn" }}
    is_up_to_me={@is_my_turn}
  />
  <div class="stage">
    <Board scene={@preview} selected={@rack?.square} on.pick={pick(value)}/>
    <aside>
      <Absences game={game}/>
      <MoveCard
        seat={game.my_seat}
        is_my_turn={@is_my_turn}
        rack={@rack}
        draft={@move}
        on.draft={redraft(value)}
        on.make={await make(value)}
      >
        if @is_my_turn { <Adviser advice={@draft.advice()} on.ask={suggest()}/> }
      </MoveCard>
      <OwnPolicy game={game}/>
      <Standings game={game} now={@now} preview={@preview}/>
      <MatchCard game={game}/>
      <MoveLog game={game}/>
      <StepAwayButton game={game}/>
    </aside>
  </div>
}

// The board as it would be after the draft, with what would fall if the forklift came then.
fn scene_of(game: ShownGame, draft: Move?) -> Scene {
  var racks = racks_of(game)
  if draft is some(move) { moves.play(edit racks, game.my_seat, move) }
  Scene {
    racks,
    target: game.floor.target,
    forecast: collapse.trace_if_aimed(racks, game.floor.target),
    insured: secret.marks(game),
    drafted_crate: if draft is some(:stack(square)) { square } else { none },
    last_moved: game.moves.last()?.square(),
  }
}
