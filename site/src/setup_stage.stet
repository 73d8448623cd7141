// Before the start, the host sets out the racks while their friends arrive and watch.
import calls
import icons { Icon }
import widgets/dialog
import ../../share/floor { Floor, Spot, max_racks }
import ../../share/floor_plans { Plan }
import ../../share/grid { Square }
import ../../share/names { isolated }
import ../../share/racks { host_seat }
import ../../src/games { ShownGame }
import ../../src/setup
import ./banner { Banner }
import ./board { Board, Scene }
import ./compass { Compass }
import ./lobby { Lobby }
import ./shown_game { am_host }
import ./warehouse { Warehouse }

pub view SetupStage(game: ShownGame) {
  var selected: Square? = none
  live scene = Scene { racks: game.floor.empty_racks(), target: game.floor.target }
  live spot = game.floor.spots.first_where(spot => spot.square == @selected)

  fn pick(square: Square) {
    if not am_host(game) { return }
    @selected = square
    if not game.floor.has_rack(square) { await Server.setup.place_rack(game.id, square, :east) }
  }

  if am_host(game) {
    <Banner game={game} headline="Set out the racks" is_up_to_me/>
  } else {
    <Banner
      game={game}
      headline="{isolated(game.players[host_seat].name)} is setting out the racks"
    />
  }
  <div class="stage">
    <Board scene={@scene} selected={@spot?.square} on.pick={await pick(value)}/>
    <aside>
      if am_host(game) {
        <section class="card stack" aria-label="Floor">
          <h2>"Racks " <small class="muted">"{game.floor.spots.size} of {max_racks}"</small></h2>
          if @spot is some(spot) {
            <RackTools game={game} spot={spot}/>
          } else {
            <p class="muted">"Pick a square to put a rack there, or a rack to change it."</p>
          }
          <Plans game={game}/>
        </section>
      }
      <Lobby game={game}/>
    </aside>
  </div>
}

view RackTools(game: ShownGame, spot: Spot) {
  <div class="tools">
    <Compass
      current={spot.lean}
      on.turn={await Server.setup.place_rack(game.id, spot.square, value)}
    >
      <small class="muted">"Lean"</small>
    </Compass>
    <div>
      <button
        disabled={game.floor.target == spot.square}
        on.click={await Server.setup.aim_forklift(game.id, spot.square)}
      >
        <Icon name={icons.forklift}/>
        "Forklift bumps {spot.square.name()}"
      </button>
      <button on.click={await Server.setup.remove_rack(game.id, spot.square)}>
        <Icon name={icons.trash_2}/>
        "Remove {spot.square.name()}"
      </button>
    </div>
  </div>
}

view Plans(game: ShownGame) {
  live decision = calls.deciding_on(game.floor)

  fn choose(plan: Plan) {
    is_own_work = not Plan.all.any(other => other.floor() == game.floor)
    if is_own_work and not await dialog.confirm("Replace your racks?", accept: "Replace") { return }
    await Server.setup.use_plan(game.id, @decision.seen, plan)
  }

  <div class="plans" role="group" aria-label="Ready-made floors">
    for plan in Plan.all {
      ready_made = plan.floor()
      <button class="plain" aria-pressed={ready_made == game.floor} on.click={await choose(plan)}>
        <Warehouse racks={ready_made.empty_racks()} target={ready_made.target}/>
        {plan.title}
      </button>
    }
  </div>
}
