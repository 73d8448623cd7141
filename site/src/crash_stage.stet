// The forklift comes, the collapse is traced, and then everyone's insurance is revealed.
import icons { Icon }
import router
import ../../share/collapse
import ../../share/collapse { Fall }
import ../../share/names { isolated }
import ../../src/games { ShownGame }
import ../../src/rematch
import ./banner { Banner }
import ./board { Board, Insured, Scene }
import ./match_card { MatchCard }
import ./move_log { MoveLog }
import ./next_game { NextGame }
import ./playback { playback }
import ./score_table { ScoreTable }
import ./shown_game { goes_on_after, racks_of }
import ./words

// Someone who was there for the last move watches the crash before they're told who won.
pub view CrashStage(game: ShownGame, is_fresh: Bool) {
  live racks = racks_of(game)
  live falls = collapse.trace_if_aimed(@racks, game.floor.target)
  live film = playback(@falls.size, starts_playing: is_fresh)
  var is_revealed = not is_fresh

  task reveal_at_end {
    run while @film.is_over

    @is_revealed = true
  }

  live scene = Scene {
    racks: @racks,
    target: game.floor.target,
    fallen: @falls[..@film.fallen],
    is_forklift_coming: @film.is_playing,
    insured: if @is_revealed { everyones_insurance(game) } else { [] },
  }

  <Banner game={game} headline={if @is_revealed { verdict(game) } else { "Mind the racks!" }}/>
  <div class="stage">
    <Board scene={@scene} on.pick={}/>
    <aside>
      if @is_revealed {
        <ScoreTable game={game} falls={@falls}/>
        if goes_on_after(game, game.number) {
          <NextGame game={game}/>
        } else {
          <RematchButton game={game}/>
        }
      }
      <MatchCard game={game} is_collapsing={not @is_revealed}/>
      <Trace falls={@falls} rack_count={@racks.size} film={@film}/>
      <MoveLog game={game}/>
    </aside>
  </div>
}

fn everyones_insurance(game: ShownGame) -> List<Insured> {
  game.outcomes.map(outcome => Insured { seat: outcome.seat, square: outcome.insured })
}

fn verdict(game: ShownGame) -> Text {
  winners = game.outcomes.filter(outcome => outcome.place == 1)
  contest: Text? = if game.is_match { "game {game.number}" } else { none }
  words.victory(game, winners.map(winner => winner.seat), winners[0].score.total(), contest)
}

view RematchButton(game: ShownGame) {
  <button
    class="primary commit"
    on.click={
      id = await Server.rematch.play_again(game.id)
      router.push("/games/{id}")
    }
  >
    if game.rematch_host is some(name) { "Go to {isolated(name)}'s rematch" } else { "Play again" }
  </button>
}

view Trace(falls: [Fall], rack_count: Int, film: playback) {
  // On a phone, the board is out of sight from here.
  fn replay() {
    Window.scroll_into_view("board")
    film.replay()
  }

  <section class="card stack" aria-label="The collapse">
    <h2>"The collapse " <small class="muted">"{film.fallen} of {rack_count} racks down"</small></h2>
    <div class="controls">
      <input
        type="range"
        aria-label="Racks down"
        min="0"
        max={falls.size}
        value={film.fallen}
        on.input={film.stop_at(value)}
      />
      <button
        class="small"
        on.click={if film.is_playing { film.stop_at(falls.size) } else { replay() }}
      >
        <Icon name={if film.is_playing { icons.skip_forward } else { icons.rotate_ccw }}/>
        if film.is_playing { "Skip" } else { "Replay" }
      </button>
    </div>
    <ol class="trace" tabindex="0" aria-live="polite" follow={film.fallen}>
      for fall in falls[..film.fallen] key fall.rack.square { <li>{sentence(fall)}</li> }
    </ol>
  </section>
}

fn sentence(fall: Fall) -> Text {
  cause = if fall.toppled_by is some(other) {
    "{other.name()} topples"
  } else {
    "The forklift bumps"
  }

  rack = fall.rack
  load = if rack.crates.is_empty() {
    "no crates"
  } else {
    rack.crates.size.with_noun("crate", "crates")
  }

  "{cause} {rack.square.name()}, which falls {rack.lean.name} with {load}."
}
