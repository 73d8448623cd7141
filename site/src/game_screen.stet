// One game, at whatever stage it has reached.
import tab
import ../../share/names { isolated }
import ../../src/account
import ../../src/games
import ./crash_stage { CrashStage }
import ./focus { FocusKeeper }
import ./insure_stage { InsureStage }
import ./layout { Shell }
import ./play_stage { PlayStage }
import ./setup_stage { SetupStage }
import ./shown_game { goes_on_after }

view GameScreen(id: Text) at "/games/{id}" in Shell {
  live game = await Server.games.show(id)
  var came_before_crash = @game.stage is not :crashed
  var seen_number = @game.latest_number  // the match's latest game, when the player last looked
  live has_games_to_come = goes_on_after(@game, @game.latest_number)

  task note_seen {
    run while tab.visible
    restart on @game.latest_number

    @seen_number = @game.latest_number
  }

  // Changes aren't followed in a hidden tab, but its title should still say "Your turn", or that
  // the next game has started.
  task watch_while_hidden {
    run while not tab.visible and (@game.stage is not :crashed or @has_games_to_come)

    loop {
      await sleep(15s)
      Server.refresh()

      // Chromium slows a chain of timers to one a minute, and waiting for any reply breaks the
      // chain. If this fails, so has the refresh, which tells the player.
      _ = await Server.account.my_name() catch _ { continue }
    }
  }

  <FocusKeeper game={@game}/>
  <main class="game">
    match @game.stage {
      :setting_up => <SetupStage game={@game}/>
      :insuring => <InsureStage key={@game.id} game={@game}/>
      :playing => <PlayStage key={@game.id} game={@game}/>
      :crashed => <CrashStage key={@game.id} game={@game} is_fresh={@came_before_crash}/>
    }
  </main>

  // The last title wins.
  if @game.latest_number > @seen_number and not tab.visible {
    <title>"Game {@game.latest_number} has started · {isolated(@game.name)}"</title>
  }
}
