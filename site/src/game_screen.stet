// One game, at whatever stage it has reached.
import ../../src/games
import ./insure_stage { InsureStage }
import ./layout { Shell }
import ./play_stage { PlayStage }
import ./setup_stage { SetupStage }

view GameScreen(id: Text) at "/games/{id}" in Shell {
  live game = await Server.games.show(id)

  <main class="game">
    match @game.stage {
      :setting_up => <SetupStage game={@game}/>
      :insuring => <InsureStage game={@game}/>
      else => <PlayStage game={@game}/>
    }
  </main>
}
