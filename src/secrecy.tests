import server/scenarios { served_routes }
import ./main { play }

// These are for accounts, and only access.tests checks them.
const account_files: [Str] = ["account", "people", "reset"]

test "every call in the game has a proof that it hides insurance" with scenarios {
  play(() => {
    exports = served_routes()
      .filter_map(((_, path)) => path.strip_prefix("/_calls/")?.cut('/'))
      .filter(((file, name)) => name is not none and not account_files.has(file))
      .map(((file, name)) => "{file}.{name else ""}")

    // When you add an export, give it a proof in secrecy.stet, and then list it here.
    proved = """
      game_lists.finished game_lists.unfinished games.show insurance.insure insurance.start
      matches.next_game rematch.play_again robots.add seats.change_code seats.delete_game seats.host
      seats.invitation seats.join seats.leave seats.remove setup.aim_forklift setup.place_rack
      setup.remove_rack setup.set_match setup.use_plan stand_ins.hand_over stand_ins.overdue
      stand_ins.take_back turns.take_turn
      """

    expect exports.sorted().join(" ") == proved.replace("\n", " ")
  })
}
