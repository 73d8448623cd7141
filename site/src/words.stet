import ../../share/names { isolated }
import ../../share/racks { Seat }
import ../../src/games { ShownGame }

// Such as "Ann, Bo and Cy".
pub fn list(names: [Text]) -> Text {
  shown = names.map(name => isolated(name))
  last = shown.last() else return ""
  if shown.size == 1 { last } else { "{shown[..shown.size - 1].join(", ")} and {last}" }
}

expect list(["Ann"]) == "Ann" and list(["Ann", "Bo", "Cy"]) == "Ann, Bo and Cy"

// Such as "Bo wins with 7 points", or with a `contest`, "Bo wins the match with 16 points".
pub fn victory(game: ShownGame, winners: [Seat], total: Int, contest: Text?) -> Text {
  names = list(winners.map(seat => game.players[seat].name))
  points = total.with_noun("point", "points")
  what = if contest is some(name) { "{name} with {points}" } else { "with {points}" }
  if winners.size > 1 {
    "{names} share the win {if contest is none { what } else { "in {what}" }}"
  } else if winners[0] == game.my_seat {
    "You win {what}!"
  } else {
    "{names} wins {what}"
  }
}

pub table format_name(is_match: Bool) -> Str {
  false => "One game"
  true  => "A match"
}

pub const match_summary = "There's a game for each player, and everyone moves last once."
