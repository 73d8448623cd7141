// Such as "Ann, Bo and Cy".
pub fn list(names: [Text]) -> Text {
  last = names.last() else return ""
  if names.size == 1 { last } else { "{names[..names.size - 1].join(", ")} and {last}" }
}

expect list(["Ann"]) == "Ann" and list(["Ann", "Bo", "Cy"]) == "Ann, Bo and Cy"

pub table format_name(is_match: Bool) -> Str {
  false => "One game"
  true  => "A match"
}

pub const match_summary = "There's a game for each player, and everyone moves last once."
