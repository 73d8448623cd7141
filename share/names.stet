// Players and games can be called anything, so every name is shown by way of `isolated`.

// The name in a form that can't change the order of the text around it. This uses characters and
// not markup, so that it works in a title and in a message too.
pub fn isolated(name: Str) -> Text {
  var kept = ""
  for c in name.chars {
    match c {
      // These set the direction of what follows, or could end the isolate early or keep it open.
      '\u{202a}'..='\u{202e}' | '\u{2066}'..='\u{2069}' => {}
      '\u{0}'..='\u{1f}' | '\u{85}' | '\u{2028}' | '\u{2029}' => kept.push(' ')
      else => kept.push_char(c)
    }
  }

  // The left-to-right mark is for a tab's title, which may go by its first letter, isolated or not.
  if kept.chars.any(may_run_leftward) { "\u{200e}\u{2068}{kept}\u{2069}" } else { kept }
}

// The right-to-left mark, and the ranges that Unicode keeps for scripts that are written that way.
fn may_run_leftward(c: Char) -> Bool {
  c is '\u{200f}' | '\u{590}'..='\u{8ff}' | '\u{fb1d}'..='\u{fdff}' | '\u{fe70}'..='\u{fefe}'
    or c is '\u{10800}'..='\u{10fff}' | '\u{1e800}'..='\u{1efff}'
}

expect isolated("Zoë 李") == "Zoë 李" and isolated("Zed\u{202e}") == "Zed"
expect isolated("שרה") == "\u{200e}\u{2068}שרה\u{2069}"
