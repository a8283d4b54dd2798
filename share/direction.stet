// A name that runs from right to left, as Hebrew and Arabic do, can pull the words and numbers that
// follow it into its own order, so that "11–7" is drawn as "7–11".

// Use this wherever a name goes in a sentence. It puts the name between Unicode's invisible
// isolates, and leaves out anything that could end those early or keep them open.
pub fn isolated(name: Str) -> Text {
  var inside = "", may_run_leftward = false
  for c in name.chars {
    // Hebrew is the first such script, and the marks that set a direction come after it.
    if c >= '\u{590}' { may_run_leftward = true }
    match c {
      '\u{2066}'..='\u{2069}' => {}
      '\n' | '\r' | '\u{1c}'..='\u{1e}' | '\u{85}' | '\u{2029}' => inside.push(' ')
      else => inside.push_char(c)
    }
  }

  if may_run_leftward { "\u{2068}{inside}\u{2069}" } else { inside }
}
