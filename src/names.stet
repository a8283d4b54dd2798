// Which names people may have. Opponents are picked by name, and reports are confirmed by name, so
// two people whose names look the same would get each other's games.
import unicode
import ./state { State }

// Returns why someone can't have this name, or none if they can. Anyone may keep the one they have.
pub fn refusal(db: State, own_id: Str, name: Str) -> Literal? {
  if db.players.get(own_id) is some(saved) and saved.name == name { return none }

  seen = as_seen(name)
  if seen.is_empty() or has_controls(name) { return "Enter a name with no hidden characters." }

  // The page calls its reader that, as in "You beat Ann".
  if seen == "you" {
    return "That name would be taken to mean the reader. Add a name or an initial."
  }

  if is_taken(db, name, own_id) {
    return "Someone already has that name. Add a surname or an initial."
  }

  none
}

pub fn is_taken(db: State, name: Str, own_id: Str = "") -> Bool {
  seen = as_seen(name)
  db.players.all().to_list().any(((id, player)) => id != own_id and as_seen(player.name) == seen)
}

// Leaves out what a reader wouldn't notice: capitals, spacing, invisible characters, and other
// forms of the same letter.
fn as_seen(name: Str) -> Text {
  var visible = ""
  for c in unicode.nfkc(name).chars {
    if c == blank_braille {
      visible.push(' ')
    } else if not unicode.is_default_ignorable(c) {
      visible.push_char(c)
    }
  }

  unicode.name_key(unicode.words(visible).join(" "))
}

const blank_braille: Char = '\u{2800}'

// The two ranges can draw a name backwards, and the score that follows it too.
fn has_controls(name: Str) -> Bool {
  for c in name.chars {
    if unicode.category(c) is :control or c is '\u{202a}'..='\u{202e}' | '\u{2066}'..='\u{2069}' {
      return true
    }
  }

  false
}
