// Names that are written from right to left. A test can't see the order that letters are drawn in,
// so these go by Unicode's rule that nothing inside an isolate moves what's around it.
import calls { Edit }
import test_tabs { css }
import server/scenarios
import ./helpers { Colleague, colleague, game_against, match_against, organizer }
import ./main { play }
import ./players { Profile }

with scenarios

// Gives each isolate as "<>". A new paragraph ends one early, and one that isn't closed takes the
// rest of the text with it.
fn outside_isolates(text: Str) -> Text {
  var outside = "", depth = 0
  for c in text.chars {
    match c {
      '\u{2066}'..='\u{2068}' => {
        if depth == 0 { outside.add("<>") }
        depth += 1
      }
      '\u{2069}' if depth > 0 => depth -= 1
      '\n' | '\r' | '\u{1c}'..='\u{1e}' | '\u{85}' | '\u{2029}' => depth = 0
      else => if depth == 0 { outside.push_char(c) }
    }
  }

  outside
}

fn Colleague.take_name(self, name: Str) {
  saved = @client.send(Server.players.my_profile())
  _ = @client.send(Server.players.change_profile(Edit.of(saved, Profile { ..saved, name })))
}

test "a score isn't drawn backwards after a name in Hebrew or Arabic" with test_tabs {
  play(() => {
    (ann, loser, olga) = (colleague("Ann"), colleague("Bo"), organizer("Olga"))
    (name, report, expected) = [
      ("דני", game_against(loser, "W 11-7"), "Ann beat <> 11–7"),
      ("محمد", match_against(loser, 5, "W, L, W, W"), "Ann beat <> 3–1 in a best of 5"),
      ("Cy\u{200f}", match_against(loser, 5, "W, L, W, W"), "Ann beat <> 3–1 in a best of 5"),
    ][each(0..3)]
    loser.take_name(name)
    id = ann.reports(report)

    tab = olga.client.open_tab("/desk")
    expect tab.texts(css("#waiting a")).map(outside_isolates) == [expected]
    expect tab.has_text(css("#waiting a"), name)
    tab.visit("/games/{id}")
    expect tab.texts(css("h1")).map(outside_isolates) == [expected]
  })
}
