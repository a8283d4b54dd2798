// Names that are written from right to left. A test can't see the order that letters are drawn in,
// so these go by Unicode's rule that nothing inside an isolate moves what's around it.
import test_tabs { BrowserTab, css }
import server/scenarios
import ../share/direction { isolated }
import ./helpers { click_all, colleague, dropped_win, game_against, match_against, organizer, utc }
import ./main { play }
import ./people

with scenarios

// Gives each isolate as "<>". A new paragraph ends one early, and one that isn't closed takes the
// rest of the text with it.
fn outside_isolates(text: Str) -> Text {
  var outside = "", depth = 0
  for c in text.chars {
    match c {
      '\u{2066}'..='\u{2068}' => {
        if depth == 0 { outside.add("<>") }
        depth += 1
      }
      '\u{2069}' if depth > 0 => depth -= 1
      '\n' | '\r' | '\u{1c}'..='\u{1e}' | '\u{85}' | '\u{2029}' => depth = 0
      else => if depth == 0 { outside.push_char(c) }
    }
  }

  outside
}

const pieces: List<Text> = [
  "Cy", "ד", "م", "7", " ", "\u{200f}", "\u{202e}", "\u{202c}", "\u{2067}", "\u{2068}", "\u{2069}",
  "\u{2029}", "\n", "\u{85}",
]

// An earlier release may have saved a name that's now refused.
test "no name gets out of its isolate, or keeps it open" (start: List<u8>, end: List<u8>) {
  (before, after) = (start.map(piece).join(""), end.map(piece).join(""))
  expect outside_isolates("beat {isolated("{before}ד{after}")} 11–7") == "beat <> 11–7"
}

fn piece(which: u8) -> Text { pieces[Int(which) % pieces.size] }

expect isolated("Zoë O'Neil") == "Zoë O'Neil"

test "a score isn't drawn backwards after a name in Hebrew or Arabic" with test_tabs {
  play(() => {
    (ann, loser, olga) = (colleague("Ann"), colleague("Bo"), organizer("Olga"))
    (name, report, expected) = [
      ("דני", game_against(loser, "W 11-7"), "Ann beat <> 11–7"),
      ("محمد", match_against(loser, 5, "W, L, W, W"), "Ann beat <> 3–1 in a best of 5"),
      ("Cy\u{200f}", match_against(loser, 5, "W, L, W, W"), "Ann beat <> 3–1 in a best of 5"),
    ][each(0..3)]
    loser.takes_name(name)
    id = ann.reports(report)

    tab = olga.client.open_tab("/desk")
    expect tab.texts(css("#waiting a")).map(outside_isolates) == [expected]
    expect tab.has_text(css("#waiting a"), name)
    tab.visit("/games/{id}")
    expect tab.texts(css("h1")).map(outside_isolates) == [expected]
  })
}

// These are the smallest elements that hold a whole sentence.
const sentences = "main :not(:has(*), [aria-hidden], [aria-hidden] *), main :is(h1, h2, p, a:not(:has(*))), .alert, #record li > div"

// A name may stand alone. Anywhere else, nothing outside an isolate may run from right to left.
fn expect_in_order(tab: BrowserTab, names: [Text]) {
  texts = tab.texts(css(sentences)) + [tab.title()]
  expect texts.filter(text => not names.has(text) and runs_leftward(outside_isolates(text))) == []
}

fn runs_leftward(text: Str) -> Bool {
  for c in text.chars {
    if c is '\u{590}'..='\u{8ff}' | '\u{200f}' | '\u{1e900}'..='\u{1e95f}' { return true }
  }

  false
}

test "no name can reorder the words around it, on any screen, warning or notice" with test_tabs {
  set_time_limit(2m)
  play(() => {
    (ann, bo, olga) = (colleague("Ann"), colleague("Bo"), organizer("Olga"))
    names: List<Text> = each(["דני", "محمد", "Olga\u{200f}"], ["7 ٣", "Bo (בו) 2", "\u{1e900}"])
    for i, person in [ann, bo, olga] { person.takes_name(names[i]) }
    counted = ann.reports(match_against(bo, 3, "W 11-5, L, W", utc("03-01 07:00")))
    bo.decides(counted, :confirm)
    rejected = bo.reports_win(ann, utc("03-01 08:00"))
    ann.decides(rejected, :reject)
    _ = (dropped_win(bo, ann, utc("02-27 12:00")), ann.reports_win(olga), olga.beats(bo))

    desk = olga.client.open_tab("/desk")
    desk.click(css("#rejected button", text: "Overturn"))
    desk.type("Reason", "I was watching")
    desk.click("Overturn")
    expect desk.count(css("dialog .alert li")) == 1
    expect_in_order(desk, names)
    desk.click("Cancel")
    for address in ["/", "/people", "/games/{rejected}"] {
      desk.visit(address)
      expect_in_order(desk, names)
    }

    tab = ann.client.open_tab("/")
    expect tab.count(css("#withdrawn li")) == 1
    for address in [
      "/",
      "/rankings",
      "/games",
      "/games/{counted}",
      "/players/{bo.id}",
      "/account",
    ] {
      tab.visit(address)
      expect_in_order(tab, names)
    }

    tab.visit("/report?against={bo.id}&at={utc("03-01 08:10")}")
    click_all(tab, ["I won", "Send report"])
    expect tab.count(css(".alert")) == 1
    expect_in_order(tab, names)

    olga.client.send(Server.people.set_disabled(bo.id, true))
    tab.click("Send report")
    expect tab.has_text(css(".field-error"), "has left.")
    expect_in_order(tab, names)
  })
}
