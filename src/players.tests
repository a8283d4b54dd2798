import test_tabs { css, open_tab }
import unicode
import server/scenarios { anonymous, checkpoint }
import ./account { join_by_form, mailed_code, signed_in }
import ./helpers { colleague }
import ./opponents
import ./people
import ./rankings
import ./main { play }

with scenarios

test "someone joins, is greeted by name, and signs out" with test_tabs {
  play(() => {
    tab = open_tab("/")
    join_by_form(tab, "Ann")
    expect tab.is_visible("Your serve, Ann")
    tab.click("Your account")
    tab.click("Sign out")
    expect tab.is_visible("Sign in") and not tab.is_visible("Your serve, Ann")
  })
}

test "a player renames themselves and takes a break, and keeps their rank" with test_tabs {
  play(() => {
    (ann, bo) = (colleague("Ann"), colleague("Bo"))
    tab = ann.client.open_tab("/account")
    tab.type("Name", "Annie")
    tab.click("I'm taking a break")
    tab.click("Save")
    expect bo.client.send(Server.opponents.outlook()).opponents.is_empty()
    tab.visit("/")
    expect tab.has_text(css("main"), "You're taking a break")
    _ = bo.beats(ann)
    expect bo.client.send(Server.rankings.list()).map(it => it.name) == ["Bo", "Annie"]
  })
}

test "nobody gets another's name, by renaming, being invited or joining" with test_tabs {
  play(() => {
    taken = "Someone already has that name. Add a surname or an initial."
    (ann, bo) = (colleague("Ann"), colleague("Bo"))
    expect bo.takes_name(" ANN ") fails e and e.message == taken
    expect signed_in("admin").send(Server.people.invite("ann", "a@example.com", :player)) fails e
      and e.message == taken

    ann.takes_name("Cy")
    tab = open_tab("/")
    join_by_form(tab, "Cy")
    expect tab.is_visible(taken)
    tab.type("Name", "Cy B")
    tab.click("Join")
    expect tab.is_visible("Your serve, Cy B")
  })
}

test "nobody can pass as a colleague, or as whoever is reading" {
  play(() => {
    (ann, bo) = (colleague("Ann"), colleague("Bo"))
    ann.takes_name("Ann Lee")
    for name in ["Ann  Lee", "Ann Lee\u{200b}", "\u{202e}eeL nnA", "You"] {
      expect bo.takes_name(name) fails e and e.kind is :invalid
    }
  })
}

type Disguise = capitals | wide_letter | other_space(u8) | invisible(which: u8, place: u8)

const spaces: List<Text> = ["  ", "\t", "\n", "\u{a0}", "\u{2009}", "\u{3000}", "\u{2800}"]

const invisibles = [
  '\u{ad}', '\u{200b}', '\u{200d}', '\u{200e}', '\u{2060}', '\u{fe0f}', '\u{feff}', '\u{1}',
  '\u{202d}',
]

fn disguised(name: Str, disguise: Disguise) -> Text {
  match disguise {
    :capitals => unicode.upper(name)
    :wide_letter => name.replace("o", "\u{ff4f}")
    :other_space(which) => name.replace(" ", spaces[Int(which) % spaces.size])
    :invisible(which, place) => {
      start = unicode.first_graphemes(name, Int(place) % 8)
      "{start}{invisibles[Int(which) % invisibles.size]}{name[start.size..]}"
    }
  }
}

test "a name that's taken or reserved is refused, however it's disguised or asked for" (
  is_reserved: Bool,
  one: Disguise,
  other: Disguise,
) {
  set_time_limit(2m)
  name = disguised(disguised(if is_reserved { "You" } else { "Zoë Lo" }, one), other)
  play(() => {
    (ann, bo, since) = (colleague("Ann"), colleague("Bo"), checkpoint())
    ann.takes_name("Zoë Lo")
    expect bo.takes_name(name) fails e and e.message.contains("name")

    inviting = Server.people.invite(name, "cy@example.com", :player)
    expect signed_in("admin").send(inviting) fails e and e.message.contains("name")

    anonymous().send(Server.account.join(name, "di@example.com", "a-password", none))
    joining = Server.account.join(name, "di@example.com", "a-password", mailed_code("di", since))
    expect anonymous().send(joining) fails e and e.message.contains("name")
  })
}
