// What has to be true of every screen.
import test_tabs { BrowserTab, css }
import server/scenarios
import ./helpers { click_all, colleague, match_against, organizer, utc }
import ./main { play }

with scenarios, test_tabs

test "Play leads back to the first screen" {
  play(() => {
    tab = colleague("Ann").client.open_tab("/rankings")
    tab.click("Play")
    expect tab.is_visible("Your serve, Ann")
  })
}

// Gives every screen something to show. Returns an organizer's tab, and the screens' addresses.
fn open_busy_office(anns_name: Str = "Ann") -> (BrowserTab, List<Text>) {
  (ann, bo, olga) = (colleague(anns_name), colleague("Bo"), organizer("Olga"))
  longest = "W 99-97, L 97-99, W 99-97, L 97-99, W 99-97, L 97-99, W 99-97"
  olga.decides(ann.reports(match_against(olga, 7, longest, utc("02-26 12:00"))), :confirm)
  _ = ann.reports(match_against(bo, 7, longest, utc("02-27 12:00")))
  open_match = ann.reports(match_against(olga, 7, longest, utc("02-27 12:00")))
  _ = olga.reports_win(ann)
  (counted, rejected) = (ann.beats(olga), ann.reports_win(bo))
  bo.decides(rejected, :reject)
  _ = bo.beats(olga)
  _ = ann.reports_win(olga)
  withdrawn = ann.reports_win(olga, utc("02-28 12:00"))
  olga.decides(withdrawn, :reject)
  ann.decides(withdrawn, :withdraw)
  replaced = olga.reports_win(ann, utc("02-25 12:00"))
  corrected = olga.corrects(replaced, match_against(ann, 7, longest))

  addresses: List<Text> = [
    "/", "/report", "/rankings", "/games", "/games/{counted}", "/games/{rejected}",
    "/games/{open_match}", "/players/{ann.id}", "/players/{olga.id}", "/rules", "/desk", "/people",
    "/account", "/forgot-password", "/reset", "/games/{replaced}", "/games/{corrected}",
    "/games/{corrected}/correct",
  ]

  (olga.client.open_tab("/"), addresses)
}

test "every link on every screen has an address" {
  play(() => {
    (tab, addresses) = open_busy_office()
    for address in addresses {
      tab.visit(address)
      expect tab.count(css("a[href]")) > 0 and tab.texts(css("a:not([href])")) == []
    }
  })
}

test "each item in the navigation leads to its screen, and is then the current one" {
  play(() => {
    tab = organizer("Olga").client.open_tab("/account")
    var reached = List<Text>()
    for label in tab.texts(css("nav a")) {
      tab.click(css("nav a", text: label))
      expect tab.texts(css("nav a[aria-current]")) == [label]
      reached.push(tab.address())
    }

    expect reached == ["/", "/rankings", "/games", "/rules", "/desk"]
  })
}

test "clicking and typing at random never makes a screen panic" {
  set_time_limit(5m)
  play(() => {
    (tab, addresses) = open_busy_office()
    correction_form = addresses.first_where(it => it.ends_with("/correct")) else never
    tab.visit(each("/", "/report", "/report?best_of=5", "/desk", "/games", correction_form))
    tab.run_random_steps(25)
  })
}

test "every screen fits a phone, even with the longest name that's allowed" {
  set_time_limit(2m)
  play(() => {
    (tab, addresses) = open_busy_office(anns_name: "W".repeat(60))
    tab.resize(390, 800)
    var too_wide = List<Text>()
    for address in addresses {
      tab.visit(address)
      if tab.overflows_horizontally(css("html")) { too_wide.push(address) }
    }

    expect too_wide == []
  })
}

test "an organizer's long warning fits a phone, and can be answered there" {
  set_time_limit(2m)
  play(() => {
    (ann, bo, olga) = (colleague("W".repeat(60)), colleague("Bo"), organizer("Olga"))
    ids = List.filled_by(30, i => ann.reports_win(bo, utc("03-01 08:00") + 1m * i))
    tab = olga.client.open_tab("/games/{ids[0]}")
    tab.resize(390, 800)
    tab.click(css("main button", text: "Confirm"))
    expect tab.count(css("dialog li")) == 29 and not tab.overflows_horizontally(css("dialog"))
    expect 0.0 < tab.bounding_box(css("dialog li:first-child")).y < 800.0
    click_all(tab, ["This is a different game", "Confirm"])
    expect ann.rating() == 1016
  })
}

test "a best of 7 can be entered on a small phone, with buttons that fit a finger" {
  play(() => {
    (ann, bo) = (colleague("Ann"), colleague("Bo"))
    tab = ann.client.open_tab("/report?against={bo.id}")
    tab.resize(320, 640)
    tab.click("Best of 7")
    for number in 1..=7 { tab.click("I {["lost", "won"][number % 2]} game {number}") }
    expect not tab.overflows_horizontally(css("html"))
    boxes = tab.bounding_boxes(css(".choice, .game > input"))
    expect boxes.size == 32 and boxes.all(box => box.width >= 44.0 and box.height >= 44.0)
    tab.click("Send report")
    expect tab.texts(css("#pending a")) == ["You beat Bo 4–3 in a best of 7"]
  })
}

test "a match's points are typed under headings, on a phone too" {
  play(() => {
    tab = colleague("Ann").client.open_tab("/report?best_of=3")
    tab.resize(each(320, 1200), 800)
    expect tab.texts(css(".headings span")) == ["Your score", "Their score"]
    fields = tab.bounding_boxes(css(".game > input"))
    for i, heading in tab.bounding_boxes(css(".headings span")) {
      expect (heading.x - fields[i].x).abs() < 1.0 and heading.y < fields[i].y
    }
  })
}
