import calls { Seen }
import test_tabs { BrowserTab, css, open_blank_tab }
import server/scenarios { wait }
import ./account { sign_in_by_form }
import ./decisions { Case }
import ./helpers {
  Colleague, click_all, colleague, game_against, match_against, organizer, ticked, utc, wait_until,
}
import ./main { play }

with scenarios

test "both warnings go by the nearest report, and then the first reported" {
  play(() => {
    (ann, bo, olga) = (colleague("Ann"), colleague("Bo"), organizer("Olga"))
    (noon, gap) = (utc("02-28 12:00"), each(30m, -30m))
    _ = ann.reports_win(bo, noon + 31m)
    nearest = match_against(ann, 3, "L, W, L", noon + gap)
    _ = bo.reports(ticked(nearest))
    _ = ann.reports_win(bo, noon - gap)

    hers = match_against(bo, 5, "W, W, W", noon)
    expect ann.reports(hers) fails e
      and e.message
        == "Bo has already reported a match from about that time: You beat Bo 2–1 in a best of 3, played {noon + gap}."

    id = ann.reports(ticked(hers))
    expect olga.decides(id, :confirm) fails e and e.code == "duplicate"
    others = olga.client.send(Server.warnings.for_organizer(id)).others
    expect others.map(other => (other.reporter, other.result, other.played_at)) == [
      ("Bo", "Ann beat Bo 2–1 in a best of 3", noon + gap),
      ("Ann", "Ann beat Bo", noon - gap),
      ("Ann", "Ann beat Bo", noon + 31m),
    ]
  })
}

test "a nearer report that doesn't call for a warning is passed over" {
  play(() => {
    (ann, bo) = (colleague("Ann"), colleague("Bo"))
    _ = ann.reports(game_against(bo, "W 11-9", utc("02-28 12:01")))
    _ = ann.reports(game_against(bo, "W 11-7", utc("02-28 10:00")))
    expect ann.reports(game_against(bo, "W 11-7", utc("02-28 12:00"))) fails e
      and e.message.ends_with("You beat Bo 11–7, played {utc("02-28 10:00")}.")
  })
}

test "a warning of an overturned match says so, and gives no tally" {
  play(() => {
    (ann, bo, olga) = (colleague("Ann"), colleague("Bo"), organizer("Olga"))
    id = ann.reports(match_against(bo, 3, "W, W"))
    bo.decides(id, :reject)
    olga.decides(id, :overturn)
    expect bo.reports(match_against(ann, 3, "W, W")) fails e
      and e.message.contains(": You beat Ann in a best of 3 (as overturned), played")

    beside = olga.client.send(Server.warnings.for_organizer(bo.reports_win(ann))).others
    expect beside.map(other => other.result) == ["Bo beat Ann in a best of 3 (as overturned)"]
  })
}

test "the form gives the time by the reader's clock, and asks again if a game changes"
    with test_tabs {
  play(() => {
    (ann, bo, tab) = (colleague("Ann"), colleague("Bo"), open_blank_tab())
    _ = ann.reports_win(bo, utc("03-01 08:00"))
    tab.set_time_zone("Asia/Tokyo")
    tab.visit("/report?against={ann.id}")
    sign_in_by_form(tab, "Bo", "a-password")
    click_all(tab, ["Best of 3", "I won game 1", "I won game 2", "Send report"])
    expect tab.texts(css(".alert.warning")) == [
      "Ann has already reported a game from about that time: Ann beat you, played Mar 1, 2027, 5:00 PM.",
    ]

    click_all(tab, ["This is a different match", "I lost game 2", "I won game 3", "Send report"])

    expect not tab.is_checked("This is a different match")
    tab.click("This is a different match")
    tab.click("Send report")
    expect tab.texts(css("#pending a")) == ["You beat Ann 2–1 in a best of 3"]
  })
}

// ## An organizer's tick

// Returns the id of a report that its opponent has confirmed, such as "W 11-7" at "08:00".
fn confirmed(reporter: Colleague, opponent: Colleague, result: Str, at: Str) -> Text {
  new_game = game_against(opponent, result, utc("03-01 {at}"))
  id = reporter.reports(ticked(new_game))
  opponent.decides(id, :confirm)
  id
}

fn listed(desk: BrowserTab) -> List<Text> { desk.texts(css("dialog .alert li")) }

test "a tick doesn't cover a report that arrives after it, whether or not that's the nearest"
    with test_tabs {
  play(() => {
    (ann, bo, olga) = (colleague("Ann"), colleague("Bo"), organizer("Olga"))
    wait_until(utc("03-01 12:00"))
    _ = confirmed(ann, bo, "W", "06:00")
    id = ann.reports_win(bo, utc("03-01 08:00"))
    bo.decides(id, :reject)
    desk = olga.client.open_tab("/desk")
    desk.click("Overturn: Ann beat Bo")
    desk.type("Reason", "I was watching")
    click_all(desk, ["Overturn", "This is a different game"])

    is_nearest = each(true, false)
    _ = confirmed(bo, ann, "W", if is_nearest { "08:01" } else { "10:30" })
    wait(5s)
    desk.click("Overturn")
    expect olga.sees(id).status is :rejected
    hers = "Reported by Ann: Ann beat Bo, played Mar 1, 2027, 6:00 AM."
    expect listed(desk)
      == if is_nearest {
        ["Reported by Bo: Bo beat Ann, played Mar 1, 2027, 8:01 AM.", hers]
      } else {
        [hers, "Reported by Bo: Bo beat Ann, played Mar 1, 2027, 10:30 AM."]
      }

    expect not desk.is_checked("This is a different game")
    expect desk.value("Reason") == "I was watching"

    click_all(desk, ["Cancel", "Throw out: Ann beat Bo"])
    desk.type("Reason", "Bo has reported it")
    desk.click("Throw out")
    expect (ann.rating(), bo.rating(), bo.career().standing.wins) == (1008, 992, 1)
  })
}

test "a tick doesn't outlast a correction of the report" with test_tabs {
  play(() => {
    (ann, bo, olga) = (colleague("Ann"), colleague("Bo"), organizer("Olga"))
    wait_until(utc("03-01 19:00"))
    _ = (confirmed(ann, bo, "W 11-2", "08:00"), confirmed(ann, bo, "W 11-9", "18:00"))
    id = ann.reports(game_against(bo, "W 11-7", utc("03-01 09:00")))
    desk = olga.client.open_tab("/desk")
    click_all(desk, ["Confirm: Ann beat Bo 11–7", "This is a different game"])

    _ = ann.corrects(id, game_against(bo, "W 11-7", utc("03-01 18:01")))
    wait(each(0s, 3s))
    for _ in 0..3 {
      desk.click("Confirm")
      expect ann.rating() == 1023 and ann.career().standing.wins == 2
      expect not desk.is_checked("This is a different game")
      expect desk.is_visible("Played Mar 1, 2027, 6:01 PM.")
      expect listed(desk) == ["Reported by Ann: Ann beat Bo 11–9, played Mar 1, 2027, 6:00 PM."]
    }

    click_all(desk, ["This is a different game", "Confirm"])
    expect ann.rating() == 1026
  })
}

test "a nearer rematch doesn't hide a twin, and one tick covers both" with test_tabs {
  play(() => {
    (ann, bo, olga) = (colleague("Ann"), colleague("Bo"), organizer("Olga"))
    wait_until(utc("03-01 12:00"))
    _ = confirmed(ann, bo, "W 11-2", "07:50")
    id = ann.reports(game_against(bo, "W 11-7", utc("03-01 08:00")))
    bo.decides(id, :reject)
    _ = (confirmed(bo, ann, "W 11-7", "08:15"), confirmed(ann, bo, "W 11-3", "11:01"))

    desk = olga.client.open_tab(if each(true, false) { "/desk" } else { "/games/{id}" })
    desk.click("Overturn: Ann beat Bo 11–7")
    desk.type("Reason", "I was watching")
    desk.click("Overturn")
    expect listed(desk) == [
      "Reported by Ann: Ann beat Bo 11–2, played Mar 1, 2027, 7:50 AM.",
      "Reported by Bo: Bo beat Ann 11–7, played Mar 1, 2027, 8:15 AM.",
    ]
    expect desk.is_visible("Played Mar 1, 2027, 8:00 AM.")

    click_all(desk, ["This is a different game", "Overturn"])
    expect olga.sees(id).status is :overturned
  })
}

// A time from 08:00 to 16:00, in half hours from noon.
type Slot = Int where -8 <= it <= 8

// What two players may do with their reports. A number picks one of those that stand.
type Move = report(is_bos: Bool, Slot) | correct(which: u8, Slot) | withdraw(which: u8)

data Stands { id: Text, is_bos: Bool, slot: Slot }

// `decided` is the report that's before the organizer, and `others` are in the order reported.
type Pair { ann: Colleague, bo: Colleague, decided: Stands, others: List<Stands> = [] }

fn time_of(slot: Slot) -> Moment { utc("03-01 12:00") + 30m * slot }

fn Pair.reporter_first(self, is_bos: Bool) -> (Colleague, Colleague) {
  if is_bos { (@bo, @ann) } else { (@ann, @bo) }
}

fn Pair.corrected(self, was: Stands, slot: Slot) -> Stands {
  (reporter, opponent) = @reporter_first(was.is_bos)
  new_game = ticked(game_against(opponent, "W", time_of(slot)))
  Stands { ..was, id: reporter.corrects(was.id, new_game), slot }
}

fn Pair.make(edit self, move: Move) {
  match move {
    :report(_, slot) | :correct(_, slot) if (@others + [@decided]).any(it => it.slot == slot) => {}
    :report(is_bos, slot) => {
      (reporter, opponent) = @reporter_first(is_bos)
      @others.push(Stands { id: reporter.reports_win(opponent, time_of(slot)), is_bos, slot })
    }
    :correct(which, slot) if which % 2 == 0 or @others.is_empty() => {
      @decided = @corrected(@decided, slot)
    }
    :correct(which, slot) => {
      was = @others.remove(Int(which / 2) % @others.size)
      @others.push(@corrected(was, slot))
    }
    :withdraw(_) if @others.is_empty() => {}
    :withdraw(which) => {
      was = @others.remove(Int(which) % @others.size)
      @reporter_first(was.is_bos).0.decides(was.id, :withdraw)
    }
  }
}

fn Pair.gap_to(self, other: Stands) -> Int { (other.slot - @decided.slot).abs() }

fn Pair.near(self) -> List<Stands> {
  @others.filter(other => @gap_to(other) <= 6).sorted_by(other => @gap_to(other))
}

fn clock_time(slot: Slot) -> Text {
  (hour, minute) = ((24 + slot) / 2, (24 + slot) % 2 * 30)
  "Mar 1, 2027, {(hour - 1) % 12 + 1}:{minute.zero_pad(2)} {if hour < 12 { "AM" } else { "PM" }}"
}

fn expect_warning_of(desk: BrowserTab, pair: Pair) {
  expect not desk.is_checked("This is a different game")
  expect desk.is_visible("Played {clock_time(pair.decided.slot)}.")
  expect listed(desk) == pair.near().map(other => {
    (winner, loser) = if other.is_bos { ("Bo", "Ann") } else { ("Ann", "Bo") }
    "Reported by {winner}: {winner} beat {loser}, played {clock_time(other.slot)}."
  })
}

test "whatever the players do, a report only counts beside those that its organizer was shown" (
  before_tick: [Move; 3],
  after_tick: [Move; 2],
  has_page_heard: Bool,
) with test_tabs {
  set_time_limit(2m)
  play(() => {
    (ann, bo, olga) = (colleague("Ann"), colleague("Bo"), organizer("Olga"))
    wait_until(utc("03-01 17:00"))
    id = ann.reports_win(bo, time_of(0))
    var pair = Pair { ann, bo, decided: Stands { id, is_bos: false, slot: 0 } }
    for move in before_tick { pair.make(move) }
    if pair.near().is_empty() {
      pair.make(
        :report(
          true,
          if pair.decided.slot > 0 { pair.decided.slot - 1 } else { pair.decided.slot + 1 },
        )
      )
    }

    desk = olga.client.open_tab("/desk")
    desk.click(css("li:has(a[href='/games/{pair.decided.id}']) button", text: "Confirm"))
    expect_warning_of(desk, pair)
    desk.click("This is a different game")
    (ticked_id, shown) = (copy pair.decided.id, pair.near())

    for move in after_tick {
      pair.make(move)
      if has_page_heard { wait(3s) }
    }

    desk.click("Confirm")
    is_covered = pair.decided.id == ticked_id and pair.near().all(other => shown.has(other))
    expect (ann.career().standing.wins == 1) == is_covered
    if is_covered or pair.near().is_empty() { return }

    for _ in 0..3 {
      expect_warning_of(desk, pair)
      desk.click("Confirm")
    }

    expect ann.career().standing.wins == 0
    click_all(desk, ["This is a different game", "Confirm"])
    expect olga.sees(pair.decided.id).status is :confirmed
  })
}

test "on a report's own screen, a correction takes the tick away and leaves the reason"
    with test_tabs {
  play(() => {
    (ann, bo, olga) = (colleague("Ann"), colleague("Bo"), organizer("Olga"))
    _ = confirmed(ann, bo, "W", "06:00")
    id = ann.reports_win(bo, utc("03-01 08:00"))
    bo.decides(id, :reject)
    tab = olga.client.open_tab("/games/{id}")
    tab.click("Overturn: Ann beat Bo")
    tab.type("Reason", "I was watching")
    click_all(tab, ["Overturn", "This is a different game"])

    corrected = ann.corrects(id, ticked(game_against(bo, "W 11-7")))
    for _ in 0..3 { tab.click("Overturn") }
    expect tab.is_visible("This report has been replaced by a correction.")
    expect not tab.is_visible("This is a different game")
      and tab.value("Reason") == "I was watching"
    expect olga.sees(corrected).status is :waiting
  })
}

test "the server takes a tick only for its own report, and only an organizer gets the list" {
  play(() => {
    (ann, bo, olga) = (colleague("Ann"), colleague("Bo"), organizer("Olga"))
    listed_ids: List<Text> = [confirmed(ann, bo, "W", "06:00"), confirmed(bo, ann, "W", "07:00")]
    first = ann.reports_win(bo, utc("03-01 08:00"))
    id = ann.corrects(first, ticked(game_against(bo, "W 11-7")))
    expect bo.client.send(Server.warnings.for_organizer(id)) fails e and e.kind is :forbidden

    seen = Seen.of(Case { id, status: :waiting })
    for tick in [
      Tick { report_id: first, listed_ids },
      Tick { report_id: id, listed_ids: listed_ids[1..] },
    ] {
      expect olga.client.send(Server.decisions.decide(seen, :confirm, "", tick)) fails e
        and e.code == "duplicate"
    }

    olga.client.send(Server.decisions.decide(seen, :confirm, "", Tick {
      report_id: id,
      listed_ids,
    }))

    expect olga.sees(id).status is :confirmed
  })
}

test "a dialog keeps its reason when a correction takes its report off the list to settle"
    with test_tabs {
  play(() => {
    (ann, bo, olga) = (colleague("Ann"), colleague("Bo"), organizer("Olga"))
    _ = (confirmed(ann, bo, "W 11-2", "01:00"), confirmed(ann, bo, "W 11-9", "08:00"))
    id = ann.reports(game_against(bo, "W 11-7", utc("03-01 02:00")))
    bo.decides(id, :reject)
    desk = olga.client.open_tab("/desk")
    desk.click("Overturn: Ann beat Bo 11–7")
    desk.type("Reason", "I was watching")
    click_all(desk, ["Overturn", "This is a different game"])

    corrected = ann.corrects(id, game_against(bo, "W 11-7", utc("03-01 08:01")))
    wait(3s)
    for _ in 0..2 {
      desk.click("Overturn")
      expect desk.value("Reason") == "I was watching"
        and not desk.is_checked("This is a different game")
      expect listed(desk) == ["Reported by Ann: Ann beat Bo 11–9, played Mar 1, 2027, 8:00 AM."]
    }

    expect desk.is_visible("This report hasn't been rejected.")
    bo.decides(corrected, :reject)
    wait(3s)
    click_all(desk, ["This is a different game", "Overturn"])
    expect olga.sees(corrected).status is :overturned
  })
}
