import calls { Seen }
import tasks
import test_tabs { BrowserTab, css, open_blank_tab }
import server/scenarios { wait }
import ../share/actions { Action }
import ./account { sign_in_by_form }
import ./decisions { Case }
import ./game { Status }
import ./games
import ./helpers {
  Colleague, adding, answer, click_all, colleague, deciding, game_against, match_against, organizer,
  ticked, utc, wait_until,
}
import ./main { play }

with scenarios

// ## A reporter's warning

test "a second report of what looks like the same game has to say that it's another" {
  play(() => {
    (ann, bo) = (colleague("Ann"), colleague("Bo"))
    (win, loss) = (game_against(bo, "W 11-7"), game_against(ann, "L"))
    expect answer(ann, adding(game_against(bo, "W 11-7", utc("03-01 08:00")))) == "saved"
    expect answer(ann, adding(win))
      == "You have already reported a game from about that time: You beat Bo 11–7, played {utc("03-01 08:00")}."
    expect answer(bo, adding(loss))
      == "Ann has already reported a game from about that time: Ann beat you 11–7, played {utc("03-01 08:00")}."
    expect answer(bo, adding(game_against(ann, "L", utc("03-01 05:00")))).starts_with("Ann has")

    expect answer(bo, adding(game_against(ann, "L", utc("03-01 04:59")))) == "saved"
    expect answer(bo, adding(game_against(ann, "W", utc("03-01 08:10")))).starts_with("Ann has")
    expect answer(ann, adding(game_against(bo, "L", utc("03-01 08:10")))) == "saved"

    expect answer(ann, adding(game_against(bo, "W 11-9", utc("03-01 08:20")))) == "saved"
    expect answer(bo, adding(ticked(loss))) == "saved"
  })
}

test "a duplicate may be up to three hours either side of a report that has no score" {
  play(() => {
    (ann, bo) = (colleague("Ann"), colleague("Bo"))
    first = utc("03-01 05:00")
    _ = ann.reports_win(bo, first)
    for gap in [3h, -3h] {
      expect answer(bo, adding(game_against(ann, "L 7-11", first + gap)))
        .starts_with("Ann has already")
    }

    for gap in [3h + 1ms, -3h - 1ms] {
      expect answer(bo, adding(game_against(ann, "L 7-11", first + gap))) == "saved"
    }
  })
}

test "a match, or the other player's report, is warned of whatever its result" {
  play(() => {
    (ann, bo) = (colleague("Ann"), colleague("Bo"))
    wait_until(utc("03-01 16:00"))
    _ = ann.reports(game_against(bo, "W 11-7", utc("03-01 12:00")))
    (reporter, report) = [
      (ann, match_against(bo, 3, "W, W", utc("03-01 12:20"))),
      (bo, game_against(ann, "L 8-11", utc("03-01 12:02"))),
      (bo, match_against(ann, 5, "W, W, W", utc("03-01 15:00"))),
    ][each(0..3)]

    (who, result) = if reporter.id == ann.id {
      ("You have", "You beat Bo")
    } else {
      ("Ann has", "Ann beat you")
    }

    expect answer(reporter, adding(report))
      == "{who} already reported a game from about that time: {result} 11–7, played {utc("03-01 12:00")}."
    expect answer(reporter, adding(ticked(report))) == "saved"
  })
}

test "there's no warning after three hours, of a withdrawn report, or of one's own other score" {
  play(() => {
    (ann, bo) = (colleague("Ann"), colleague("Bo"))
    wait_until(utc("03-01 16:00"))
    hers = ann.reports(game_against(bo, "W 11-7", utc("03-01 12:00")))
    told = match each("later", "withdrawn", "other score") {
      "later" => answer(bo, adding(match_against(ann, 5, "W, W, W", utc("03-01 15:01"))))
      "withdrawn" => {
        ann.decides(hers, :withdraw)
        answer(bo, adding(match_against(ann, 5, "W, W, W", utc("03-01 15:00"))))
      }
      else => answer(ann, adding(game_against(bo, "W 11-9", utc("03-01 12:10"))))
    }

    expect told == "saved"
  })
}

test "a single game is warned of beside the same reporter's match" {
  play(() => {
    (ann, bo) = (colleague("Ann"), colleague("Bo"))
    wait_until(utc("03-01 16:00"))
    _ = ann.reports(match_against(bo, 3, each("W 11-7, W", "L, L"), utc("03-01 12:00")))
    single = game_against(bo, "W 11-9", utc("03-01 12:10"))
    expect ann.reports(single) fails e and e.code == "duplicate"
  })
}

test "if one player reports a match as the other reports a game from it, one is warned" {
  play(() => {
    (ann, bo) = (colleague("Ann"), colleague("Bo"))
    sent = [
      (ann, match_against(bo, 3, "L, W, W", utc("02-28 12:20"))),
      (bo, game_against(ann, "W", utc("02-28 12:00"))),
    ]
    simulate(only: [], () => {
      answers = tasks.map_index(2, i => answer(sent[i].0, adding(sent[i].1)))
      expect answers.has("saved") and answers.any(text => text.contains("has already reported"))
    })
  })
}

test "a nearer report that doesn't call for a warning is passed over" {
  play(() => {
    (ann, bo) = (colleague("Ann"), colleague("Bo"))
    _ = ann.reports(game_against(bo, "W 11-9", utc("02-28 12:01")))
    _ = ann.reports(game_against(bo, "W 11-7", utc("02-28 10:00")))
    expect ann.reports(game_against(bo, "W 11-7", utc("02-28 12:00"))) fails e
      and e.message.ends_with("You beat Bo 11–7, played {utc("02-28 10:00")}.")
  })
}

// ## In the report form

test "the form asks before it saves what looks like a duplicate" with test_tabs {
  play(() => {
    (ann, bo) = (colleague("Ann"), colleague("Bo"))
    _ = ann.reports_win(bo)
    tab = bo.client.open_tab("/report")
    tab.type("Opponent", "Ann")
    tab.click("I lost")
    tab.click("Send report")
    expect tab.is_visible(
      "Ann has already reported a game from about that time: Ann beat you, played Mar 1, 2027, 9:00 AM."
    )
    tab.click("This is a different game")
    tab.click("Send report")
    expect tab.is_visible("2 unconfirmed")
  })
}

test "saying that one game is different doesn't let a duplicate of another through" with test_tabs {
  play(() => {
    (ann, bo, cy) = (colleague("Ann"), colleague("Bo"), colleague("Cy"))
    _ = (bo.reports_win(ann), cy.reports_win(ann))
    tab = ann.client.open_tab("/report?against={bo.id}")
    tab.click("I lost")
    tab.click("Send report")
    tab.click("This is a different game")
    tab.type("Opponent", "Cy")
    tab.click("Send report")
    expect tab.is_visible(
      "Cy has already reported a game from about that time: Cy beat you, played Mar 1, 2027, 9:00 AM."
    )
  })
}

test "a report that's changed in any way after a warning is asked about afresh" with test_tabs {
  play(() => {
    (ann, bo, cy) = (colleague("Ann"), colleague("Bo"), colleague("Cy"))
    _ = (bo.reports_win(ann), ann.reports_win(bo), cy.reports_win(ann))
    tab = ann.client.open_tab("/report?against={bo.id}")
    tab.click("I lost")
    tab.click("Send report")
    tab.click("This is a different game")
    match each("opponent", "result", "score", "time") {
      "opponent" => tab.type("Opponent", "Cy")
      "result" => tab.click("I won")
      "score" => {
        tab.type("Your score", "7")
        tab.type("Their score", "11")
      }
      else => tab.click("We played just now")
    }

    tab.click("Send report")
    expect ann.client.send(Server.games.my_open()).size == 3
    expect not tab.is_checked("This is a different game")

    tab.click("This is a different game")
    tab.click("Send report")
    expect ann.client.send(Server.games.my_open()).size == 4
  })
}

test "the form gives the time by the reader's clock, and asks again if a game changes"
    with test_tabs {
  play(() => {
    (ann, bo, tab) = (colleague("Ann"), colleague("Bo"), open_blank_tab())
    _ = ann.reports_win(bo, utc("03-01 08:00"))
    tab.set_time_zone("Asia/Tokyo")
    tab.visit("/report?against={ann.id}")
    sign_in_by_form(tab, "Bo", "a-password")
    click_all(tab, ["Best of 3", "I won game 1", "I won game 2", "Send report"])
    expect tab.texts(css(".alert.warning")) == [
      "Ann has already reported a game from about that time: Ann beat you, played Mar 1, 2027, 5:00 PM.",
    ]

    click_all(tab, ["This is a different match", "I lost game 2", "I won game 3", "Send report"])

    expect not tab.is_checked("This is a different match")
    tab.click("This is a different match")
    tab.click("Send report")
    expect tab.texts(css("#pending a")) == ["You beat Ann 2–1 in a best of 3"]
  })
}

test "a reload keeps the form, but not its tick" with test_tabs {
  play(() => {
    (ann, bo) = (colleague("Ann"), colleague("Bo"))
    his = bo.reports_win(ann, utc("03-01 08:00"))
    tab = ann.client.open_tab("/")
    click_all(tab, ["Report a game against Bo", "I lost", "Send report"])
    tab.click("This is a different game")
    tab.reload()
    expect tab.is_checked("I lost")

    tab.click("Send report")
    expect tab.texts(css(".alert.warning")) == [
      "Bo has already reported a game from about that time: Bo beat you, played Mar 1, 2027, 8:00 AM.",
    ]
    expect not tab.is_checked("This is a different game") and ann.open_ids() == [his]
  })
}

test "the form asks before it moves a report beside another" with test_tabs {
  play(() => {
    (ann, bo) = (colleague("Ann"), colleague("Bo"))
    wait_until(utc("03-01 17:00"))
    id = ann.reports_win(bo, utc("03-01 12:00"))
    _ = bo.reports_win(ann, utc("03-01 16:00"))
    tab = ann.client.open_tab("/games/{id}/correct")
    tab.type("Played at", "2027-03-01T16:00")
    tab.click("Send correction")
    expect tab.texts(css(".field-error, .form-error"))
      == ["You two already have a game at that time. If this is another, give it its own time."]

    tab.type("Played at", "2027-03-01T14:00")
    tab.click("Send correction")
    expect tab.is_visible(
      "Bo has already reported a game from about that time: Bo beat you, played Mar 1, 2027, 4:00 PM."
    )
    tab.click("This is a different game")
    tab.click("Send correction")
    expect tab.has_text(css("#pending small"), "Mar 1, 2027, 2:00 PM")
  })
}

// ## An organizer's warning

// Returns the id of a report that its opponent has confirmed, such as "W 11-7" at "08:00".
fn confirmed(reporter: Colleague, opponent: Colleague, result: Str, at: Str) -> Text {
  new_game = game_against(opponent, result, utc("03-01 {at}"))
  id = reporter.reports(ticked(new_game))
  opponent.decides(id, :confirm)
  id
}

test "a game that its opponent rejected and then reported properly doesn't count twice" {
  play(() => {
    (ann, bo, olga) = (colleague("Ann"), colleague("Bo"), organizer("Olga"))
    mistaken = ann.reports_win(bo)
    bo.decides(mistaken, :reject, "I won that one")
    proper = bo.reports_win(ann)
    ann.decides(proper, :confirm)

    expect olga.decides(mistaken, :overturn) fails e and e.code == "duplicate"
    expect olga.sees(mistaken).status is :rejected
  })
}

// Both report that Ann beat Bo, and she confirms his report. Returns hers, which is unanswered.
fn report_twice(ann: Colleague, bo: Colleague) -> Text {
  wait_until(utc("03-01 13:00"))
  hers = ann.reports(game_against(bo, "W 11-7", utc("03-01 12:00")))
  his = bo.reports(ticked(game_against(ann, "L 8-11", utc("03-01 12:02"))))
  ann.decides(his, :confirm)
  hers
}

test "an organizer is warned before an unanswered report makes a game count twice" {
  play(() => {
    (ann, bo, olga) = (colleague("Ann"), colleague("Bo"), organizer("Olga"))
    id = report_twice(ann, bo)
    expect olga.decides(id, :confirm) fails e and e.code == "duplicate"
    expect ann.rating() == 1016

    olga.decides(id, :throw_out)
    expect ann.rating() == 1016
  })
}

test "an organizer is only asked about the same pair's standing reports within three hours" {
  play(() => {
    (ann, bo, olga) = (colleague("Ann"), colleague("Bo"), organizer("Olga"))
    played_at = utc("03-01 05:00")
    id = ann.reports_win(bo, played_at)
    (status, action) = each(
      (Status.waiting, Action.confirm),
      (Status.rejected, Action.confirm),
      (Status.rejected, Action.overturn),
    )
    if status is :rejected { bo.decides(id, :reject) }
    _ = ann.beats(olga, played_at)
    bo.decides(bo.reports_win(ann, played_at + 1m), :withdraw)

    (gap, is_asked) = each((3h, true), (-3h, true), (3h + 1ms, false), (-3h - 1ms, false))
    _ = bo.reports_win(ann, played_at + gap)
    told = answer(olga, deciding(id, status, action))
    expect told.starts_with(if is_asked { "These two have another report" } else { "saved" })
  })
}

test "an organizer is warned of each of two unanswered reports, until one is withdrawn" {
  play(() => {
    (ann, bo, olga) = (colleague("Ann"), colleague("Bo"), organizer("Olga"))
    hers = ann.reports_win(bo, utc("02-28 12:00"))
    his = bo.reports_win(ann, utc("02-28 15:00"))
    for id in [hers, his] {
      expect olga.decides(id, :confirm) fails e and e.code == "duplicate"
    }

    bo.decides(his, :withdraw)
    _ = bo.reports_win(ann, utc("02-28 15:01"))
    expect answer(olga, deciding(hers, :waiting, :confirm)) == "saved"
  })
}

test "an opponent who confirms isn't warned, even if they're an organizer" {
  play(() => {
    (ann, olga) = (colleague("Ann"), organizer("Olga"))
    first = ann.reports(game_against(olga, "W 11-7", utc("02-28 12:00")))
    second = ann.reports(game_against(olga, "W 11-9", utc("02-28 12:10")))
    for id in [first, second] { olga.decides(id, :confirm) }
    expect (ann.rating(), olga.rating()) == (1023, 977)
  })
}

test "a report that has been sent again can be dropped, or confirmed by its opponent, unasked" {
  play(() => {
    (ann, bo, olga) = (colleague("Ann"), colleague("Bo"), organizer("Olga"))
    (id, _) = (ann.reports_win(bo), bo.beats(ann))
    bo.decides(id, :reject)
    (decider, action) = each((0, Action.withdraw), (1, Action.confirm), (2, Action.throw_out))
    expect answer([ann, bo, olga][decider], deciding(id, :rejected, action)) == "saved"
  })
}

test "the server takes a tick only for its own report, and only an organizer gets the list" {
  play(() => {
    (ann, bo, olga) = (colleague("Ann"), colleague("Bo"), organizer("Olga"))
    listed_ids: List<Text> = [confirmed(ann, bo, "W", "06:00"), confirmed(bo, ann, "W", "07:00")]
    first = ann.reports_win(bo, utc("03-01 08:00"))
    id = ann.corrects(first, ticked(game_against(bo, "W 11-7")))
    expect bo.client.send(Server.warnings.for_organizer(id)) fails e and e.kind is :forbidden

    seen = Seen.of(Case { id, status: :waiting })
    for tick in [
      Tick { report_id: first, listed_ids },
      Tick { report_id: id, listed_ids: listed_ids[1..] },
    ] {
      expect olga.client.send(Server.decisions.decide(seen, :confirm, "", tick)) fails e
        and e.code == "duplicate"
    }

    olga.client.send(Server.decisions.decide(seen, :confirm, "", Tick {
      report_id: id,
      listed_ids,
    }))

    expect olga.sees(id).status is :confirmed
  })
}

// ## What both say

test "both warnings go by the nearest report, and then the first reported" {
  play(() => {
    (ann, bo, olga) = (colleague("Ann"), colleague("Bo"), organizer("Olga"))
    (noon, gap) = (utc("02-28 12:00"), each(30m, -30m))
    _ = ann.reports_win(bo, noon + 31m)
    nearest = match_against(ann, 3, "L, W, L", noon + gap)
    _ = bo.reports(ticked(nearest))
    _ = ann.reports_win(bo, noon - gap)

    hers = match_against(bo, 5, "W, W, W", noon)
    expect ann.reports(hers) fails e
      and e.message
        == "Bo has already reported a match from about that time: You beat Bo 2–1 in a best of 3, played {noon + gap}."

    id = ann.reports(ticked(hers))
    expect olga.decides(id, :confirm) fails e and e.code == "duplicate"
    others = olga.client.send(Server.warnings.for_organizer(id)).others
    expect others.map(other => (other.reporter, other.result, other.played_at)) == [
      ("Bo", "Ann beat Bo 2–1 in a best of 3", noon + gap),
      ("Ann", "Ann beat Bo", noon - gap),
      ("Ann", "Ann beat Bo", noon + 31m),
    ]
  })
}

test "a warning of an overturned match says so, and gives no tally" {
  play(() => {
    (ann, bo, olga) = (colleague("Ann"), colleague("Bo"), organizer("Olga"))
    id = ann.reports(match_against(bo, 3, "W, W"))
    bo.decides(id, :reject)
    olga.decides(id, :overturn)
    expect bo.reports(match_against(ann, 3, "W, W")) fails e
      and e.message.contains(": You beat Ann in a best of 3 (as overturned), played")

    beside = olga.client.send(Server.warnings.for_organizer(bo.reports_win(ann))).others
    expect beside.map(other => other.result) == ["Bo beat Ann in a best of 3 (as overturned)"]
  })
}

// ## In an organizer's dialog

test "the desk asks before it lets a game that may have been reported again count" with test_tabs {
  play(() => {
    (ann, bo, olga) = (colleague("Ann"), colleague("Bo"), organizer("Olga"))
    _ = ann.beats(bo, utc("03-01 07:00"))
    (id, _) = (ann.reports_win(bo), bo.beats(ann))
    bo.decides(id, :reject)

    (label, status) = each(("Confirm", Status.confirmed), ("Overturn", Status.overturned))
    desk = olga.client.open_tab("/desk")
    desk.click("{label}: Ann beat Bo")
    if status is :overturned { desk.type("Reason", "I was watching") }
    desk.click(label)
    expect desk.has_text(css("dialog .alert"), "by Bo: Bo beat Ann, played Mar 1, 2027, 9:00 AM.")
    expect olga.sees(id).status is :rejected

    desk.click("This is a different game")
    desk.click(label)
    expect olga.sees(id).status == status and desk.count(css("dialog")) == 0
  })
}

test "the desk confirms an unanswered twin once it's said to be a different game" with test_tabs {
  play(() => {
    (ann, bo, olga) = (colleague("Ann"), colleague("Bo"), organizer("Olga"))
    _ = report_twice(ann, bo)
    desk = olga.client.open_tab("/desk")
    desk.click("Confirm: Ann beat Bo 11–7")
    desk.click("Confirm")
    expect desk.has_text(
      css("dialog .alert"),
      "by Bo: Ann beat Bo 11–8, played Mar 1, 2027, 12:02 PM.",
    )
    expect ann.rating() == 1016

    desk.click("This is a different game")
    desk.click("Confirm")
    expect (ann.rating(), bo.rating()) == (1023, 977)
  })
}

fn listed(desk: BrowserTab) -> List<Text> { desk.texts(css("dialog .alert li")) }

test "a tick doesn't cover a report that arrives after it, whether or not that's the nearest"
    with test_tabs {
  play(() => {
    (ann, bo, olga) = (colleague("Ann"), colleague("Bo"), organizer("Olga"))
    wait_until(utc("03-01 12:00"))
    _ = confirmed(ann, bo, "W", "06:00")
    id = ann.reports_win(bo, utc("03-01 08:00"))
    bo.decides(id, :reject)
    desk = olga.client.open_tab("/desk")
    desk.click("Overturn: Ann beat Bo")
    desk.type("Reason", "I was watching")
    click_all(desk, ["Overturn", "This is a different game"])

    is_nearest = each(true, false)
    _ = confirmed(bo, ann, "W", if is_nearest { "08:01" } else { "10:30" })
    wait(5s)
    desk.click("Overturn")
    expect olga.sees(id).status is :rejected
    hers = "Reported by Ann: Ann beat Bo, played Mar 1, 2027, 6:00 AM."
    expect listed(desk)
      == if is_nearest {
        ["Reported by Bo: Bo beat Ann, played Mar 1, 2027, 8:01 AM.", hers]
      } else {
        [hers, "Reported by Bo: Bo beat Ann, played Mar 1, 2027, 10:30 AM."]
      }

    expect not desk.is_checked("This is a different game")
    expect desk.value("Reason") == "I was watching"

    click_all(desk, ["Cancel", "Throw out: Ann beat Bo"])
    desk.type("Reason", "Bo has reported it")
    desk.click("Throw out")
    expect (ann.rating(), bo.rating(), bo.career().standing.wins) == (1008, 992, 1)
  })
}

test "neither a tick nor a warning outlasts its dialog" with test_tabs {
  play(() => {
    (ann, bo, olga) = (colleague("Ann"), colleague("Bo"), organizer("Olga"))
    _ = (confirmed(ann, bo, "W", "06:00"), ann.reports_win(bo, utc("03-01 08:00")))
    desk = olga.client.open_tab("/desk")
    click_all(desk, ["Confirm: Ann beat Bo", "This is a different game", "Cancel"])

    desk.click("Confirm: Ann beat Bo")
    expect listed(desk) == ["Reported by Ann: Ann beat Bo, played Mar 1, 2027, 6:00 AM."]
    expect not desk.is_checked("This is a different game")
    desk.click("Confirm")
    expect ann.rating() == 1016

    click_all(desk, ["Cancel", "Throw out: Ann beat Bo"])
    expect desk.texts(css("dialog h2")) == ["Throw out “Ann beat Bo”?"]
    expect desk.count(css("dialog .alert, dialog [type=checkbox]")) == 0
  })
}

test "a tick doesn't outlast a correction of the report" with test_tabs {
  play(() => {
    (ann, bo, olga) = (colleague("Ann"), colleague("Bo"), organizer("Olga"))
    wait_until(utc("03-01 19:00"))
    _ = (confirmed(ann, bo, "W 11-2", "08:00"), confirmed(ann, bo, "W 11-9", "18:00"))
    id = ann.reports(game_against(bo, "W 11-7", utc("03-01 09:00")))
    desk = olga.client.open_tab("/desk")
    click_all(desk, ["Confirm: Ann beat Bo 11–7", "This is a different game"])

    _ = ann.corrects(id, game_against(bo, "W 11-7", utc("03-01 18:01")))
    wait(each(0s, 3s))
    for _ in 0..3 {
      desk.click("Confirm")
      expect ann.rating() == 1023 and ann.career().standing.wins == 2
      expect not desk.is_checked("This is a different game")
      expect desk.is_visible("Played Mar 1, 2027, 6:01 PM.")
      expect listed(desk) == ["Reported by Ann: Ann beat Bo 11–9, played Mar 1, 2027, 6:00 PM."]
    }

    click_all(desk, ["This is a different game", "Confirm"])
    expect ann.rating() == 1026
  })
}

test "a nearer rematch doesn't hide a twin, and one tick covers both" with test_tabs {
  play(() => {
    (ann, bo, olga) = (colleague("Ann"), colleague("Bo"), organizer("Olga"))
    wait_until(utc("03-01 12:00"))
    _ = confirmed(ann, bo, "W 11-2", "07:50")
    id = ann.reports(game_against(bo, "W 11-7", utc("03-01 08:00")))
    bo.decides(id, :reject)
    _ = (confirmed(bo, ann, "W 11-7", "08:15"), confirmed(ann, bo, "W 11-3", "11:01"))

    desk = olga.client.open_tab(if each(true, false) { "/desk" } else { "/games/{id}" })
    desk.click("Overturn: Ann beat Bo 11–7")
    desk.type("Reason", "I was watching")
    desk.click("Overturn")
    expect listed(desk) == [
      "Reported by Ann: Ann beat Bo 11–2, played Mar 1, 2027, 7:50 AM.",
      "Reported by Bo: Bo beat Ann 11–7, played Mar 1, 2027, 8:15 AM.",
    ]
    expect desk.is_visible("Played Mar 1, 2027, 8:00 AM.")

    click_all(desk, ["This is a different game", "Overturn"])
    expect olga.sees(id).status is :overturned
  })
}

test "on a report's own screen, a correction takes the tick away and leaves the reason"
    with test_tabs {
  play(() => {
    (ann, bo, olga) = (colleague("Ann"), colleague("Bo"), organizer("Olga"))
    _ = confirmed(ann, bo, "W", "06:00")
    id = ann.reports_win(bo, utc("03-01 08:00"))
    bo.decides(id, :reject)
    tab = olga.client.open_tab("/games/{id}")
    tab.click("Overturn: Ann beat Bo")
    tab.type("Reason", "I was watching")
    click_all(tab, ["Overturn", "This is a different game"])

    corrected = ann.corrects(id, ticked(game_against(bo, "W 11-7")))
    for _ in 0..3 { tab.click("Overturn") }
    expect tab.is_visible("This report has been replaced by a correction.")
    expect not tab.is_visible("This is a different game")
      and tab.value("Reason") == "I was watching"
    expect olga.sees(corrected).status is :waiting
  })
}

test "a dialog keeps its reason when a correction takes its report off the list to settle"
    with test_tabs {
  play(() => {
    (ann, bo, olga) = (colleague("Ann"), colleague("Bo"), organizer("Olga"))
    _ = (confirmed(ann, bo, "W 11-2", "01:00"), confirmed(ann, bo, "W 11-9", "08:00"))
    id = ann.reports(game_against(bo, "W 11-7", utc("03-01 02:00")))
    bo.decides(id, :reject)
    desk = olga.client.open_tab("/desk")
    desk.click("Overturn: Ann beat Bo 11–7")
    desk.type("Reason", "I was watching")
    click_all(desk, ["Overturn", "This is a different game"])

    corrected = ann.corrects(id, game_against(bo, "W 11-7", utc("03-01 08:01")))
    wait(3s)
    for _ in 0..2 {
      desk.click("Overturn")
      expect desk.value("Reason") == "I was watching"
        and not desk.is_checked("This is a different game")
      expect listed(desk) == ["Reported by Ann: Ann beat Bo 11–9, played Mar 1, 2027, 8:00 AM."]
    }

    expect desk.is_visible("This report hasn't been rejected.")
    bo.decides(corrected, :reject)
    wait(3s)
    click_all(desk, ["This is a different game", "Overturn"])
    expect olga.sees(corrected).status is :overturned
  })
}

// ## Beside a model of the pair

// A time from 08:00 to 16:00, in half hours from noon.
type Slot = Int where -8 <= it <= 8

// What two players may do with their reports. A number picks one of those that stand.
type Move = report(is_bos: Bool, Slot) | correct(which: u8, Slot) | withdraw(which: u8)

data Stands { id: Text, is_bos: Bool, slot: Slot }

// `decided` is the report that's before the organizer, and `others` are in the order reported.
type Pair { ann: Colleague, bo: Colleague, decided: Stands, others: List<Stands> = [] }

fn time_of(slot: Slot) -> Moment { utc("03-01 12:00") + 30m * slot }

fn Pair.reporter_first(self, is_bos: Bool) -> (Colleague, Colleague) {
  if is_bos { (@bo, @ann) } else { (@ann, @bo) }
}

fn Pair.corrected(self, was: Stands, slot: Slot) -> Stands {
  (reporter, opponent) = @reporter_first(was.is_bos)
  new_game = ticked(game_against(opponent, "W", time_of(slot)))
  Stands { ..was, id: reporter.corrects(was.id, new_game), slot }
}

fn Pair.make(edit self, move: Move) {
  match move {
    :report(_, slot) | :correct(_, slot) if (@others + [@decided]).any(it => it.slot == slot) => {}
    :report(is_bos, slot) => {
      (reporter, opponent) = @reporter_first(is_bos)
      @others.push(Stands { id: reporter.reports_win(opponent, time_of(slot)), is_bos, slot })
    }
    :correct(which, slot) if which % 2 == 0 or @others.is_empty() => {
      @decided = @corrected(@decided, slot)
    }
    :correct(which, slot) => {
      was = @others.remove(Int(which / 2) % @others.size)
      @others.push(@corrected(was, slot))
    }
    :withdraw(_) if @others.is_empty() => {}
    :withdraw(which) => {
      was = @others.remove(Int(which) % @others.size)
      @reporter_first(was.is_bos).0.decides(was.id, :withdraw)
    }
  }
}

fn Pair.gap_to(self, other: Stands) -> Int { (other.slot - @decided.slot).abs() }

fn Pair.near(self) -> List<Stands> {
  @others.filter(other => @gap_to(other) <= 6).sorted_by(other => @gap_to(other))
}

fn clock_time(slot: Slot) -> Text {
  (hour, minute) = ((24 + slot) / 2, (24 + slot) % 2 * 30)
  "Mar 1, 2027, {(hour - 1) % 12 + 1}:{minute.zero_pad(2)} {if hour < 12 { "AM" } else { "PM" }}"
}

fn expect_warning_of(desk: BrowserTab, pair: Pair) {
  expect not desk.is_checked("This is a different game")
  expect desk.is_visible("Played {clock_time(pair.decided.slot)}.")
  expect listed(desk) == pair.near().map(other => {
    (winner, loser) = if other.is_bos { ("Bo", "Ann") } else { ("Ann", "Bo") }
    "Reported by {winner}: {winner} beat {loser}, played {clock_time(other.slot)}."
  })
}

test "whatever the players do, a report only counts beside those that its organizer was shown" (
  before_tick: [Move; 3],
  after_tick: [Move; 2],
  has_page_heard: Bool,
) with test_tabs {
  set_time_limit(2m)
  play(() => {
    (ann, bo, olga) = (colleague("Ann"), colleague("Bo"), organizer("Olga"))
    wait_until(utc("03-01 17:00"))
    id = ann.reports_win(bo, time_of(0))
    var pair = Pair { ann, bo, decided: Stands { id, is_bos: false, slot: 0 } }
    for move in before_tick { pair.make(move) }
    if pair.near().is_empty() {
      pair.make(
        :report(
          true,
          if pair.decided.slot > 0 { pair.decided.slot - 1 } else { pair.decided.slot + 1 },
        )
      )
    }

    desk = olga.client.open_tab("/desk")
    desk.click(css("li:has(a[href='/games/{pair.decided.id}']) button", text: "Confirm"))
    expect_warning_of(desk, pair)
    desk.click("This is a different game")
    (ticked_id, shown) = (copy pair.decided.id, pair.near())

    for move in after_tick {
      pair.make(move)
      if has_page_heard { wait(3s) }
    }

    desk.click("Confirm")
    is_covered = pair.decided.id == ticked_id and pair.near().all(other => shown.has(other))
    expect (ann.career().standing.wins == 1) == is_covered
    if is_covered or pair.near().is_empty() { return }

    for _ in 0..3 {
      expect_warning_of(desk, pair)
      desk.click("Confirm")
    }

    expect ann.career().standing.wins == 0
    click_all(desk, ["This is a different game", "Confirm"])
    expect olga.sees(pair.decided.id).status is :confirmed
  })
}
