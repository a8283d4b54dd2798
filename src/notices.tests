import test_tabs { css }
import server/scenarios { kill, start, wait }
import ./helpers {
  colleague, dropped_win, game_against, match_against, organizer, ticked, utc, wait_until,
}
import ./main { play }
import ./reports { NewGame }

with scenarios

test "only whoever rejected a report is told that it's withdrawn, and it outlasts a restart" {
  play(() => {
    (ann, bo, olga) = (colleague("Ann"), colleague("Bo"), organizer("Olga"))
    id = dropped_win(ann, bo, utc("03-01 08:00"))
    kill()
    start([])
    expect bo.notice_ids() == [id]
    for other in [ann, olga, colleague("Cy")] { expect other.notice_ids() == [] }
  })
}

test "there's no notice of a report that was withdrawn unanswered, or is open or settled" {
  play(() => {
    (ann, bo, olga) = (colleague("Ann"), colleague("Bo"), organizer("Olga"))
    ann.decides(ann.reports_win(bo, utc("02-28 08:00")), :withdraw)
    id = ann.reports_win(bo)
    bo.decides(id, :reject)
    expect bo.notice_ids() == []
    olga.decides(id, each(:confirm, :overturn, :throw_out))
    expect bo.notice_ids() == []
  })
}

test "a notice is hidden just while the same pair have a standing report within three hours" {
  play(() => {
    (ann, bo, olga) = (colleague("Ann"), colleague("Bo"), organizer("Olga"))
    played_at = utc("03-01 05:00")
    id = dropped_win(ann, bo, played_at)
    _ = (ann.beats(olga, played_at), bo.beats(olga, played_at))

    (gap, is_hidden) = each((3h, true), (-3h, true), (3h + 1ms, false), (-3h - 1ms, false))
    again = ann.reports_win(bo, played_at + gap)
    expect bo.notice_ids().is_empty() == is_hidden
    bo.decides(again, each(:reject, :confirm))
    expect bo.notice_ids().is_empty() == is_hidden
    olga.decides(again, :throw_out)
    expect bo.notice_ids() == [id]
  })
}

test "a rejected report has its notice once its last correction is withdrawn, and not before" {
  play(() => {
    (ann, bo, olga) = (colleague("Ann"), colleague("Bo"), organizer("Olga"))
    first = ann.reports_win(bo, utc("02-27 12:00"))
    rejected = ann.corrects(first, game_against(bo, "W 11-7"))
    bo.decides(rejected, :reject)

    // She moves it beside another of their games, which mustn't hide the notice.
    _ = bo.beats(ann, utc("02-28 12:00"))
    moved = ticked(game_against(bo, "W", utc("02-28 12:30")))
    last = ann.corrects(ann.corrects(rejected, moved), NewGame { ..moved, i_won: false })
    expect bo.notice_ids() == []

    fate = each("withdrawn", "confirmed", "thrown out")
    match fate {
      "withdrawn" => ann.decides(last, :withdraw)
      "confirmed" => bo.decides(last, :confirm)
      else => olga.decides(last, :throw_out)
    }

    expect bo.notice_ids() == if fate == "withdrawn" { [rejected] } else { [] }
    expect ann.notice_ids() == []
  })
}

test "a game that was rejected twice has one notice for each time that was given" {
  play(() => {
    (ann, bo) = (colleague("Ann"), colleague("Bo"))
    first = ann.reports_win(bo, utc("02-27 12:00"))
    bo.decides(first, :reject)
    is_moved = each(false, true)
    played_at = utc(if is_moved { "02-28 12:00" } else { "02-27 12:00" })
    second = ann.corrects(first, game_against(bo, "W 11-9", played_at))
    bo.decides(second, :reject)
    last = if each(false, true) { ann.corrects(second, game_against(bo, "L")) } else { second }
    ann.decides(last, :withdraw)
    expect bo.notice_ids() == if is_moved { [first, second] } else { [second] }
  })
}

test "there's no notice of a withdrawn correction if nothing was rejected" {
  play(() => {
    (ann, bo) = (colleague("Ann"), colleague("Bo"))
    ann.decides(ann.corrects(ann.reports_win(bo), game_against(bo, "L")), :withdraw)
    expect bo.notice_ids() == []
  })
}

// ## Through the page

test "the first screen gives the report and its deadline, until that has passed" with test_tabs {
  play(() => {
    (ann, bo) = (colleague("Ann"), colleague("Bo"))
    wait_until(utc("03-01 13:00"))
    win = game_against(bo, "W 11-7", utc("03-01 12:00"))
    loss = game_against(bo, "L", utc("02-27 10:30"))
    for new_game in [win, loss] {
      id = ann.reports(new_game)
      bo.decides(id, :reject)
      ann.decides(id, :withdraw)
    }

    tab = bo.client.open_tab("/")
    expect tab.texts(css("#opponents + #withdrawn p")) == [
      "Ann withdrew the report “You beat Ann”, played Feb 27, 2027, 10:30 AM.",
      "You have until Mar 13, 2027, 10:30 AM to report that game yourself.",
      "Ann withdrew the report “Ann beat you 11–7”, played Mar 1, 2027, 12:00 PM.",
      "You have until Mar 15, 2027, 12:00 PM to report that game yourself.",
    ]
    expect tab.count(css(".to-do")) == 0
    tab.close()

    wait_until(utc("03-15 12:00") - 2s)
    last_look = bo.client.open_tab("/")
    expect last_look.count(css("#withdrawn li")) == 1
    wait(5s)
    expect last_look.count(css("#withdrawn")) == 0
  })
}

test "the notice leads to reporting the game, and then goes" with test_tabs {
  play(() => {
    (ann, bo, _) = (colleague("Ann"), colleague("Bo"), colleague("Al"))
    wait_until(utc("03-01 13:00"))
    _ = dropped_win(ann, bo, utc("03-01 12:00"))

    wait_until(utc("03-02 09:00"))
    tab = bo.client.open_tab("/")
    tab.click("Report your game against Ann")
    tab.click("I won")
    expect tab.is_checked("Single game") and tab.value("Played at") == "2027-03-01T12:00"
    tab.type("Played at", "2027-03-01T12:05")
    tab.click("Send report")
    expect tab.texts(css("#pending a")) == ["You beat Ann"] and tab.count(css("#withdrawn")) == 0

    ann.client.open_tab("/").click("Confirm: Bo beat you")
    expect bo.rating() == 1016 and bo.notice_ids() == []
  })
}

test "a notice's link fills in the opponent, length and minute, so the match keeps its week"
    with test_tabs {
  play(() => {
    (ann, bo, _) = (colleague("Ann"), colleague("Bo"), colleague("Al"))
    wait_until(utc("03-01 13:00"))
    id = ann.reports(match_against(bo, 5, "W, L, W, W", utc("03-01 12:00") + each(0s, 59s)))
    bo.decides(id, :reject)
    ann.decides(id, :withdraw)

    wait_until(utc("03-09 09:00"))
    tab = bo.client.open_tab("/")
    expect tab.has_text(css("#withdrawn"), "“Ann beat you 3–1 in a best of 5”")

    // What he has left in another report doesn't come back in this one.
    tab.click("Report a game against Al")
    tab.click("I won")
    tab.type("Your score", "11")
    tab.click("Play")

    tab.click("Report your match against Ann")
    expect tab.value("Opponent") == "Ann" and tab.is_checked("Best of 5")
    expect tab.value("Ended at") == "2027-03-01T12:00"
    expect tab.is_visible("You won 0 and lost 0 so far.")
    for i, result in ["lost", "won", "lost", "won", "won"] { tab.click("I {result} game {i + 1}") }
    tab.click("Send report")
    expect tab.address() == "/" and tab.count(css("#withdrawn")) == 0

    ann.client.open_tab("/").click("Confirm: Bo beat you 3–2 in a best of 5")
    expect bo.rating() == 1016 and bo.career().standing.week_change == 0
  })
}
