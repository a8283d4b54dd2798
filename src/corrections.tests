import tasks
import test_tabs { css }
import server/scenarios { anonymous, kill, start, wait }
import ./games
import ./helpers {
  Colleague, answer, colleague, correcting, game_against, match_against, organizer, ticked, utc,
  wait_until,
}
import ./main { play }
import ./people

with scenarios

test "of a report and its corrections, only the last can be confirmed" {
  play(() => {
    (ann, bo, olga) = (colleague("Ann"), colleague("Bo"), organizer("Olga"))
    first = ann.reports(game_against(bo, "W 11-7"))
    second = ann.corrects(first, game_against(bo, "W 11-8"))
    last = ann.corrects(second, game_against(bo, "W 11-7", utc("02-27 12:00")))
    kill()
    start([])

    expect bo.open_ids() == [last] and bo.client.send(Server.games.to_do()).to_answer == 1
    for id in [first, second] {
      for person in [bo, olga] {
        expect person.decides(id, :confirm) fails e
          and e.message == "This report has been replaced by a correction."
      }
    }

    bo.decides(last, :confirm)
    expect ann.rating() == 1016 and ann.career().standing.wins == 1
  })
}

test "a correction's week goes by its time" {
  play(() => {
    (ann, bo) = (colleague("Ann"), colleague("Bo"))
    wait_until(utc("03-08 09:00"))
    _ = ann.beats(bo, utc("03-07 12:00"))
    id = ann.reports(game_against(bo, "W"))
    expect ann.sees(id).points == 15

    corrected = ann.corrects(id, game_against(bo, "W", utc("03-07 18:00")))
    expect ann.sees(corrected).points == 7
    bo.decides(corrected, :confirm)
    expect ann.rating() == 1023
  })
}

test "in a tie, a correction was reported when it was sent" {
  play(() => {
    (ann, bo, cy) = (colleague("Ann"), colleague("Bo"), colleague("Cy"))
    id = ann.reports(game_against(bo, "W 11-7", utc("03-01 08:00")))
    _ = cy.beats(ann, utc("03-01 08:00"))
    bo.decides(ann.corrects(id, game_against(bo, "W 11-9")), :confirm)
    expect (cy.rating(), ann.rating(), bo.rating()) == (1016, 1001, 983)
  })
}

test "a correction is refused as a report would be, and the report stays as it was" {
  play(() => {
    (ann, bo, cy) = (colleague("Ann"), colleague("Bo"), colleague("Cy"))
    played_at = utc("03-01 08:00")
    id = ann.reports(game_against(bo, "W 11-7", played_at))
    before = bo.client.send(Server.games.my_open())
    for (new_game, expected) in [
      (game_against(bo, "W 11-7"), "You haven't changed anything."),
      (game_against(bo, "W 11-7", played_at), "You haven't changed anything."),
      (game_against(cy, "W 11-9"), "A correction can't change the opponent."),
      (game_against(bo, "W 7-11"), "The winner needs the higher score."),
      (game_against(bo, "W 11-7", played_at + 24h), "That time hasn't come yet."),
      (game_against(bo, "W", played_at - 24h * 15), "A game has to be reported within 14 days."),
      (
        match_against(bo, 3, "W, L"),
        "This match isn't finished. A best of 3 ends when someone has won 2 games.",
      ),
    ] {
      expect answer(ann, correcting(id, new_game)) == expected
    }

    wait(24h * 14)
    expect answer(ann, correcting(id, game_against(bo, "W 11-9")))
      == "A game has to be reported within 14 days."
    expect bo.client.send(Server.games.my_open()) == before
  })
}

test "any one change to a match is a correction" {
  play(() => {
    (ann, bo) = (colleague("Ann"), colleague("Bo"))
    id = ann.reports(match_against(bo, 3, "W 11-5, L, W"))
    expect answer(ann, correcting(id, match_against(bo, 3, "W 11-5, L, W")))
      == "You haven't changed anything."
    games = each("W 11-6, L, W", "W, L, W", "L, W 11-5, W")
    expect answer(ann, correcting(id, match_against(bo, 3, games))) == "saved"
  })
}

test "each correction is one of the day's 100 reports" {
  set_time_limit(2m)
  play(() => {
    (ann, bo) = (colleague("Ann"), colleague("Bo"))
    var id = ann.reports(game_against(bo, "W 11-6"))
    for i in 0..99 { id = ann.corrects(id, game_against(bo, "W 11-{7 + i % 2}")) }
    expect answer(ann, correcting(id, game_against(bo, "W 11-9")))
      == "You can only report 100 games in a day. Try again tomorrow."
    expect bo.open_ids() == [id] and bo.sees(id).scoreline.figures == (11, 7)

    wait(15h)
    expect answer(ann, correcting(id, game_against(bo, "W 11-9"))) == "saved"
  })
}

test "a correction is checked against the pair's other reports" {
  play(() => {
    (ann, bo) = (colleague("Ann"), colleague("Bo"))
    wait_until(utc("03-01 17:00"))
    id = ann.reports(game_against(bo, "W", utc("03-01 12:00")))
    his = bo.reports(game_against(ann, "W", utc("03-01 16:00")))
    clash = ticked(game_against(bo, "W", utc("03-01 16:00")))
    expect answer(ann, correcting(id, clash))
      .starts_with("You two already have a game at that time.")

    near = game_against(bo, "W", utc("03-01 14:00"))
    expect answer(ann, correcting(id, near))
      == "Bo has already reported a game from about that time: Bo beat you, played {utc("03-01 16:00")}."
    expect bo.open_ids() == [id, his]

    corrected = ann.corrects(id, ticked(near))
    expect bo.open_ids() == [corrected, his]
  })
}

test "only its reporter can correct a report, and only while it's open" {
  play(() => {
    (ann, bo, olga) = (colleague("Ann"), colleague("Bo"), organizer("Olga"))
    (id, loss) = (ann.reports_win(bo), game_against(bo, "L"))
    for other in [bo, olga] {
      expect answer(other, correcting(id, loss)) == "Only its reporter can correct a report."
    }

    expect answer(colleague("Cy"), correcting(id, loss)) == "There's no such game."
    expect anonymous().send(Server.corrections.correct(id, loss, true)) fails e
      and e.kind is :signed_out

    (fate, expected) = each(
      ("confirmed", "This game already counts."),
      ("overturned", "This game already counts."),
      ("withdrawn", "This report has been withdrawn."),
      ("thrown out", "This game has been thrown out."),
      ("replaced", "This report has been replaced by a correction."),
    )
    match fate {
      "confirmed" => bo.decides(id, :confirm)
      "overturned" => {
        bo.decides(id, :reject)
        olga.decides(id, :overturn)
      }
      "withdrawn" => ann.decides(id, :withdraw)
      "thrown out" => olga.decides(id, :throw_out)
      else => _ = ann.corrects(id, game_against(bo, "W 11-9"))
    }

    expect answer(ann, correcting(id, loss)) == expected
    expect not ann.client.send(Server.games.one(id)).may_correct
    expect ann.client.send(Server.corrections.reported(id)) fails e and e.message == expected
  })
}

test "a report can't be corrected while either player's account is disabled" {
  play(() => {
    (ann, bo, olga) = (colleague("Ann"), colleague("Bo"), organizer("Olga"))
    id = ann.reports_win(bo)
    (leaver, refusal) = if each(true, false) {
      (bo, "Bo has left.")
    } else {
      (ann, "Please sign in.")
    }

    olga.client.send(Server.people.set_disabled(leaver.id, true))
    expect answer(ann, correcting(id, game_against(bo, "L"))) == refusal
    expect olga.sees(id).status is :waiting
  })
}

test "a rejected report's correction goes back to its opponent, who can reject it again" {
  play(() => {
    (ann, bo, olga) = (colleague("Ann"), colleague("Bo"), organizer("Olga"))
    id = ann.reports_win(bo)
    bo.decides(id, :reject)
    corrected = ann.corrects(id, game_against(bo, "L"))
    expect olga.client.send(Server.games.to_do()).to_settle == 0
    expect bo.client.send(Server.games.to_do()).to_answer == 1
    expect olga.decides(id, :overturn) fails e and e.kind is :forbidden

    bo.decides(corrected, :reject)
    expect olga.client.send(Server.games.to_do()).to_settle == 1
    olga.decides(corrected, :overturn)
    expect ann.rating() == 1016 and ann.career().standing.wins == 1
  })
}

fn may_withdraw(person: Colleague, id: Str) -> Bool {
  person.client.send(Server.games.one(id)).actions.has(:withdraw)
}

test "correcting a rejected report is no way to make its game vanish" {
  play(() => {
    (ann, bo) = (colleague("Ann"), colleague("Bo"))
    var id = ann.reports_win(bo, utc("03-01 08:00"))
    bo.decides(id, :reject)

    // She gives it a recent time, which a withdrawal would otherwise go by.
    wait_until(utc("03-21 08:00"))
    id = ann.corrects(id, game_against(bo, "W", utc("03-20 08:00")))
    if each(false, true) { id = ann.corrects(id, game_against(bo, "W 11-9")) }
    if each(false, true) { bo.decides(id, :reject) }

    expect not may_withdraw(ann, id)
    expect ann.decides(id, :withdraw) fails e
      and e.message.starts_with("This corrects a rejected report of a game that's over 7 days old")
    expect bo.open_ids() == [id]
  })
}

test "a rejected report's correction can be withdrawn while both their times are within 7 days" {
  play(() => {
    (ann, bo) = (colleague("Ann"), colleague("Bo"))
    (older, newer) = (utc("02-25 12:00"), utc("02-28 12:00"))
    (reported, corrected) = each((older, newer), (newer, older))
    rejected = ann.reports_win(bo, reported)
    bo.decides(rejected, :reject)
    id = ann.corrects(rejected, game_against(bo, "W", corrected))

    wait_until(older + 168h - 1s)
    expect may_withdraw(ann, id)
    wait(2s)
    expect not may_withdraw(ann, id)
  })
}

test "the correction of a report that nobody rejected can be withdrawn at any age" {
  play(() => {
    (ann, bo) = (colleague("Ann"), colleague("Bo"))
    id = ann.corrects(ann.reports_win(bo), game_against(bo, "L"))
    wait(24h * 20)
    ann.decides(id, :withdraw)
    expect bo.open_ids() == []
  })
}

test "of two corrections and a confirmation that are sent at once, just one is saved" {
  play(() => {
    (ann, bo) = (colleague("Ann"), colleague("Bo"))
    id = ann.reports_win(bo, utc("02-25 12:00"))
    simulate(only: [], () => {
      answers = tasks.map_index(3, i => {
        if i < 2 {
          return answer(ann, correcting(id, game_against(bo, "W", utc("02-2{6 + i} 12:00"))))
        }

        bo.decides(id, :confirm) catch refusal { return refusal.message }
        "saved"
      })

      expect answers.count(text => text == "saved") == 1
      for open in bo.open_ids() { bo.decides(open, :confirm) }
      expect ann.career().standing.wins == 1
    })
  })
}

test "a correction is saved whole and once, through a crash and a retry" {
  set_time_limit(2m)
  play(() => {
    (ann, bo) = (colleague("Ann"), colleague("Bo"))
    id = ann.reports_win(bo, utc("02-25 12:00"))
    same_call = ann.client.with_header("idempotency-key", "correct")
    correcting = Server.corrections.correct(id, game_against(bo, "L"), true)
    _ = simulate(() => same_call.post_call(correcting))
    expect bo.open_ids().size == 1
    expect [same_call.send(correcting)] == bo.open_ids()
  })
}

// ## Through the page

test "a score is corrected twice, and its opponent has just the last to answer" with test_tabs {
  play(() => {
    (ann, bo, cy) = (colleague("Ann"), colleague("Bo"), colleague("Cy"))
    wait_until(utc("03-01 12:30"))
    _ = ann.reports(game_against(bo, "W 11-7", utc("03-01 12:00")))
    tab = ann.client.open_tab("/")
    for theirs in [7, 8] {
      tab.click("Correct: You beat Bo 11–{theirs}")
      expect tab.is_checked("Single game") and tab.is_checked("I won")
      expect ["Opponent", "Your score", "Their score", "Played at"].map(label => tab.value(label))
        == ["Bo", "11", "{theirs}", "2027-03-01T12:00"]
      expect tab.attribute("Opponent", "readonly") is not none
      tab.type("Their score", "{theirs + 1}")
      tab.click("Send correction")
      expect tab.address() == "/" and tab.is_visible("Corrected. Now it's up to your opponent.")
    }

    expect cy.client.open_tab("/games").is_visible("No games yet.")
    his = bo.client.open_tab("/")
    expect his.texts(css(".to-do")) == ["1"]
    expect his.texts(css(".summary > a")) == ["Ann beat you 11–9"]
    his.click("Confirm: Ann beat you 11–9")
    expect ann.rating() == 1016 and ann.career().standing.wins == 1
  })
}

test "a rejected report is corrected, and leaves the desk, whatever the network does"
    with test_tabs {
  play(() => {
    (ann, bo, olga) = (colleague("Ann"), colleague("Bo"), organizer("Olga"))
    wait_until(utc("03-01 14:00"))
    bo.decides(ann.reports_win(bo, utc("03-01 12:00")), :reject)
    (tab, desk) = (ann.client.open_tab("/"), olga.client.open_tab("/desk"))
    expect desk.texts(css(".to-do")) == ["1"]

    tab.click("Correct: You beat Bo")
    tab.click("I lost")
    tab.set_network(each(:ok, :lost_request(1), :lost_reply(1), :repeat(5s)))
    tab.click("Send correction")
    expect tab.texts(css("h1")) != ["This report has been replaced by a correction."]
    wait(45s)
    expect tab.texts(css("#pending .status")) == ["Waiting for Bo"]
    expect desk.is_visible("There's nothing to settle.") and desk.count(css(".to-do")) == 0

    his = bo.client.open_tab("/")
    expect his.texts(css(".to-do")) == ["1"] and his.count(css("#withdrawn")) == 0
    his.click("Confirm: You beat Ann")
    expect bo.rating() == 1016
  })
}

test "nobody else is offered Correct, or gets its form" with test_tabs {
  set_time_limit(2m)
  play(() => {
    (ann, bo, olga) = (colleague("Ann"), colleague("Bo"), organizer("Olga"))
    id = ann.reports_win(bo)
    if each(false, true) { bo.decides(id, :reject) }
    for (person, refusal) in [
      (bo, "Only its reporter can correct a report."),
      (olga, "Only its reporter can correct a report."),
      (colleague("Cy"), "There's no such game."),
    ] {
      tab = person.client.open_tab("/games/{id}/correct")
      expect tab.texts(css("h1")) == [refusal]
      for address in ["/", "/desk", "/games/{id}"] {
        tab.visit(address)
        expect not tab.screen().contains("Correct")
      }
    }
  })
}

test "a report and its correction link to each other, but not for an onlooker" with test_tabs {
  play(() => {
    (ann, bo, cy) = (colleague("Ann"), colleague("Bo"), colleague("Cy"))
    first = ann.reports(game_against(bo, "W 11-7"))
    bo.decides(first, :reject, "It was 11–9")
    second = ann.corrects(first, game_against(bo, "W 11-8"))
    last = ann.corrects(second, game_against(bo, "W 11-9"))
    tab = bo.client.open_tab("/")
    expect tab.has_text(css("#to-answer small"), "corrected by Ann")

    tab.visit("/games/{first}")
    expect tab.texts(css("main header .badge")) == ["Replaced"]
      and tab.count(css("main button")) == 0
    expect tab.texts(css("#record li > div"))
      == ["Reported by Ann", "Rejected by Bo “It was 11–9”", "Replaced by Ann"]
    tab.click("a correction")
    tab.click("Confirm: Ann beat you 11–9")
    tab.click("an earlier report")
    expect tab.texts(css("h1")) == ["Ann beat you 11–8"]

    expect cy.client.send(Server.games.one(last)).versions == games.Versions { first_id: last }
    for id in [first, second] { expect cy.sees(id) fails e and e.kind is :not_found }
  })
}
