import tasks
import test_tabs { css, open_blank_tab }
import time
import server/saved_state
import server/scenarios { kill, start, wait }
import ./account { join_by_form }
import ./games
import ./helpers { Colleague, answer, colleague, deciding, organizer, utc, wait_until }
import ./main { play }

with scenarios

test "each person is offered just what they may do, and the server refuses the rest" {
  play(() => {
    (ann, bo, olga) = (colleague("Ann"), colleague("Bo"), organizer("Olga"))
    id = ann.reports_win(bo)
    expect_only(ann, id, [:withdraw])
    expect_only(bo, id, [:confirm, :reject])
    expect_only(olga, id, [:confirm, :throw_out])

    bo.decides(id, :reject)
    expect_only(ann, id, [:withdraw])
    expect_only(bo, id, [:confirm])
    expect_only(olga, id, [:confirm, :overturn, :throw_out])

    olga.decides(id, each(:confirm, :overturn))
    for player in [ann, bo, colleague("Cy")] { expect_only(player, id, []) }
    expect_only(olga, id, [:throw_out])

    olga.decides(id, :throw_out)
    for person in [ann, bo, olga] { expect_only(person, id, []) }
  })
}

fn expect_only(person: Colleague, id: Str, allowed: [Action]) {
  story = person.client.send(Server.games.one(id))
  expect story.actions == allowed
  for action in Action.all.filter(it => not allowed.has(it)) {
    expect person.client.send(deciding(id, story.game.status, action)) fails e
      and e.kind is :forbidden
  }
}

test "an organizer is an ordinary player in their own game" {
  play(() => {
    (olga, omar) = (organizer("Olga"), organizer("Omar"))
    id = olga.reports_win(omar)
    expect_only(olga, id, [:withdraw])
    omar.decides(id, :reject)
    expect_only(olga, id, [:withdraw])
    expect_only(omar, id, [:confirm])
  })
}

test "an onlooker can't find a report until it counts, or read what was said about it" {
  play(() => {
    (ann, bo, cy) = (colleague("Ann"), colleague("Bo"), colleague("Cy"))
    id = ann.reports_win(bo)
    expect cy.sees(id) fails e and e.kind is :not_found
    for action in Action.all {
      expect answer(cy, deciding(id, :waiting, action)) == "There's no such game."
    }

    bo.decides(id, :reject)
    bo.decides(id, :confirm)
    expect cy.client.send(Server.games.one(id)).decisions.is_empty()
    expect ann.client.send(Server.games.one(id)).decisions.map(it => it.status)
      == [:rejected, :confirmed]
  })
}

test "going against a report needs a reason, and an overturned one counts for the other player" {
  play(() => {
    (ann, bo, olga) = (colleague("Ann"), colleague("Bo"), organizer("Olga"))
    id = ann.reports_win(bo)
    expect bo.decides(id, :reject, "") fails e and e.message.starts_with("Give a reason")
    bo.decides(id, :reject)
    for action in [Action.overturn, Action.throw_out] {
      blank = Server.decisions.decide(Seen.of(Case { id, status: :rejected }), action, " ")
      expect answer(olga, blank) == "Give a reason, so that the others know what happened."
    }

    olga.decides(id, :overturn)
    next = ann.sees(ann.reports_win(olga))
    expect ann.sees(id).winner.name == "Bo" and next.winner.rating == 984
  })
}

test "an organizer doesn't confirm a report without having seen its rejection" {
  play(() => {
    (ann, bo, olga) = (colleague("Ann"), colleague("Bo"), organizer("Olga"))
    id = ann.reports_win(bo)
    bo.decides(id, :reject)
    expect olga.client.send(deciding(id, :waiting, :confirm)) fails e
      and e.code == "changed_elsewhere"
    expect olga.sees(id).status is :rejected
  })
}

test "a loser can't make a game vanish by withdrawing once it's too late to report it" {
  play(() => {
    (ann, bo, olga) = (colleague("Ann"), colleague("Bo"), organizer("Olga"))
    id = ann.reports_win(bo, utc("03-01 08:00"))
    bo.decides(id, :reject)

    wait_until(utc("03-21 08:00"))
    expect answer(ann, deciding(id, :rejected, :withdraw))
      .ends_with("an organizer has to settle it.")
    olga.decides(id, :overturn)
    expect (bo.rating(), ann.rating()) == (1016, 984)
  })
}

test "a rejected report can be withdrawn until exactly 168 hours after its game" {
  (age, is_allowed) = each((168h, true), (168h + 1ms, false), (168h + 1s, false))
  played_at = utc("03-01 12:00")
  report = Report {
    reporter_id: "ann",
    opponent_id: "bo",
    reporter_won: true,
    score: none,
    played_at,
    week: time.date(played_at),
    reported_at: played_at + 48h,
  }

  game = Game { report, status: :rejected }
  expect access.actions(backend.fake_user("ann"), game, played_at + age).has(:withdraw)
    == is_allowed

  var db = State {}, tx = saved_state.fake_tx("ann", played_at + age)
  db.games.insert("1", game)
  seen = Seen.of(Case { id: "1", status: :rejected })
  _ = decide(edit db, edit tx, seen, :withdraw) catch calls.CallError(refusal) {
    expect refusal.kind is :forbidden
  }

  expect (db.games.get("1")?.status == :withdrawn) == is_allowed
}

test "a rejected report that's too old to withdraw can still be confirmed or settled" {
  play(() => {
    (ann, bo, olga) = (colleague("Ann"), colleague("Bo"), organizer("Olga"))
    id = ann.reports_win(bo)
    bo.decides(id, :reject)
    wait(24h * 20)
    expect_only(ann, id, [])
    expect_only(bo, id, [:confirm])
    expect_only(olga, id, [:confirm, :overturn, :throw_out])

    (decider, action) =
      each((0, Action.confirm), (1, Action.confirm), (1, Action.overturn), (1, Action.throw_out))
    expect answer([bo, olga][decider], deciding(id, :rejected, action)) == "saved"
  })
}

test "an old game's report can't be withdrawn once it's rejected, but can while it's unanswered" {
  play(() => {
    (ann, bo) = (colleague("Ann"), colleague("Bo"))
    rejected = ann.reports_win(bo, utc("02-20 09:00"))
    unanswered = ann.reports_win(bo, utc("02-19 09:00"))
    bo.decides(rejected, :reject)
    expect_only(ann, rejected, [])

    wait(24h * 20)
    expect_only(ann, unanswered, [:withdraw])
    ann.decides(unanswered, :withdraw)
    expect bo.notice_ids() == []
  })
}

test "of four decisions that are made at once, just one is saved" {
  play(() => {
    (ann, bo, olga) = (colleague("Ann"), colleague("Bo"), organizer("Olga"))
    id = ann.reports_win(bo)
    tries = [
      (bo, Action.confirm),
      (bo, Action.reject),
      (olga, Action.confirm),
      (ann, Action.withdraw),
    ]
    simulate(only: [], () => {
      answers = tasks.map_index(4, i => answer(tries[i].0, deciding(id, :waiting, tries[i].1)))
      expect answers.count(text => text == "saved") == 1
      saved = ann.client.send(Server.games.one(id)).decisions.map(it => it.status)
      expect saved == [outcome(tries[answers.find("saved") else never].1)]
    })
  })
}

test "a game counts once, through a crash, a retry and a restart" {
  set_time_limit(2m)
  play(() => {
    (ann, bo, cy) = (colleague("Ann"), colleague("Bo"), colleague("Cy"))

    // A simulation may set the clock back, and this has to stay Ann's first game.
    id = ann.reports_win(bo, utc("02-20 12:00"))
    same_call = bo.client.with_header("idempotency-key", "confirm")
    _ = simulate(() => same_call.post_call(deciding(id, :waiting, :confirm)))
    same_call.send(deciding(id, :waiting, :confirm))
    kill()
    start([])
    expect answer(bo, deciding(id, :waiting, :confirm)) == "This game already counts."
    expect ann.sees(ann.reports_win(cy)).winner.rating == 1016
  })
}

// ## Through the page

test "a game is reported with its time, and confirmed once though the reply is lost"
    with test_tabs {
  play(() => {
    (ann, bo) = (open_blank_tab(), colleague("Bo").client.open_tab("/"))
    ann.set_time_zone("Europe/Berlin")
    ann.visit("/report")
    join_by_form(ann, "Ann")
    ann.type("Opponent", "Bo")
    ann.click("I lost")
    ann.type("Your score", "7")
    ann.type("Their score", "11")
    ann.click("We played just now")
    ann.type("Played at", "2027-03-01T09:15")
    ann.click("Send report")
    expect ann.texts(css("#pending a")) == ["Bo beat you 11–7"] and ann.count(css(".to-do")) == 0

    wait(3s)
    expect bo.texts(css(".to-do")) == ["1"]
    expect bo.texts(css("#to-answer small"))
      == ["Mar 1, 2027, 8:15 AM · worth 16 points · reported by Ann"]
    bo.set_network(:lost_reply(1))
    bo.click("Confirm: You beat Ann 11–7")
    wait(45s)
    expect bo.texts(css(".scoreboard dd")) == ["1016", "#1", "+16", "1"]
    expect ann.texts(css(".scoreboard dd")) == ["984", "#2", "−16", "1"]
    expect bo.count(css(".to-do, #to-answer")) == 0 and ann.count(css("#pending")) == 0
  })
}

test "a rejected report goes to the organizer's desk, and is settled there" with test_tabs {
  play(() => {
    (ann, bo, olga) = (colleague("Ann"), colleague("Bo"), organizer("Olga"))
    (id, _, _) = (ann.reports_win(bo), olga.reports_win(ann), colleague("Cy").reports_win(ann))
    tab = bo.client.open_tab("/")
    tab.click("Reject: Ann beat you")
    tab.type("Reason", "I won that one")
    tab.click("Reject")
    expect tab.texts(css("#pending p")) == ["You rejected it: “I won that one”"]
    expect tab.count(css(".to-do")) == 0
    tab.visit("/desk")
    expect tab.is_visible("That's only for organizers.")

    desk = olga.client.open_tab("/desk")
    expect desk.texts(css("#rejected a")) == ["Ann beat Bo"] and desk.texts(css(".to-do")) == ["1"]
    expect desk.texts(css("#waiting a")) == ["Cy beat Ann"]
    desk.click("Overturn: Ann beat Bo")
    expect desk.is_visible("It will count as a win for Bo instead.")
    desk.type("Reason", "I was watching")
    desk.click("Overturn")
    expect desk.is_visible("There's nothing to settle.") and ann.sees(id).winner.name == "Bo"
  })
}

test "a reason can have 500 letters, and no more" with test_tabs {
  play(() => {
    (ann, bo) = (colleague("Ann"), colleague("Bo"))
    id = ann.reports_win(bo)
    tab = bo.client.open_tab("/")
    tab.click("Reject: Ann beat you")
    tab.type("Reason", "a".repeat(501))
    tab.click("Reject")
    expect tab.is_visible("Keep the reason to 500 characters.") and bo.sees(id).status is :waiting

    tab.type("Reason", "a".repeat(500))
    tab.click("Reject")
    expect bo.sees(id).status is :rejected
  })
}

test "after 168 hours, Withdraw leaves the screen, and an open dialog is refused" with test_tabs {
  play(() => {
    (ann, bo, olga) = (colleague("Ann"), colleague("Bo"), organizer("Olga"))
    id = ann.reports_win(bo, utc("02-22 09:02"))
    bo.decides(id, :reject)
    tab = ann.client.open_tab(if each(true, false) { "/" } else { "/games/{id}" })
    tab.click("Withdraw: You beat Bo")

    wait_until(utc("03-01 09:02") + 1s)
    tab.click(css("dialog button", text: "Withdraw"))
    expect tab.is_visible(
      "This report was rejected and its game is over 7 days old, so an organizer has to settle it."
    )

    tab.click("Cancel")
    wait(3s)
    expect not tab.is_visible("Withdraw: You beat Bo")
    expect olga.client.open_tab("/desk").texts(css("#rejected a")) == ["Ann beat Bo"]
  })
}
