import tasks
import server/scenarios { kill, start }
import ./games
import ./helpers { Colleague, colleague, organizer, utc }
import ./main { play }

with scenarios

fn deciding(id: Str, seen: Status, action: Action) -> calls.ExportCall<()> {
  Server.decisions.decide(Seen.of(Case { id, status: seen }), action, "Because.")
}

// Returns what they're told, or "done".
fn answer(person: Colleague, call: calls.ExportCall<()>) -> Text {
  person.client.send(call) catch refusal { return refusal.message }
  "done"
}

test "each person is offered just what they may do, and the server refuses the rest" {
  play(() => {
    (ann, bo, olga) = (colleague("Ann"), colleague("Bo"), organizer("Olga"))
    id = ann.reports_win(bo)
    expect_only(ann, id, [:withdraw])
    expect_only(bo, id, [:confirm, :reject])
    expect_only(olga, id, [:confirm, :throw_out])

    bo.decides(id, :reject)
    expect_only(ann, id, [:withdraw])
    expect_only(bo, id, [:confirm])
    expect_only(olga, id, [:confirm, :overturn, :throw_out])

    olga.decides(id, each(:confirm, :overturn))
    for player in [ann, bo, colleague("Cy")] { expect_only(player, id, []) }
    expect_only(olga, id, [:throw_out])

    olga.decides(id, :throw_out)
    for person in [ann, bo, olga] { expect_only(person, id, []) }
  })
}

fn expect_only(person: Colleague, id: Str, allowed: [Action]) {
  shown = person.sees(id)
  expect shown.actions == allowed
  for action in Action.all.filter(it => not allowed.has(it)) {
    expect person.client.send(deciding(id, shown.status, action)) fails e and e.kind is :forbidden
  }
}

test "an organizer is an ordinary player in their own game" {
  play(() => {
    (olga, omar) = (organizer("Olga"), organizer("Omar"))
    id = olga.reports_win(omar)
    expect_only(olga, id, [:withdraw])
    omar.decides(id, :reject)
    expect_only(olga, id, [:withdraw])
    expect_only(omar, id, [:confirm])
  })
}

test "an onlooker can't find a report until it counts, or read what was said about it" {
  play(() => {
    (ann, bo, cy) = (colleague("Ann"), colleague("Bo"), colleague("Cy"))
    id = ann.reports_win(bo)
    expect cy.sees(id) fails e and e.kind is :not_found
    for action in Action.all {
      expect answer(cy, deciding(id, :waiting, action)) == "There's no such game."
    }

    bo.decides(id, :reject)
    bo.decides(id, :confirm)
    expect cy.client.send(Server.games.one(id)).decisions.is_empty()
    expect ann.client.send(Server.games.one(id)).decisions.map(it => it.status)
      == [:rejected, :confirmed]
  })
}

test "an overturned game counts for the other player, and needs a reason" {
  play(() => {
    (ann, bo, olga) = (colleague("Ann"), colleague("Bo"), organizer("Olga"))
    id = ann.reports_win(bo)
    bo.decides(id, :reject)
    for action in [Action.overturn, Action.throw_out] {
      blank = Server.decisions.decide(Seen.of(Case { id, status: :rejected }), action, " ")
      expect answer(olga, blank) == "Give a reason, so that the others know what happened."
    }

    olga.decides(id, :overturn)
    next = ann.sees(ann.reports_win(olga))
    expect ann.sees(id).winner.name == "Bo" and next.winner.rating == 984
  })
}

test "an organizer doesn't confirm a report without having seen its rejection" {
  play(() => {
    (ann, bo, olga) = (colleague("Ann"), colleague("Bo"), organizer("Olga"))
    id = ann.reports_win(bo)
    bo.decides(id, :reject)
    expect olga.client.send(deciding(id, :waiting, :confirm)) fails e
      and e.code == "changed_elsewhere"
    expect olga.sees(id).status is :rejected
  })
}

test "of four decisions that are made at once, just one is saved" {
  play(() => {
    (ann, bo, olga) = (colleague("Ann"), colleague("Bo"), organizer("Olga"))
    id = ann.reports_win(bo)
    tries = [
      (bo, Action.confirm),
      (bo, Action.reject),
      (olga, Action.confirm),
      (ann, Action.withdraw),
    ]
    simulate(only: [], () => {
      answers = tasks.map_index(4, i => answer(tries[i].0, deciding(id, :waiting, tries[i].1)))
      expect answers.count(text => text == "done") == 1
      saved = ann.client.send(Server.games.one(id)).decisions.map(it => it.status)
      expect saved == [outcome(tries[answers.find("done") else never].1)]
    })
  })
}

test "a game counts once, through a crash, a retry and a restart" {
  set_time_limit(2m)
  play(() => {
    (ann, bo, cy) = (colleague("Ann"), colleague("Bo"), colleague("Cy"))

    // A simulation may set the clock back, and this has to stay Ann's first game.
    id = ann.reports_win(bo, utc("02-20 12:00"))
    same_call = bo.client.with_header("idempotency-key", "confirm")
    _ = simulate(() => same_call.post_call(deciding(id, :waiting, :confirm)))
    same_call.send(deciding(id, :waiting, :confirm))
    kill()
    start([])
    expect answer(bo, deciding(id, :waiting, :confirm)) == "This game already counts."
    expect ann.sees(ann.reports_win(cy)).winner.rating == 1016
  })
}
