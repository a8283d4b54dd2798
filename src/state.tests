// These tests break each rule in `State.rules` on purpose. The mutations never do, so nothing else
// would notice if a rule were weakened or removed.

import time
import ./game { Correction, MatchGame, Score }

const now = Moment.epoch()

fn report_by(reporter_id: Str, opponent_id: Str, played_at: Moment = now) -> Report {
  week = time.date(played_at).monday()
  Report {
    reporter_id,
    opponent_id,
    reporter_won: true,
    score: none,
    played_at,
    week,
    reported_at: now,
  }
}

// Returns whether the rules let this person make an edit. Ann has reported game 1 against Bo, and
// it has this status. Olga is an organizer, and so is anyone who is given that role.
fn is_allowed(
  user_id: Str,
  status: Status = :waiting,
  role: Role = :player,
  time_zone: Str = "UTC",
  at: Moment = now,
  report: Report? = none,
  make_edit: fn(edit State),
) -> Bool {
  var before = State { time_zone }
  for id in ["ann", "bo", "cy", "olga"] { before.players.put(id, Player { name: id }) }
  before.games.put("1", Game { report: report else report_by("ann", "bo"), status })
  record(edit before, "earlier", decision_by("bo", status))

  rank = if user_id == "olga" { Role.organizer.rank() } else { role.rank() }
  var after = copy before, tx = saved_state.fake_tx(user_id, at, rank)
  make_edit(edit after)
  saved_state.run_rules(before, after, edit tx)
  tx.broken_rule is none
}

fn decision_by(decider_id: Str, status: Status) -> Decision {
  Decision { status, decider_id, at: now, reason: "" }
}

fn record(edit db: State, id: Str, decision: Decision, owner: Str = "1") {
  db.decisions.put(("1", id), Private(owner, decision))
}

fn set_status(edit db: State, status: Status) {
  report = db.games.get("1")?.report else report_by("ann", "bo")
  db.games.put("1", Game { report, status })
}

fn force(edit db: State, decider_id: Str, status: Status) {
  rejected_time = db.games.get("1")?.rejected_time()
  set_status(edit db, status)
  record(edit db, "later", decision_by(decider_id, status))
  if status is :replaced {
    db.games.put("2", Game { report: correction_of_1(rejected_time) })
  }
}

fn correction_of_1(rejected_time: Moment? = none) -> Report {
  Report {
    ..report_by("ann", "bo", now - 1h),
    correction: Correction { replaces_id: "1", first_id: "1", rejected_time },
  }
}

fn who_may(from: Status, to: Status, role: Role = :player) -> List<Str> {
  ["ann", "bo", "cy", "olga"].filter(id => is_allowed(id, from, role, db => force(edit db, id, to)))
}

test "only an organizer can change someone else's profile" {
  user_id = each("ann", "bo", "olga")
  expect is_allowed(user_id, db => db.players.put("ann", Player { name: "Annie" }))
    == (user_id != "bo")
}

test "only an organizer sets the time zone" {
  user_id = each("ann", "olga")
  expect is_allowed(user_id, db => { db.time_zone = "Asia/Tokyo" }) == (user_id == "olga")
}

test "a game starts as its reporter's own unconfirmed report" {
  report = report_by("cy", "bo", now - 1h)
  expect is_allowed("cy", db => db.games.put("2", Game { report }))
  expect not is_allowed(each("bo", "olga"), db => db.games.put("2", Game { report }))
  expect not is_allowed("cy", db => db.games.put("2", Game { report, status: :confirmed }))

  backdated = Report { ..report, reported_at: now - 1m }
  expect not is_allowed("cy", db => db.games.put("2", Game { report: backdated }))
}

test "a new report is in the week that it was played, by the office's clocks" {
  monday = time.Date { year: 1969, month: 12, day: 29 }
  (time_zone, offset) = each(("UTC", 0h), ("Asia/Tokyo", 9h), ("Pacific/Honolulu", -10h))
  midnight = monday.start_of_day() - offset
  for (played_at, right_day) in [(midnight - 1ms, -7), (midnight, 0), (midnight + 30h, 0)] {
    for day in -14..=7 {
      report = Report { ..report_by("cy", "bo", played_at), week: monday.plus_days(day) else never }
      expect is_allowed("cy", time_zone: time_zone, db => db.games.put("2", Game { report }))
        == (day == right_day)
    }
  }
}

// Returns whether Cy may save this. Each W or L is a game that Cy won or lost.
fn may_save(best_of: Int, letters: Str, reporter_won: Bool, score: Score? = none) -> Bool {
  games = letters.bytes.map(letter => MatchGame { reporter_won: letter == 'W', score: none })
  report = Report { ..report_by("cy", "bo"), reporter_won, score, best_of, games }
  is_allowed("cy", db => db.games.put("2", Game { report }))
}

test "a match could have been played" {
  for (best_of, letters, won) in [(3, "LWW", true), (5, "WWLLL", false), (7, "WWWW", true)] {
    expect may_save(best_of, letters, won)
    expect not may_save(best_of, letters, not won)
    expect not may_save(best_of, letters, won, Score { winner: 11, loser: 7 })
  }

  for letters in ["", "W", "LW", "WWL", "WWW", "WLLW"] {
    expect not may_save(3, letters, true) and not may_save(3, letters, false)
  }

  expect not may_save(5, "WW", true) and not may_save(7, "WWW", true)
  expect not may_save(1, "W", true)
}

test "a new game's id comes after every earlier one" {
  id = each("0", "2")
  expect is_allowed("cy", db => db.games.put(id, Game { report: report_by("cy", "bo") }))
    == (id == "2")
}

test "nobody reports too many games in a day" {
  count = each(100, 101)
  expect (count == 100) == is_allowed("cy", db => {
    for i in 0..count {
      db.games.put("2-{i}", Game { report: report_by("cy", ["ann", "bo"][i % 2], now - 1h * i) })
    }
  })
}

test "a report is never edited or deleted" {
  user_id = each("ann", "bo", "olga")
  edited = Report { ..report_by("ann", "bo"), reporter_won: false }
  expect not is_allowed(user_id, db => db.games.put("1", Game { report: edited }))
  expect not is_allowed(user_id, db => db.games.remove("1"))
}

// Returns whether Ann may replace game 1 with this.
fn may_replace(report: Report) -> Bool {
  is_allowed("ann", db => {
    force(edit db, "ann", :replaced)
    db.games.put("2", Game { report })
  })
}

test "a correction replaces an open report of the same players" {
  right = correction_of_1()
  expect may_replace(right) and not may_replace(Report { ..right, opponent_id: "cy" })
  expect not is_allowed("ann", each(Status.all), db => db.games.put("2", Game { report: right }))
}

test "a report is only replaced by its correction" {
  right = correction_of_1()
  expect not may_replace(Report { ..right, correction: none })
  stray = Correction { ..(right.correction else never), first_id: "0" }
  expect not may_replace(Report { ..right, correction: stray })
}

test "the store refuses a second report of one game that hasn't been replaced" {
  status = each(Status.all)
  var db = State {}
  set_status(edit db, status)
  expect db.games.has_conflict("2", Game { report: correction_of_1() }) == (status is not :replaced)
}

test "a game is only decided by someone who may" {
  expect who_may(each(:waiting, :rejected), :confirmed) == ["bo", "olga"]
  expect who_may(:waiting, :rejected) == ["bo"]
  expect who_may(:waiting, each(:withdrawn, :replaced)) == ["ann"]
  expect who_may(:rejected, :overturned) == ["olga"]
  expect who_may(:confirmed, :thrown_out) == ["olga"]
}

test "being an organizer is no help in your own game" {
  expect who_may(:waiting, :confirmed, :organizer) == ["bo", "cy", "olga"]
  expect who_may(:rejected, each(:overturned, :thrown_out), :organizer) == ["cy", "olga"]
}

test "withdrawing a rejected report leaves 7 days to report the game" {
  (status, age) = (each(Status.waiting, Status.rejected), each(0h, 168h, 168h + 1ms, 480h))
  is_withdrawn = is_allowed("ann", status, at: now + age, db => {
    set_status(edit db, :withdrawn)
    record(edit db, "later", Decision { ..decision_by("ann", :withdrawn), at: now + age })
  })

  expect is_withdrawn == (status is :waiting or age <= 168h)
}

// Ann's game 1, if it's itself a correction.
fn corrected_report(played_at: Moment, rejected_time: Moment?) -> Report {
  Report {
    ..report_by("ann", "bo", played_at),
    correction: Correction { replaces_id: "0", first_id: "0", rejected_time },
  }
}

test "so does withdrawing its correction, by either one's time" {
  (age, rejected_age) = (each(0h, 168h, 168h + 1ms), each(0h, 168h, 168h + 1ms))
  report = corrected_report(now - age, now - rejected_age)
  status = each(Status.waiting, Status.rejected)
  expect is_allowed("ann", status, report: report, db => force(edit db, "ann", :withdrawn))
    == (max(age, rejected_age) <= 168h)
}

test "a correction doesn't forget a rejection" {
  (early, own, late) = (now - 9h, now - 5h, now - 2h)
  cases: [(Status, Moment?, Moment?)] = [
    (:waiting, none, none),
    (:waiting, late, late),
    (:rejected, none, own),
    (:rejected, early, early),
    (:rejected, late, own),
  ]
  times: [Moment?] = [none, early, own, late]
  for (status, carried, right) in cases {
    for rejected_time in times {
      correction = Correction { replaces_id: "1", first_id: "0", rejected_time }
      is_saved = is_allowed("ann", status, report: corrected_report(own, carried), db => {
        force(edit db, "ann", :replaced)
        db.games.put("2", Game { report: Report { ..correction_of_1(), correction } })
      })

      expect is_saved == (rejected_time == right)
    }
  }
}

test "a game is never reopened" {
  for to in Status.all {
    expect to is :withdrawn or who_may(:withdrawn, to).is_empty()
    expect to is :thrown_out or who_may(:thrown_out, to).is_empty()
    expect to is :replaced or who_may(:replaced, to).is_empty()
    expect to is :confirmed | :thrown_out or who_may(:confirmed, to).is_empty()
  }
}

test "each status can be followed by just these" {
  steps: [(Status, List<Status>)] = [
    (:waiting, [:rejected, :confirmed, :withdrawn, :thrown_out, :replaced]),
    (:rejected, [:confirmed, :overturned, :withdrawn, :thrown_out, :replaced]),
    (:confirmed, [:thrown_out]),
    (:overturned, [:thrown_out]),
  ]
  for (from, next) in steps {
    expect Status.all.filter(to => to != from and not who_may(from, to).is_empty()) == next
  }
}

test "each decision is recorded for good" {
  confirmed = Game { report: report_by("ann", "bo"), status: :confirmed }
  expect not is_allowed("bo", db => db.games.put("1", confirmed))
  expect not is_allowed("olga", db => db.decisions.remove(("1", "earlier")))
}

test "a decision adds just one record, and doesn't write over another" {
  id = each("again", "earlier")
  expect not is_allowed("bo", db => {
    force(edit db, "bo", :confirmed)
    record(edit db, id, decision_by("bo", :confirmed))
  })
}

// Returns whether Bo may confirm the game, and leave this as its record.
fn may_record(decision: Decision, owner: Str = "1") -> Bool {
  is_allowed("bo", db => {
    set_status(edit db, :confirmed)
    record(edit db, "later", decision, owner)
  })
}

test "a record says who decided what, and when" {
  truth = decision_by("bo", :confirmed)
  expect may_record(truth) and may_record(Decision { ..truth, reason: "Well played." })
  expect not may_record(Decision { ..truth, decider_id: "olga" })
  expect not may_record(Decision { ..truth, status: :rejected })
  expect not may_record(Decision { ..truth, at: now + each(-1ms, 1ms) })
  expect not may_record(truth, owner: "2")
}

test "nothing is recorded that wasn't decided" {
  expect not is_allowed(
    "bo",
    :confirmed,
    db => record(edit db, "later", decision_by("bo", :confirmed)),
  )
  stray = Private("2", decision_by("bo", :confirmed))
  expect not is_allowed("bo", db => db.decisions.put(("2", "later"), stray))
}

test "the store refuses a pair's second standing report for one moment" {
  status = each(Status.all)
  var db = State {}
  set_status(edit db, status)
  stands = status is not :withdrawn | :thrown_out | :replaced
  for (report, is_refused) in [
    (report_by("ann", "bo"), stands),
    (report_by("bo", "ann"), stands),
    (report_by("ann", "cy"), false),
    (report_by("ann", "bo", now - 1ms), false),
  ] {
    expect db.games.has_conflict("2", Game { report }) == is_refused
  }
}

test "a game's players exist" {
  expect not is_allowed("cy", db => db.games.put("2", Game { report: report_by("cy", "nobody") }))
  expect not is_allowed("olga", db => db.players.remove("bo"))
  expect is_allowed("olga", db => db.players.remove("cy"))
}
