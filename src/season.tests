// Plays a random season on the real server, beside the slow model. Unlike history.tests, this has
// the server's own ids, clock and disk, and its answers to what people try.
import calls { Edit, Seen }
import random { Rng }
import extra/data_table { Query }
import server/scenarios { power_loss, start, wait }
import ../share/actions { Action }
import ./account { signed_in }
import ./careers
import ./corrections
import ./decisions { Case }
import ./game { Status }
import ./games { ToDo }
import ./helpers { Colleague, colleague, organizer }
import ./main { play }
import ./model { Model, Reported, Seated, day_zero, random_wins }
import ./opponents
import ./people
import ./players { Profile }
import ./rankings
import ./reports { NewGame }
import ./results { EnteredGame }

const names: List<Text> = ["Ann", "Bo", "Olga", "Omar"]

fn is_organizer(seat: Int) -> Bool { seat >= 2 }

type Season { rng: Rng, colleagues: List<Colleague>, model: Model }

fn Season.new(seed: u32) -> Season {
  colleagues = List.filled_by(4, seat => {
    if is_organizer(seat) { organizer(names[seat]) } else { colleague(names[seat]) }
  })

  seated = List.filled_by(4, seat => Seated { id: colleagues[seat].id, name: names[seat] })
  Season { rng: random.new(seed), colleagues, model: Model { people: seated } }
}

fn Season.someone_here(edit self) -> Int {
  here = [0, 1, 2, 3].filter(seat => not @model.people[seat].has_left)
  here[@rng.below(here.size)]
}

// Games are played at 08:00 and reported after 09:00, so one from 14 days ago is too late.
fn Season.report(edit self, correcting: Reported? = none) {
  reporter = correcting?.reporter else @someone_here()
  opponent = correcting?.opponent else (reporter + 1 + @rng.below(3)) % 4
  reporter_won = @rng.below(2) == 0
  kept_day = if @rng.below(2) == 0 { correcting?.day } else { none }
  day = kept_day else @model.today - [-1, 0, 0, 0, 1, 1, 2, 3, 13, 14][@rng.below(10)]
  is_taken = @model.games.any(it => {
    it.day == day and it.is_between(reporter, opponent) and it.is_standing() and it != correcting
  })

  best_of = [1, 1, 3, 5, 7][@rng.below(5)]
  wins = random_wins(edit @rng, best_of, reporter_won)
  client = @colleagues[reporter].client
  new_game = NewGame {
    opponent_id: @colleagues[opponent].id,
    best_of,
    i_won: if best_of == 1 { reporter_won } else { none },
    games: wins.map(i_won => EnteredGame { i_won }),
    played_at: if kept_day is none { day_zero.start_of_day() + 24h * day + 8h } else { none },
    is_another_game: true,
  }

  call = match correcting {
    some(was) => Server.corrections.correct(was.id, new_game, kept_day is not none)
    none => Server.reports.add(new_game)
  }

  if correcting?.status is some(status) and status is not :waiting | :rejected {
    expect client.send(call) fails e and e.kind is :forbidden
    return
  }

  is_unchanged = correcting is some(was)
    and (was.day, was.reporter_won) == (day, reporter_won)
    and was.wins == wins

  if is_taken
      or is_unchanged
      or @model.today - day is not 0..=13
      or @model.people[opponent].has_left {
    expect client.send(call) fails e and e.kind is :invalid
    return
  }

  id = client.send(call)
  corrects = correcting?.id
  for edit game in @model.games {
    if game.id == corrects { game.status = :replaced }
  }

  @model.games.push(Reported { id, reporter, opponent, reporter_won, day, best_of, wins, corrects })
  if correcting is none and @rng.below(2) == 0 {
    @decide(opponent, @model.games.size - 1, :confirm)
  }
}

// NOTES.md's rules for deciding. Returns none if the action has to be refused. It's after 09:00, so
// a game from 7 days ago is over 168 hours old.
fn status_after(game: Reported, seat: Int, action: Action, model: Model) -> Status? {
  rejected = model.up_to(game).filter(it => it.was_rejected)
  is_in_time = rejected.is_empty() or (rejected + [game]).all(it => model.today - it.day < 7)
  is_referee = is_organizer(seat) and seat != game.reporter and seat != game.opponent
  match (action, game.status) {
    (:confirm, :waiting | :rejected) if seat == game.opponent or is_referee => :confirmed
    (:reject, :waiting) if seat == game.opponent => :rejected
    (:withdraw, :waiting | :rejected) if seat == game.reporter and is_in_time => :withdrawn
    (:overturn, :rejected) if is_referee => :overturned
    (:throw_out, :waiting | :rejected | :confirmed | :overturned) if is_referee => :thrown_out
    else => none
  }
}

fn Season.decide(edit self, seat: Int, index: Int, action: Action) {
  expected = status_after(@model.games[index], seat, action, @model)
  edit game = @model.games[index]
  call =
    Server.decisions.decide(Seen.of(Case { id: game.id, status: game.status }), action, "Because.")
  if expected is some(status) {
    @colleagues[seat].client.send(call)
    game.status = status
    if status is :rejected { game.was_rejected = true }
  } else {
    expect @colleagues[seat].client.send(call) fails e
      and e.kind == if may_see(game, seat) { :forbidden } else { :not_found }
  }
}

fn may_see(game: Reported, seat: Int) -> Bool {
  game.status is :confirmed | :overturned
    or is_organizer(seat)
    or seat == game.reporter
    or seat == game.opponent
}

// The opponent may reject a game and its reporter may correct it or back down, and then anyone
// tries anything.
fn Season.argue(edit self) {
  if @model.games.is_empty() { return }
  var index = @rng.below(@model.games.size)
  (reporter, opponent) = (@model.games[index].reporter, @model.games[index].opponent)
  for _ in 0..3 {
    if @rng.below(2) == 0 and not @model.people[opponent].has_left {
      @decide(opponent, index, :reject)
    }

    if @rng.below(2) == 0 or @model.people[reporter].has_left { break }
    @report(correcting: copy @model.games[index])
    if @model.games.last()?.corrects == @model.games[index].id { index = @model.games.size - 1 }
  }

  if @rng.below(3) == 0 and not @model.people[reporter].has_left {
    @decide(reporter, index, :withdraw)
  }

  for _ in 0..3 {
    (seat, action) = (@someone_here(), Action.all[@rng.below(Action.all.size)])
    @decide(seat, index, action)
  }
}

fn Season.start_or_end_a_break(edit self) {
  seat = @someone_here()
  edit person = @model.people[seat]
  was = Profile { name: person.name, is_on_break: person.is_on_break }
  person.is_on_break = not person.is_on_break
  change = Edit.of(was, Profile { ..was, is_on_break: person.is_on_break })
  _ = @colleagues[seat].client.send(Server.players.change_profile(change))
}

fn Season.disable_or_enable(edit self, seat: Int) {
  edit person = @model.people[seat]
  person.has_left = not person.has_left
  @colleagues[2].client.send(Server.people.set_disabled(person.id, person.has_left))
  if not person.has_left { @colleagues[seat].client = signed_in(person.name) }
}

fn Season.let_three_days_pass(edit self) {
  wait(24h * 3)
  @model.today += 3

  // A session lasts for 30 days.
  if @model.today % 27 != 0 { return }
  for seat, person in @model.people {
    if not person.has_left { @colleagues[seat].client = signed_in(person.name) }
  }
}

fn Season.take_a_step(edit self) {
  match @rng.below(20) {
    0..=9 => @report()
    10..=15 => @argue()
    16 => @start_or_end_a_break()
    17 => @disable_or_enable(1)
    18 => {
      power_loss()
      start([])
    }
    else => @let_three_days_pass()
  }
}

fn Season.expect_figures_for(self, seat: Int) {
  Colleague { client, id } = @colleagues[seat]
  expect client.send(Server.rankings.list()) == @model.rankings()
  expect client.send(Server.opponents.outlook()) == @model.outlook(seat)
  expect client.send(Server.careers.one(id)) == @model.career(seat)

  listed = client.send(Server.games.list(none, Query { page_size: 100 })).rows.reversed()
  visible = @model.games.filter(it => may_see(it, seat)).sorted_by(it => it.day)
  expect listed.map(it => (it.id, it.status)) == visible.map(it => (it.id, it.status))
  expect listed.filter(it => it.status.counts()).map(it => (it.winner.id, it.loser.id, it.points))
    == @model.paid().map(it => (@colleagues[it.winner].id, @colleagues[it.loser].id, it.points))
}

fn Season.expect_open_reports_for(self, seat: Int) {
  client = @colleagues[seat].client
  open = @model.games.filter(it => it.status is :waiting | :rejected).sorted_by(it => it.day)
  mine = open.filter(it => seat == it.reporter or seat == it.opponent)
  others = open.filter(it => is_organizer(seat) and not mine.has(it))
  expect client.send(Server.games.my_open()).map(it => it.game.id) == mine.map(it => it.id)
  if is_organizer(seat) {
    expect client.send(Server.games.to_referee()).map(it => it.game.id) == others.map(it => it.id)
  }

  expect client.send(Server.games.to_do()) == ToDo {
    to_answer: mine.count(it => it.status is :waiting and seat == it.opponent),
    to_settle: others.count(it => it.status is :rejected),
  }
}

fn Season.expect_notices_for(self, seat: Int) {
  standing = @model.games.filter(it => it.is_standing())
  dropped = @model.games.filter(it => it.status is :withdrawn).flat_map(last => {
    rejected = @model.up_to(last).filter(it => it.was_rejected)
    rejected.filter(game => rejected.last_where(it => it.day == game.day) == game)
  })

  due = @model.games.filter(game => {
    game.opponent == seat
      and dropped.has(game)
      and @model.today - game.day < 14
      and not standing.any(it => it.day == game.day and it.is_between(game.reporter, seat))
  })

  expect @colleagues[seat].notice_ids() == due.sorted_by(it => it.day).map(it => it.id)
}

test "through a random season, the server answers as the slow model does" (seed: u32)
    with scenarios {
  set_time_limit(2m)
  play(() => {
    var season = Season(seed)
    for _ in 0..60 {
      season.take_a_step()
      viewer = season.someone_here()
      season.expect_figures_for(viewer)
      season.expect_open_reports_for(viewer)
      season.expect_notices_for(viewer)
    }
  })
}
