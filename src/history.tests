import random
import time
import server/backend
import ../share/matches { BestOf }
import ./careers
import ./game { MatchGame, Report, Status }
import ./model { Model, Reported, Seated, day_zero, random_wins }
import ./opponents
import ./rankings
import ./state { Player }

type Seat = Int where 0 <= it <= 3
type Step = Int where 1 <= it <= 3
type Day = Int where 0 <= it <= 15

// Four players and sixteen moments make for many rematches and ties.
data Drawn {
  reporter: Seat,
  step: Step,
  reporter_won: Bool,
  best_of: BestOf,
  day: Day,
  status: Status,
}

// It's the day of the latest game, so that this week has some.
fn model_of(drawn: [Drawn], on_break: Int?, left: Int?) -> Model {
  people = List.filled_by(4, seat => Seated {
    id: "{9 - seat}",  // so that the order of ids isn't that of names
    name: ["Ann", "bo", "Cy", "Di"][seat],
    is_on_break: on_break == seat,
    has_left: left == seat,
  })

  var rng = random.new(u32(drawn.size))
  games = List.filled_by(drawn.size, i => {
    Drawn { reporter, step, reporter_won, best_of, day, status } = drawn[i]
    Reported {
      id: i.zero_pad(6),
      reporter,
      opponent: (reporter + step) % 4,
      reporter_won,
      day,
      best_of,
      wins: random_wins(edit rng, best_of, reporter_won),
      status,
    }
  })

  Model { people, games, today: games.map(it => it.day).max() else 0 }
}

fn start_of(day: Int) -> Moment { day_zero.start_of_day() + 24h * day }

fn saved(model: Model) -> State {
  var db = State {}
  for Seated { id, name, is_on_break, has_left } in model.people {
    db.players.insert(id, Player { name, is_on_break, has_left })
  }

  for game in model.games {
    played_at = start_of(game.day)
    report = Report {
      reporter_id: model.people[game.reporter].id,
      opponent_id: model.people[game.opponent].id,
      reporter_won: game.reporter_won,
      score: none,
      played_at,
      week: time.date(played_at).monday(),
      reported_at: played_at,
      best_of: game.best_of,
      games: game.wins.map(reporter_won => MatchGame { reporter_won, score: none }),
    }

    db.games.insert(game.id, Game { report, status: game.status })
  }

  db
}

fn expect_figures_of(model: Model) {
  (db, now) = (saved(model), start_of(model.today))
  counted = History(db).games.filter(it => it.game.status.counts())
  expect counted.map(it => (it.id, Int(it.price.points)))
    == model.paid().map(it => (it.id, it.points))
  for seat, person in model.people {
    user = backend.fake_user(person.id)
    expect rankings.list(user, db, now) == model.rankings()
    expect opponents.outlook(user, db, now) == model.outlook(seat)
    expect careers.one(user, db, now, person.id) == model.career(seat)
  }
}

test "ratings, ranks, stakes and careers are those of a slow model" (
  drawn: List<Drawn>,
  on_break: Seat?,
  left: Seat?,
) {
  expect_figures_of(model_of(drawn, on_break, left))
}

// Generated lists are too short to reach a sixth game in a week.
test "a busy season's figures are those of the slow model" (seed: u32) {
  var rng = random.new(seed)
  drawn = List.filled_by(120, _ => Drawn {
    reporter: rng.below(4),
    step: 1 + rng.below(3),
    reporter_won: rng.below(2) == 0,
    best_of: [1, 1, 3, 5, 7][rng.below(5)],
    day: rng.below(14),
    status: if rng.below(2) == 0 { :confirmed } else { Status.all[rng.below(Status.all.size)] },
  })

  expect_figures_of(model_of(drawn, on_break: none, left: none))
}
