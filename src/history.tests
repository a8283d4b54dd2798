import time
import ./game { Report, Status }

type Seat = Int where 0 <= it <= 3
type Step = Int where 1 <= it <= 3
type Day = Int where 0 <= it <= 15

// Four players and sixteen moments make for many rematches and ties.
data Drawn { reporter: Seat, step: Step, reporter_won: Bool, day: Day, status: Status }

fn Drawn.opponent(self) -> Int { (@reporter + @step) % 4 }

const monday = time.Date { year: 2027, month: 3, day: 1 }

fn Drawn.game(self) -> Game {
  played_at = monday.start_of_day() + 24h * @day
  report = Report {
    reporter_id: "{@reporter}",
    opponent_id: "{@opponent()}",
    reporter_won: @reporter_won,
    score: none,
    played_at,
    week: time.date(played_at).monday(),
    reported_at: played_at,
  }

  Game { report, status: @status }
}

// This follows the words of NOTES.md, and shares no code with what it checks.
fn slow_ratings(reported: [Drawn]) -> List<Int> {
  var ratings = List.filled(4, 1000), met = List<(Int, Int, Int)>()
  for drawn in reported.sorted_by(it => it.day) {
    if drawn.status is not :confirmed | :overturned { continue }
    (winner, loser) = if drawn.reporter_won == (drawn.status is :confirmed) {
      (Int(drawn.reporter), drawn.opponent())
    } else {
      (drawn.opponent(), Int(drawn.reporter))
    }

    elo = 32.0 / (1.0 + F64(10).pow(F64(ratings[winner] - ratings[loser]) / 400.0))
    var amount = elo.round().to_int_clamped(1, 31)
    meeting = (drawn.day / 7, min(winner, loser), max(winner, loser))
    for earlier in met {
      if earlier == meeting { amount = amount / 2 }
    }

    met.push(meeting)
    ratings[winner] += amount
    ratings[loser] -= amount
  }

  ratings
}

test "the ratings are those of a slow model" (reported: List<Drawn>) {
  var db = State {}
  for i, drawn in reported { db.games.insert(i.zero_pad(6), drawn.game()) }
  history = History(db)
  expect ["0", "1", "2", "3"].map(id => history.ratings.rating(id)) == slow_ratings(reported)
}
