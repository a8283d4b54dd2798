// A slow model of every figure that people see. It follows the words of NOTES.md, and shares only
// types with the code that it checks. A player is known by their seat, which is their place in
// `people`.
import random { Rng }
import time { Date }
import ./careers { Career, Rival }
import ./game { Status }
import ./opponents { Opponent, Outlook }
import ./rankings { Standing }

// Days are counted from this Monday, on which scenes start.
pub const day_zero = Date { year: 2027, month: 3, day: 1 }

pub data Seated { id: Text, name: Text, is_on_break: Bool = false, has_left: Bool = false }

// All of a day's games are played at the same moment. For a match, `wins` says whether its reporter
// won each of its games. A correction has the id of the report that it `corrects`.
pub data Reported {
  id: Text,
  reporter: Int,
  opponent: Int,
  reporter_won: Bool,
  day: Int,
  best_of: Int = 1,
  wins: List<Bool> = [],
  status: Status = :waiting,
  was_rejected: Bool = false,
  corrects: Text? = none,
}

pub fn Reported.is_standing(self) -> Bool { @status is not :withdrawn | :thrown_out | :replaced }

pub fn Reported.is_between(self, one: Int, other: Int) -> Bool {
  (@reporter, @opponent) == (one, other) or (@reporter, @opponent) == (other, one)
}

// Returns the `wins` of a random match that has this length and winner.
pub fn random_wins(edit rng: Rng, best_of: Int, reporter_won: Bool) -> List<Bool> {
  if best_of == 1 { return [] }
  it_takes = (best_of + 1) / 2
  var wins = List.filled(it_takes, reporter_won)
  for _ in 0..rng.below(it_takes) { wins.insert(rng.below(wins.size), not reporter_won) }
  wins
}

// `people` are in the order of their names, and `games` in the order reported.
pub data Model { people: List<Seated>, games: List<Reported> = [], today: Int = 0 }

// A report, after all those that it corrects.
pub fn Model.up_to(self, game: Reported) -> List<Reported> {
  earlier = @games.first_where(it => it.id == game.corrects) else return [game]
  @up_to(earlier) + [game]
}

// A game or a match that counts. `game_winners` has a seat for each game that goes on the record.
pub data Paid { id: Text, winner: Int, loser: Int, week: Int, points: Int, game_winners: List<Int> }

fn week_of(day: Int) -> Int { day.floor_div(7) }
fn Paid.has(self, seat: Int) -> Bool { @winner == seat or @loser == seat }

fn net(games: [Paid], seat: Int) -> Int {
  games.filter(it => it.winner == seat).sum(it => it.points)
    - games.filter(it => it.loser == seat).sum(it => it.points)
}

pub fn Model.paid(self) -> List<Paid> {
  var paid = List<Paid>()
  for game in @games.sorted_by(it => it.day) {
    if game.status is not :confirmed | :overturned { continue }
    (winner, loser) = if game.reporter_won == (game.status is :confirmed) {
      (game.reporter, game.opponent)
    } else {
      (game.opponent, game.reporter)
    }

    elo = 32.0 / (1.0 + F64(10).pow(F64(net(paid, winner) - net(paid, loser)) / 400.0))
    var points = elo.round().to_int_clamped(1, 31)
    week = week_of(game.day)
    for earlier in paid {
      if earlier.week == week and earlier.has(winner) and earlier.has(loser) { points = points / 2 }
    }

    game_winners: List<Int> = match (game.best_of, game.status) {
      (1, _) => [winner]
      (_, :confirmed) => game.wins.map(won => if won { game.reporter } else { game.opponent })
      else => []
    }

    paid.push(Paid { id: game.id, winner, loser, week, points, game_winners })
  }

  paid
}

fn Model.seats(self) -> List<Int> { List.filled_by(@people.size, seat => seat) }

fn Model.best_first(self, paid: [Paid]) -> List<Int> {
  @seats().sorted_by(seat => -net(paid, seat))
}

fn Model.standing(self, paid: [Paid], seat: Int) -> Standing {
  ranked =
    @best_first(paid).filter(it => not @people[it].has_left and paid.any(game => game.has(it)))
  first_level = ranked.find_where(other => net(paid, other) == net(paid, seat))
  played = paid.filter(it => it.has(seat))
  this_week = played.filter(it => it.week == week_of(@today))
  Standing {
    id: @people[seat].id,
    name: @people[seat].name,
    rating: 1000 + net(paid, seat),
    has_left: @people[seat].has_left,
    rank: if ranked.has(seat) { first_level.map(place => place + 1) } else { none },
    wins: played.count(it => it.winner == seat),
    losses: played.count(it => it.loser == seat),
    form: played[max(played.size - 5, 0)..].map(it => it.winner == seat),
    week_change: net(this_week, seat),
    week_opponents: @seats().count(other => other != seat and this_week.any(it => it.has(other))),
  }
}

pub fn Model.rankings(self) -> List<Standing> {
  paid = @paid()
  @best_first(paid).map(seat => @standing(paid, seat)).filter(it => it.rank is not none)
}

pub fn Model.outlook(self, seat: Int) -> Outlook {
  paid = @paid()
  opponents = @best_first(paid)
    .filter(
      other => other != seat and not @people[other].has_left and not @people[other].is_on_break
    )
    .map(other => @opponent(paid, seat, other))

  Outlook {
    week: day_zero.plus_days(7 * week_of(@today)) else never,
    me: @standing(paid, seat),
    opponents: opponents.sorted_by(it => -it.gain),
  }
}

fn Model.opponent(self, paid: [Paid], seat: Int, other: Int) -> Opponent {
  between = paid.filter(it => it.has(seat) and it.has(other))
  open = @games.filter(it => it.is_between(seat, other) and it.status is :waiting | :rejected)
  Opponent {
    id: @people[other].id,
    name: @people[other].name,
    rating: 1000 + net(paid, other),
    gain: @stake(seat, other),
    loss: @stake(other, seat),
    rematches: between.count(it => it.week == week_of(@today)),
    unconfirmed: open.count(it => week_of(it.day) == week_of(@today)),
    wins: between.count(it => it.winner == seat),
    losses: between.count(it => it.loser == seat),
  }
}

// A stake is found by playing the game, and seeing what moves.
fn Model.stake(self, winner: Int, loser: Int) -> Int {
  game = Reported {
    id: "",
    reporter: winner,
    opponent: loser,
    reporter_won: true,
    day: @today,
    status: :confirmed,
  }

  net(Model { ..self, games: @games + [game] }.paid(), winner) - net(@paid(), winner)
}

pub fn Model.career(self, seat: Int) -> Career {
  paid = @paid()
  played = paid.filter(it => it.has(seat))
  var rivals = List<Rival>()
  for other in Set.of(played.map(it => if it.winner == seat { it.loser } else { it.winner })) {
    between = played.filter(it => it.has(other))
    rivals.push(Rival {
      id: @people[other].id,
      name: @people[other].name,
      wins: between.count(it => it.winner == seat),
      losses: between.count(it => it.loser == seat),
      games_won: between.flat_map(it => it.game_winners).count(it => it == seat),
      games_lost: between.flat_map(it => it.game_winners).count(it => it == other),
      points: net(between, seat),
    })
  }

  Career {
    standing: @standing(paid, seat),
    games_won: played.flat_map(it => it.game_winners).count(it => it == seat),
    games_lost: played.flat_map(it => it.game_winners).count(it => it != seat),
    ratings: List.filled_by(played.size + 1, count => 1000 + net(played[..count], seat)),
    rivals: rivals.sorted_by(it => -(it.wins + it.losses)),
  }
}
