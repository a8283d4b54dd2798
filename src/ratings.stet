// Everyone's rating after some games. Only `record` changes one, so its claims say all that can
// happen to a rating.
import time { Date }
import ../share/points { Points, starting_rating }

// A week is known by its Monday.
pub data Win { winner_id: Text, loser_id: Text, week: Date } where winner_id != loser_id

// What a win pays, and what that was worked out from. The ratings are those from before the game.
pub type Price {
  pub readonly points: Points,
  pub readonly winner_rating: Int,
  pub readonly loser_rating: Int,
  pub readonly rematches: Size,
}
  claim @points == points_for(@winner_rating, @loser_rating, @rematches)

fn points_for(winner_rating: Int, loser_rating: Int, rematches: Size) -> Points {
  points.for_win(loser_rating - winner_rating, rematches)
}

// Two people in one week, whichever of them won.
data Pairing { week: Date, first_id: Text, second_id: Text }

fn Pairing.new(week: Date, one_id: Str, other_id: Str) -> Pairing {
  claim result.week == week
  claim (result.first_id == one_id and result.second_id == other_id)
    or (result.first_id == other_id and result.second_id == one_id)

  if one_id < other_id {
    Pairing { week, first_id: one_id, second_id: other_id }
  } else {
    Pairing { week, first_id: other_id, second_id: one_id }
  }
}

pub type Ratings { gains: Map<Text, Int> = Map(), meetings: Map<Pairing, Size> = Map() }
  // No point is ever made or lost.
  claim @gains.values().sum() == 0

pub fn Ratings.new() -> Ratings { Ratings {} }

pub fn Ratings.rating(self, id: Str) -> Int { starting_rating + (@gains.get(id) else 0) }

pub fn Ratings.games_between(self, week: Date, one_id: Str, other_id: Str) -> Size {
  @meetings.get(Pairing(week, one_id, other_id)) else 0
}

// What this win would pay if it came next.
pub fn Ratings.price(self, win: Win) -> Price {
  // This carries what's proved in share/points.stet over to real games.
  claim result.points == points.for_win(
    @rating(win.loser_id) - @rating(win.winner_id),
    @games_between(win.week, win.winner_id, win.loser_id),
  )

  (winner_rating, loser_rating) = (@rating(win.winner_id), @rating(win.loser_id))
  rematches = @games_between(win.week, win.winner_id, win.loser_id)
  Price {
    points: points.for_win(loser_rating - winner_rating, rematches),
    winner_rating,
    loser_rating,
    rematches,
  }
}

pub fn Ratings.record(edit self, win: Win) -> Price {
  // A game pays the price that was quoted for it.
  claim result == (old self).price(win)

  // The winner gains exactly what the loser gives up, and nobody else moves.
  claim @rating(win.winner_id) == (old self).rating(win.winner_id) + result.points
  claim @rating(win.loser_id) == (old self).rating(win.loser_id) - result.points
  claim every id: Text {
    id == win.winner_id or id == win.loser_id or @rating(id) == (old self).rating(id)
  }

  // It makes their next game that week a rematch, whoever wins it, and makes no other game one.
  claim @games_between(win.week, win.winner_id, win.loser_id) == result.rematches + 1
  claim @games_between(win.week, win.loser_id, win.winner_id) == result.rematches + 1
  claim every pairing: Pairing {
    pairing == Pairing(win.week, win.winner_id, win.loser_id)
      or @meetings.get(pairing) == (old @meetings).get(pairing)
  }

  paid = @price(win)
  @gains.get_or_insert(win.winner_id, 0) += paid.points
  @gains.get_or_insert(win.loser_id, 0) -= paid.points
  @meetings[Pairing(win.week, win.winner_id, win.loser_id)] = paid.rematches + 1
  paid
}

// However the ratings came about, the favorite never stands to gain more than they stand to lose.
pub proof fn the_favorite_risks_more(ratings: Ratings, expected: Win) {
  require ratings.rating(expected.winner_id) >= ratings.rating(expected.loser_id)
  claim ratings.price(expected).points
    <= ratings.price(Win {
      ..expected,
      winner_id: expected.loser_id,
      loser_id: expected.winner_id,
    }).points
}

// One colleague is never an endless supply of points.
pub proof fn a_sixth_game_pays_nothing(ratings: Ratings, win: Win) {
  require ratings.games_between(win.week, win.winner_id, win.loser_id) >= 5
  claim ratings.price(win).points == 0
}
