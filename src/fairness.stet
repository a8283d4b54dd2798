// Harms that no run of games may do to a player. These are worded from the players' side, and don't
// say how points are worked out.
import time { Date }
import ./game { Game, Report }
import ./history { History, PricedGame, is_priced_after }
import ./ledger
import ./ratings { Win }

// Nobody's rating can be moved by a report that's waiting, rejected, withdrawn, replaced or thrown
// out.
pub proof fn only_the_games_that_count_matter(one: History, other: History, id: Text) {
  require counted(one.games) == counted(other.games)
  claim one.ratings.rating(id) == other.ratings.rating(id)

  same_games_leave_the_same(one.games, other.games)
}

// Nobody gains or loses by playing a match, or by how its games went. Put a single game with the
// same winner and time in each match's place, and every rating is the same after every game.
pub proof fn a_match_moves_what_a_single_game_would(
  real: History,
  singles: History,
  count: Size,
  id: Text,
) {
  require count <= real.games.size == singles.games.size
  require every i, priced in real.games { is_single_for(singles.games[i].game, priced.game) }
  claim ledger.rating(real.games[..count], id) == ledger.rating(singles.games[..count], id)

  singles_leave_the_same(real.games[..count], singles.games[..count])
}

// Nobody is misled by a stake. If that game is the next to count, it moves just what was quoted.
pub proof fn the_next_game_moves_its_stake(before: History, after: History, win: Win) {
  spec last = after.games.size - 1

  require last >= 0 and counted(after.games[..last]) == counted(before.games)
  require after.games[last].game.report.week == win.week
  require ledger.has_won(after.games[last].game, win.winner_id)
  require ledger.has_lost(after.games[last].game, win.loser_id)

  spec stake = before.ratings.price(win).points
  claim after.ratings.rating(win.winner_id) == before.ratings.rating(win.winner_id) + stake
  claim after.ratings.rating(win.loser_id) == before.ratings.rating(win.loser_id) - stake

  same_games_leave_the_same(before.games, after.games[..last])
}

// However often two people play in a week, and whatever else happens, little changes hands.
pub proof fn a_pair_moves_at_most_57_points_a_week(
  history: History,
  week: Date,
  one_id: Text,
  other_id: Text,
) {
  claim moved(history.games, week, one_id, other_id) <= 57

  each_meeting_adds_less(history.games, week, one_id, other_id)
}

spec fn counted(games: [PricedGame]) -> [Game] {
  games.filter(priced => ledger.counts(priced.game)).map(priced => priced.game)
}

spec fn is_single_for(single: Game, game: Game) -> Bool {
  single.status == game.status
    and single.report == (Report { ..game.report, best_of: 1, games: [] })
}

spec fn moved(games: [PricedGame], week: Date, one_id: Str, other_id: Str) -> Int {
  games.sum(priced => {
    if priced.game.report.week == week and ledger.is_between(priced.game, one_id, other_id) {
      priced.price.points
    } else {
      0
    }
  })
}

// ## The proofs, which take off one game at a time

spec fn are_priced(games: [PricedGame]) -> Bool {
  every i, priced in games { is_priced_after(priced, games[..i]) }
}

proof fn same_games_leave_the_same(one: [PricedGame], other: [PricedGame]) {
  require are_priced(one) and are_priced(other) and counted(one) == counted(other)
  claim every id: Text { ledger.rating(one, id) == ledger.rating(other, id) }
  claim every win: Win {
    ledger.meetings(one, win.week, win.winner_id, win.loser_id)
      == ledger.meetings(other, win.week, win.winner_id, win.loser_id)
  }

  decreases one.size + other.size

  if one.size > 0 and not ledger.counts(one[one.size - 1].game) {
    same_games_leave_the_same(one[..one.size - 1], other)
  } else if other.size > 0 and not ledger.counts(other[other.size - 1].game) {
    same_games_leave_the_same(one, other[..other.size - 1])
  } else if one.size > 0 and other.size > 0 {
    same_games_leave_the_same(one[..one.size - 1], other[..other.size - 1])
  }
}

proof fn singles_leave_the_same(real: [PricedGame], singles: [PricedGame]) {
  require are_priced(real) and are_priced(singles) and real.size == singles.size
  require every i, priced in real { is_single_for(singles[i].game, priced.game) }
  claim every id: Text { ledger.rating(real, id) == ledger.rating(singles, id) }
  claim every win: Win {
    ledger.meetings(real, win.week, win.winner_id, win.loser_id)
      == ledger.meetings(singles, win.week, win.winner_id, win.loser_id)
  }

  if real.size > 0 {
    singles_leave_the_same(real[..real.size - 1], singles[..singles.size - 1])
  }
}

proof fn each_meeting_adds_less(games: [PricedGame], week: Date, one_id: Text, other_id: Text) {
  require are_priced(games)
  claim moved(games, week, one_id, other_id)
    <= most_after(ledger.meetings(games, week, one_id, other_id))

  if games.size > 0 {
    each_meeting_adds_less(games[..games.size - 1], week, one_id, other_id)
  }
}

spec fn most_after(meetings: Int) -> Int {
  match meetings {
    0 => 0
    1 => 31
    2 => 31 + 15
    3 => 31 + 15 + 7
    4 => 31 + 15 + 7 + 3
    else => 31 + 15 + 7 + 3 + 1
  }
}
