// The words in which claims about ratings are written. They follow NOTES.md and call none of the
// code's helpers, so that a slip in one of those breaks a proof. None of this ever runs.
import time { Date }
import ../share/scoreline { Scoreline }
import ./game { Game, Report }
import ./history { PricedGame }

pub spec fn counts(game: Game) -> Bool { game.status is :confirmed | :overturned }

spec fn goes_to_reporter(game: Game) -> Bool {
  game.report.reporter_won != (game.status is :overturned)
}

pub spec fn winner(game: Game) -> Text {
  if goes_to_reporter(game) { game.report.reporter_id } else { game.report.opponent_id }
}

pub spec fn loser(game: Game) -> Text {
  if goes_to_reporter(game) { game.report.opponent_id } else { game.report.reporter_id }
}

pub spec fn has_won(game: Game, id: Str) -> Bool { counts(game) and id == winner(game) }
pub spec fn has_lost(game: Game, id: Str) -> Bool { counts(game) and id == loser(game) }
pub spec fn has_played(game: Game, id: Str) -> Bool { has_won(game, id) or has_lost(game, id) }

pub spec fn is_scoreline_of(scoreline: Scoreline, game: Game) -> Bool {
  Report { score, best_of, games, .. } = game.report
  (won, lost) = (games.count(it => it.reporter_won), games.count(it => not it.reporter_won))
  if scoreline.best_of != best_of { return false }
  if game.status is :overturned { return scoreline.figures is none }
  if best_of == 1 {
    return scoreline.figures?.0 == score?.winner and scoreline.figures?.1 == score?.loser
  }

  scoreline.figures is some(tally)
    and tally == (if game.report.reporter_won { (won, lost) } else { (lost, won) })
}

pub spec fn games_of(games: [PricedGame], id: Str) -> [PricedGame] {
  games.filter(priced => has_played(priced.game, id))
}

pub spec fn gain(priced: PricedGame, id: Str) -> Int {
  if has_won(priced.game, id) { return priced.price.points }
  if has_lost(priced.game, id) { -priced.price.points } else { 0 }
}

pub spec fn rating(games: [PricedGame], id: Str) -> Int {
  1000 + games.sum(priced => gain(priced, id))
}

pub spec fn wins(games: [PricedGame], id: Str) -> Int {
  games.count(priced => has_won(priced.game, id))
}

pub spec fn losses(games: [PricedGame], id: Str) -> Int {
  games.count(priced => has_lost(priced.game, id))
}

pub spec fn wins_over(games: [PricedGame], id: Str, other_id: Str) -> Int {
  games.count(priced => has_won(priced.game, id) and has_lost(priced.game, other_id))
}

// The games in one report that a player has won, or else lost: a single game that counts, or those
// of a confirmed match.
pub spec fn games_in(game: Game, id: Str, are_won: Bool) -> Int {
  Report { reporter_id, best_of, games, .. } = game.report
  if not has_played(game, id) { return 0 }
  if best_of == 1 {
    return if has_won(game, id) == are_won { 1 } else { 0 }
  }

  if game.status is not :confirmed { return 0 }
  went_to_reporter = (id == reporter_id) == are_won
  games.count(it => it.reporter_won == went_to_reporter)
}

pub spec fn games_in_all(games: [PricedGame], id: Str, are_won: Bool) -> Int {
  games.sum(priced => games_in(priced.game, id, are_won))
}

pub spec fn games_against(games: [PricedGame], id: Str, other_id: Str, are_won: Bool) -> Int {
  games.sum(priced => {
    if is_between(priced.game, id, other_id) { games_in(priced.game, id, are_won) } else { 0 }
  })
}

pub spec fn gain_from(games: [PricedGame], id: Str, other_id: Str) -> Int {
  games.sum(priced => if is_between(priced.game, id, other_id) { gain(priced, id) } else { 0 })
}

pub spec fn week_gain(games: [PricedGame], week: Date, id: Str) -> Int {
  games.sum(priced => if priced.game.report.week == week { gain(priced, id) } else { 0 })
}

// How many games that count these two played in that week.
pub spec fn meetings(games: [PricedGame], week: Date, one_id: Str, other_id: Str) -> Int {
  games.count(
    priced => priced.game.report.week == week and is_between(priced.game, one_id, other_id)
  )
}

pub spec fn is_between(game: Game, one_id: Str, other_id: Str) -> Bool {
  (has_won(game, one_id) and has_lost(game, other_id))
    or (has_won(game, other_id) and has_lost(game, one_id))
}

pub spec fn open_reports(games: [PricedGame], week: Date, one_id: Str, other_id: Str) -> Int {
  games.count(priced => {
    Game { report, status } = priced.game
    status is :waiting | :rejected
      and report.week == week
      and ((report.reporter_id == one_id and report.opponent_id == other_id)
        or (report.reporter_id == other_id and report.opponent_id == one_id))
  })
}
