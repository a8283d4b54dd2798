// A game as it's saved: what was reported, and what has been decided about it. What it paid isn't
// saved, since that changes if an earlier game is confirmed later. A whole match is one Game too,
// so it's decided and rated as one.
import time { Date }
import ../share/matches { BestOf }
import ../share/scoreline { Scoreline }

pub type Tally = Int where 0 <= it <= 99, "Enter a number from 0 to 99."
pub data Score { winner: Tally, loser: Tally } where winner > loser

// One player's points, and then the other's.
pub fn Score.from_side(self, has_won: Bool) -> (Tally, Tally) {
  if has_won { (@winner, @loser) } else { (@loser, @winner) }
}

// In `score`, the winner is this game's, and not the match's.
pub data MatchGame { reporter_won: Bool, score: Score? }

// A report is never edited, so a correction is a new one that says which it replaces. `first_id` is
// the report that was corrected first, which all of that game's corrections share. If any of the
// earlier ones was rejected, `rejected_time` is the earliest time of play that those gave.
pub data Correction { replaces_id: Text, first_id: Text, rejected_time: Moment? = none }

// `week` is the Monday of the week that it was played in, by the office's clocks. Only a single
// game can have a `score`, and only a match has `games`. A match was played at the time that it
// ended.
pub data Report {
  reporter_id: Text,
  opponent_id: Text,
  reporter_won: Bool,
  score: Score?,
  played_at: Moment,
  week: Date,
  reported_at: Moment,
  best_of: BestOf = 1,
  games: List<MatchGame> = [],
  correction: Correction? = none,
} where reporter_id != opponent_id and played_at <= reported_at

// The store's rules leave this to Report's `where`.
pub proof fn a_report_is_of_a_past_game_against_someone_else(report: Report) {
  claim report.played_at <= report.reported_at and report.opponent_id != report.reporter_id
}

// A game that's `overturned` counts, but for the player who was reported to have lost it. A
// report is `replaced` once its reporter has corrected it.
pub type Status = waiting | rejected | confirmed | overturned | withdrawn | thrown_out | replaced

pub fn Status.counts(self) -> Bool { self is :confirmed | :overturned }
pub fn Status.is_open(self) -> Bool { self is :waiting | :rejected }

// A standing report is one that counts, or still may.
pub fn Status.is_standing(self) -> Bool { @counts() or @is_open() }

pub data Game { report: Report, status: Status = :waiting }

// The id that a report shares with its corrections, given its own.
pub fn Game.first_id(self, id: Str) -> Text { @report.correction?.first_id else id }

// The earliest time of play in a report of this game that was rejected, if this one is open.
pub fn Game.rejected_time(self) -> Moment? {
  earlier = @report.correction?.rejected_time
  if @status is not :rejected { return earlier }
  min(@report.played_at, earlier else @report.played_at)
}

pub fn Game.has_player(self, id: Str) -> Bool {
  id == @report.reporter_id or id == @report.opponent_id
}

pub fn Game.other_player(self, id: Str) -> Text {
  if id == @report.reporter_id { @report.opponent_id } else { @report.reporter_id }
}

pub fn Game.winner_id(self) -> Text {
  reporter_won = if @status is :overturned {
    not @report.reporter_won
  } else {
    @report.reporter_won
  }

  if reporter_won { @report.reporter_id } else { @report.opponent_id }
}

pub fn Game.loser_id(self) -> Text { @other_player(@winner_id()) }

pub fn Game.score(self) -> Score? {
  if @status is :overturned { none } else { @report.score }
}

pub fn Game.scoreline(self) -> Scoreline {
  Report { reporter_won, score, best_of, games, .. } = @report
  if @status is :overturned { return Scoreline { best_of, figures: none } }
  if best_of == 1 {
    return Scoreline { best_of, figures: score?.from_side(has_won: true) }
  }

  won = games.count(game => game.reporter_won == reporter_won)
  Scoreline { best_of, figures: (won, games.size - won) }
}

// How many games a player is credited with, if this counts. An overturned match has none.
pub fn Game.games_won_by(self, id: Str) -> Int {
  if @report.best_of == 1 {
    return if id == @winner_id() { 1 } else { 0 }
  }

  if @status is :overturned { return 0 }
  is_reporter = id == @report.reporter_id
  @report.games.count(game => game.reporter_won == is_reporter)
}

pub type Reason = Text where it.char_count() <= 500, "Keep the reason to 500 characters."

// Who gave a game a new status, and why.
pub data Decision { status: Status, decider_id: Text, at: Moment, reason: Reason }
