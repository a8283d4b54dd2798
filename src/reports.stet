// Reporting a single game or a match.
import calls
import server/backend { Tx }
import ../share/direction { isolated }
import ../share/matches { BestOf }
import ../share/reporting { days_to_report, reports_per_day }
import ./game { Game, MatchGame, Report, Score, Tally }
import ./ledger
import ./near
import ./office
import ./players
import ./results { EnteredGame }
import ./state { State }
import ./warnings

// A game from its reporter's side. One that has no `played_at` has just been played. A single game
// has `i_won` and any scores, and a match has `games` in their place.
pub data NewGame {
  opponent_id: Text,
  best_of: Int = 1,
  i_won: Bool? = none,
  my_score: Tally? = none,
  their_score: Tally? = none,
  games: List<EnteredGame> = [],
  played_at: Moment? = none,
  is_another_game: Bool = false,
}

// Returns the new game's id.
export mutation add(edit db: State, edit tx: Tx, new_game: NewGame) -> Text {
  spec is_fit = is_fit_to_save(new_game, old db, old tx.user_id, old tx.now, none)
  claim if succeeds { is_fit }
  claim if is_fit {
    succeeds
      == (new_game.is_another_game
        or not is_owed_a_warning(new_game, old db, old tx.user_id, old tx.now, none))
  }

  // What's saved is what was sent.
  claim if succeeds { db.games.differs_only_at(old db.games, result) }
  claim if succeeds {
    db.games.row(result) is some(saved) and says_the_same(saved.report, new_game, old tx.now)
  }

  report = checked_report(db, tx, new_game)
  id = tx.new_id()
  db.games.insert(id, Game { report })
  id
}

// A correction has to differ from the report that it's `replacing`, and isn't taken for its
// duplicate.
pub fn checked_report(db: State, tx: Tx, new_game: NewGame, replacing: Game? = none) -> Report {
  claim succeeds == is_acceptable(new_game, db, tx.user_id, tx.now, replacing)
  claim if succeeds { says_the_same(result, new_game, tx.now) }

  played_at = new_game.played_at else tx.now
  check_daily_limit(db, tx.user_id, tx.now)
  check_opponent(db, tx.user_id, new_game.opponent_id)
  check_time(played_at, tx.now)
  best_of = BestOf.of(new_game.best_of)
    else fail calls.invalid("A match is a best of 3, 5 or 7.", field: "best_of")

  (reporter_won, score, games) = checked_result(new_game, best_of)
  report = Report {
    reporter_id: tx.user_id,
    opponent_id: new_game.opponent_id,
    reporter_won,
    score,
    played_at,
    week: office.week_of(db, played_at),
    reported_at: tx.now,
    best_of,
    games,
  }

  proof warning_is_owed_for_what_is_alike(new_game, report, db, tx.now, replacing)
  if replacing is some(was) { check_changed(was.report, report) }
  check_slot_is_free(db, report, replacing)
  if not new_game.is_another_game { warnings.check_not_duplicate(db, report, replacing) }
  report
}

fn check_changed(was: Report, report: Report) {
  Report { opponent_id, reporter_won, score, played_at, best_of, games, .. } = report
  is_unchanged = (was.opponent_id, was.played_at, was.best_of) == (opponent_id, played_at, best_of)
    and was.games == games
    and (best_of > 1 or (was.reporter_won, was.score) == (reporter_won, score))

  if is_unchanged { fail calls.invalid("You haven't changed anything.") }
}

fn check_daily_limit(db: State, reporter_id: Str, now: Moment) {
  if db.reports_that_day(reporter_id, now) >= reports_per_day {
    fail calls.invalid("You can only report {reports_per_day} games in a day. Try again tomorrow.")
  }
}

fn check_opponent(db: State, reporter_id: Str, opponent_id: Str) {
  if opponent_id == reporter_id {
    fail calls.invalid("You can't play against yourself.", field: "opponent_id")
  }

  opponent = db.players.get(opponent_id)
    else fail calls.invalid("Choose a colleague from the list.", field: "opponent_id")

  if opponent.has_left {
    fail calls.invalid("{isolated(opponent.name)} has left.", field: "opponent_id")
  }
}

fn check_time(played_at: Moment, now: Moment) {
  if played_at > now {
    fail calls.invalid("That time hasn't come yet.", field: "played_at")
  }

  if played_at < now - 24h * days_to_report {
    fail calls.invalid(
      "A game has to be reported within {days_to_report} days.",
      field: "played_at",
    )
  }
}

// Returns whether the reporter won, a single game's score, and a match's games.
fn checked_result(new_game: NewGame, best_of: BestOf) -> (Bool, Score?, List<MatchGame>) {
  NewGame { i_won, my_score, their_score, .. } = new_game
  single = EnteredGame { i_won, my_score, their_score }
  if best_of == 1 and new_game.games.is_empty() {
    game = results.checked_game(single, index: none)
    return (game.reporter_won, game.score, [])
  }

  if best_of == 1 or single != (EnteredGame {}) {
    fail calls.invalid("Give either a single game's result, or a match's length and games.")
  }

  games = results.checked_match(best_of, new_game.games)
  (games[games.size - 1].reporter_won, none, games)
}

fn check_slot_is_free(db: State, report: Report, replacing: Game?) {
  slot = (report.reporter_id, report.opponent_id, report.played_at)
  if db.games.all_with_key(it => it.slot, slot).values().any(other => other != replacing) {
    fail calls.invalid(
      "You two already have a game at that time. If this is another, give it its own time.",
      field: "played_at",
    )
  }
}

// ## What a report has to be

pub spec fn is_acceptable(
  new_game: NewGame,
  db: State,
  reporter_id: Str,
  now: Moment,
  replacing: Game?,
) -> Bool {
  is_fit_to_save(new_game, db, reporter_id, now, replacing)
    and not (replacing is some(was) and says_the_same(was.report, new_game, now))
    and (new_game.is_another_game
      or not is_owed_a_warning(new_game, db, reporter_id, now, replacing))
}

spec fn is_fit_to_save(
  new_game: NewGame,
  db: State,
  reporter_id: Str,
  now: Moment,
  replacing: Game?,
) -> Bool {
  played_at = new_game.played_at else now
  new_game.opponent_id != reporter_id
    and db.players.row(new_game.opponent_id)?.has_left == false
    and now - 24h * 14 <= played_at <= now
    and has_fitting_result(new_game)
    and db.reports_that_day(reporter_id, now) < 100
    and every id: Text {
      if db.games.row(id) is some(other)
          and other != replacing
          and other.has_player(reporter_id)
          and other.has_player(new_game.opponent_id) {
        other.report.played_at != played_at or other.status is :withdrawn | :thrown_out | :replaced
      }
    }
}

spec fn has_fitting_result(new_game: NewGame) -> Bool {
  NewGame { best_of, i_won, my_score, their_score, games, .. } = new_game
  if best_of == 1 {
    return games.is_empty() and results.is_fit(EnteredGame { i_won, my_score, their_score })
  }

  i_won is none
    and my_score is none
    and their_score is none
    and results.is_whole_match(best_of, games)
}

// The store's rule says who has won a match, given its games.
pub spec fn says_the_same(report: Report, new_game: NewGame, now: Moment) -> Bool {
  NewGame { opponent_id, best_of, i_won, my_score, their_score, games, played_at, .. } = new_game
  single = MatchGame { reporter_won: report.reporter_won, score: report.score }
  report.opponent_id == opponent_id
    and report.played_at == (played_at else now)
    and report.best_of == best_of
    and (best_of > 1 or results.is_as_entered(single, EnteredGame { i_won, my_score, their_score }))
    and results.are_as_entered(report.games, games)
}

spec fn is_owed_a_warning(
  new_game: NewGame,
  db: State,
  reporter_id: Str,
  now: Moment,
  replacing: Game?,
) -> Bool {
  played_at = new_game.played_at else now
  any id: Text {
    db.games.row(id) is some(other)
      and other != replacing
      and other.status is not :withdrawn | :thrown_out | :replaced
      and other.has_player(reporter_id)
      and other.has_player(new_game.opponent_id)
      and played_at - 3h <= other.report.played_at <= played_at + 3h
      and not is_plainly_different(new_game, reporter_id, other)
  }
}

proof fn warning_is_owed_for_what_is_alike(
  new_game: NewGame,
  report: Report,
  db: State,
  now: Moment,
  replacing: Game?,
) {
  require says_the_same(report, new_game, now) and has_fitting_result(new_game)
  claim is_owed_a_warning(new_game, db, report.reporter_id, now, replacing)
    == warnings.has_look_alike(report, db, replacing)

  prove every other: Game {
    if near.is_near(other, report) {
      warnings.may_be_the_same(Game { report }, other)
        != is_plainly_different(new_game, report.reporter_id, other)
    }
  }
}

spec fn is_plainly_different(new_game: NewGame, reporter_id: Str, other: Game) -> Bool {
  NewGame { best_of, i_won, my_score, their_score, .. } = new_game
  has_other_score = (my_score, their_score, other.report.score)
      is (some(mine), some(theirs), some(score))
    and other.status is not :overturned
    and (max(mine, theirs) != score.winner or min(mine, theirs) != score.loser)

  best_of == 1
    and other.report.best_of == 1
    and other.report.reporter_id == reporter_id
    and (has_other_score or i_won != (ledger.winner(other) == reporter_id))
}
