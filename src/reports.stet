// Reporting a game.
import calls
import server/backend { Tx }
import ../share/reporting { days_to_report, reports_per_day }
import ./game { Game, Report, Score, Tally }
import ./office
import ./players
import ./state { State }

// A game from its reporter's side. One that has no `played_at` has just been played.
pub data NewGame {
  opponent_id: Text,
  i_won: Bool,
  my_score: Tally? = none,
  their_score: Tally? = none,
  played_at: Moment? = none,
  is_another_game: Bool = false,
}

// Two reports that are this close in time may be about the same game.
const duplicate_window = 3h

// Returns the new game's id.
export mutation add(edit db: State, edit tx: Tx, new_game: NewGame) -> Text {
  spec is_fit = is_fit_to_save(new_game, old db, old tx.user_id, old tx.now)
  claim if succeeds { is_fit }
  claim if is_fit and new_game.is_another_game { succeeds }

  // What's saved is what was sent.
  claim if succeeds { db.games.differs_only_at(old db.games, result) }
  claim if succeeds {
    db.games.row(result) is some(saved) and says_the_same(saved.report, new_game, old tx.now)
  }

  played_at = new_game.played_at else tx.now
  check_daily_limit(db, tx.user_id, tx.now)
  check_opponent(db, tx.user_id, new_game.opponent_id)
  check_time(played_at, tx.now)
  report = Report {
    reporter_id: tx.user_id,
    opponent_id: new_game.opponent_id,
    reporter_won: new_game.i_won,
    score: checked_score(new_game),
    played_at,
    week: office.week_of(db, played_at),
    reported_at: tx.now,
  }

  check_slot_is_free(db, report)
  if not new_game.is_another_game { check_not_duplicate(db, Game { report }) }

  id = tx.new_id()
  db.games.insert(id, Game { report })
  id
}

fn check_daily_limit(db: State, reporter_id: Str, now: Moment) {
  if db.reports_that_day(reporter_id, now) >= reports_per_day {
    fail calls.invalid("You can only report {reports_per_day} games in a day. Try again tomorrow.")
  }
}

fn check_opponent(db: State, reporter_id: Str, opponent_id: Str) {
  if opponent_id == reporter_id {
    fail calls.invalid("You can't play against yourself.", field: "opponent_id")
  }

  opponent = db.players.get(opponent_id)
    else fail calls.invalid("Choose a colleague from the list.", field: "opponent_id")

  if opponent.has_left {
    fail calls.invalid("{opponent.name} has left.", field: "opponent_id")
  }
}

fn check_time(played_at: Moment, now: Moment) {
  if played_at > now {
    fail calls.invalid("That time hasn't come yet.", field: "played_at")
  }

  if played_at < now - 24h * days_to_report {
    fail calls.invalid(
      "A game has to be reported within {days_to_report} days.",
      field: "played_at",
    )
  }
}

fn checked_score(new_game: NewGame) -> Score? {
  if new_game.my_score is none and new_game.their_score is none { return none }
  (some(mine), some(theirs)) = (new_game.my_score, new_game.their_score)
    else fail calls.invalid("Enter both scores, or neither.", field: "my_score")

  (winner, loser) = if new_game.i_won { (mine, theirs) } else { (theirs, mine) }
  if winner <= loser {
    fail calls.invalid("The winner needs the higher score.", field: "my_score")
  }

  Score { winner, loser }
}

fn check_slot_is_free(db: State, report: Report) {
  slot = (report.reporter_id, report.opponent_id, report.played_at)
  if db.games.find(it => it.slot, slot) is not none {
    fail calls.invalid(
      "You two already have a game at that time. If this is another, give it its own time.",
      field: "played_at",
    )
  }
}

// Both players may think that it's their job to report, and the game would then count twice.
fn check_not_duplicate(db: State, reported: Game) {
  Report { reporter_id, opponent_id, .. } = reported.report
  nearby = standing_near(db, reported.report)
  twin = nearby.first_where(other => have_same_result(reported, other)) else return
  who = if twin.report.reporter_id == reporter_id {
    "You have"
  } else {
    "{players.name_of(db, opponent_id)} has"
  }

  fail calls.invalid("{who} already reported a game like this one.").with_code("duplicate")
}

// The same two players' standing reports that may be about the same game.
pub fn standing_near(db: State, report: Report) -> List<Game> {
  played = db.games.all_with_key(it => it.player, report.reporter_id).values()
  played.filter(other => stands_near(other, report))
}

pub fn stands_near(other: Game, report: Report) -> Bool {
  Report { reporter_id, opponent_id, played_at, .. } = report
  other.status.is_standing()
    and played_at - duplicate_window <= other.report.played_at <= played_at + duplicate_window
    and other.has_player(reporter_id)
    and other.has_player(opponent_id)
}

fn have_same_result(one: Game, other: Game) -> Bool {
  one.winner_id() == other.winner_id()
    and (one.score() is none or other.score() is none or one.score() == other.score())
}

// ## What a report has to be

spec fn is_fit_to_save(new_game: NewGame, db: State, reporter_id: Str, now: Moment) -> Bool {
  played_at = new_game.played_at else now
  new_game.opponent_id != reporter_id
    and db.players.row(new_game.opponent_id)?.has_left == false
    and now - 24h * 14 <= played_at <= now
    and has_fitting_score(new_game)
    and db.reports_that_day(reporter_id, now) < 100
    and every id: Text {
      if db.games.row(id) is some(other)
          and other.has_player(reporter_id)
          and other.has_player(new_game.opponent_id) {
        other.report.played_at != played_at or other.status is :withdrawn | :thrown_out
      }
    }
}

spec fn has_fitting_score(new_game: NewGame) -> Bool {
  match (new_game.my_score, new_game.their_score) {
    (none, none) => true
    (some(mine), some(theirs)) => if new_game.i_won { mine > theirs } else { theirs > mine }
    else => false
  }
}

spec fn says_the_same(report: Report, new_game: NewGame, now: Moment) -> Bool {
  NewGame { opponent_id, i_won, my_score, their_score, played_at, .. } = new_game
  report.opponent_id == opponent_id
    and report.reporter_won == i_won
    and report.played_at == (played_at else now)
    and report.score?.winner == (if i_won { my_score } else { their_score })
    and report.score?.loser == (if i_won { their_score } else { my_score })
}

// Its two players have no other standing report within three hours of it.
pub spec fn stands_alone(game: Game, db: State) -> Bool {
  every id: Text {
    if db.games.row(id) is some(other)
        and other.has_player(game.report.reporter_id)
        and other.has_player(game.report.opponent_id)
        and game.report.played_at - 3h <= other.report.played_at <= game.report.played_at + 3h {
      other == game or other.status is :withdrawn | :thrown_out
    }
  }
}
