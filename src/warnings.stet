// Tells a reporter or an organizer of other reports that may be about the same game.
import calls
import server/backend { User }
import ../share/dated_warning { DatedWarning }
import ../share/direction { isolated }
import ../share/matches
import ./access
import ./game { Game, Report }
import ./near
import ./players
import ./state { State }

// ## For a reporter

// Both players may think that it's their job to report, and the game would then count twice. A
// correction isn't taken for a duplicate of the report that it's `replacing`. The warning is about
// the nearest in time, and the first reported of those.
pub fn check_not_duplicate(db: State, report: Report, replacing: Game?) {
  claim fails == has_look_alike(report, db, replacing)

  reported = Game { report }
  var alike = near.reports(db, report)
  alike.retain(((_, other)) => other != replacing and may_be_the_same(reported, other))
  (_, nearest) = alike.min_by(((_, other)) => gap(other.report, report)) else return
  message = warning_of(db, nearest, report.reporter_id).to_message()
  fail calls.invalid(message).with_code("duplicate")
}

// A game may be from the other's match, and two people may remember it differently. So the results
// only tell one reporter's single games apart.
pub fn may_be_the_same(one: Game, other: Game) -> Bool {
  one.report.best_of > 1
    or other.report.best_of > 1
    or one.report.reporter_id != other.report.reporter_id
    or have_same_result(one, other)
}

fn have_same_result(one: Game, other: Game) -> Bool {
  one.winner_id() == other.winner_id()
    and (one.score() is none or other.score() is none or one.score() == other.score())
}

fn warning_of(db: State, other: Game, reader_id: Str) -> DatedWarning {
  Report { reporter_id, best_of, played_at, .. } = other.report
  reporter = isolated(players.name_of(db, reporter_id))
  who = if reader_id == reporter_id { "You have" } else { "{reporter} has" }
  what = "a {matches.noun(best_of)} from about that time: {result_of(db, other, reader_id)}"
  DatedWarning { words: "{who} already reported {what}", played_at }
}

// ## For an organizer

pub data NearReport { key id: Text, reporter: Text, result: Text, played_at: Moment }

// The nearest of `others` comes first, and then the first reported.
pub data Warning { report_id: Text, others: List<NearReport> }

// An organizer's word that one report is of a different game from those in her warning of it.
pub data Tick { report_id: Text, listed_ids: List<Text> }

export query for_organizer(user: User, db: State, id: Text) -> Warning {
  claim if succeeds { result.report_id == id }

  // It lists just the reports that stand beside this one, each with its own reporter and time.
  claim if succeeds {
    every other_id: Text {
      result.others.any(listed => listed.id == other_id) == stands_beside(other_id, id, db)
    }
  }

  claim if succeeds {
    every listed in result.others {
      db.games.row(listed.id) is some(other)
        and listed.played_at == other.report.played_at
        and db.players.row(other.report.reporter_id)?.name == listed.reporter
    }
  }

  access.check_organizer(user)
  game = db.games.get(id) else fail access.no_such_game()
  nearest_first =
    others_near(db, id, game).sorted_by(((_, other)) => gap(other.report, game.report))
  others = nearest_first.map(((other_id, other)) => NearReport {
    id: other_id,
    reporter: players.name_of(db, other.report.reporter_id),
    result: result_of(db, other, user.id),
    played_at: other.report.played_at,
  })

  Warning { report_id: id, others }
}

// Someone who doesn't confirm a report may have sent their own, which the organizer may not know
// of. Its winner or its score can differ, so those say nothing about whether it's the same game.
pub fn check_all_ticked(db: State, id: Str, game: Game, tick: Tick?) {
  proved require db.games.row(id) == game
  claim succeeds == covers_all_beside(tick, id, db)

  ticked_ids: [Text] = if tick is some(given) and given.report_id == id {
    given.listed_ids
  } else {
    []
  }

  if others_near(db, id, game).any(((other_id, _)) => not ticked_ids.has(other_id)) {
    fail calls.invalid("These two have another report from about that time.").with_code("duplicate")
  }
}

fn others_near(db: State, id: Str, game: Game) -> List<(Text, Game)> {
  proved require db.games.row(id) == game
  claim every (other_id, other) in result {
    stands_beside(other_id, id, db) and db.games.row(other_id) == other
  }

  claim every other_id: Text {
    if stands_beside(other_id, id, db) and db.games.row(other_id) is some(other) {
      result.has((other_id, other))
    }
  }

  var others = near.reports(db, game.report)
  others.retain(((other_id, _)) => other_id != id)
  others
}

// ## For both

fn gap(one: Report, other: Report) -> Duration { (one.played_at - other.played_at).abs() }

fn result_of(db: State, game: Game, reader_id: Str) -> Text {
  (winner_id, loser_id) = (game.winner_id(), game.loser_id())
  winner = if winner_id == reader_id { "You" } else { players.name_of(db, winner_id) }
  loser = if loser_id == reader_id { "you" } else { players.name_of(db, loser_id) }
  words = game.scoreline().in_words(winner, loser)
  if game.status is :overturned { "{words} (as overturned)" } else { words }
}

// ## What calls for a warning

// reports.stet proves that this is the rule that `reports.add` claims.
pub spec fn has_look_alike(report: Report, db: State, replacing: Game?) -> Bool {
  any id: Text {
    db.games.row(id) is some(other)
      and other != replacing
      and near.is_near(other, report)
      and may_be_the_same(Game { report }, other)
  }
}

// ## What a tick has to cover

// If no other report stands beside this one, that takes no tick.
pub spec fn covers_all_beside(tick: Tick?, id: Str, db: State) -> Bool {
  every other_id: Text {
    if stands_beside(other_id, id, db) {
      tick is some(given) and given.report_id == id and given.listed_ids.has(other_id)
    }
  }
}

// It's another standing report of the same two players, within three hours.
spec fn stands_beside(other_id: Str, id: Str, db: State) -> Bool {
  other_id != id
    and db.games.row(id) is some(game)
    and db.games.row(other_id) is some(other)
    and other.status is not :withdrawn | :thrown_out | :replaced
    and other.has_player(game.report.reporter_id)
    and other.has_player(game.report.opponent_id)
    and game.report.played_at - 3h <= other.report.played_at <= game.report.played_at + 3h
}
