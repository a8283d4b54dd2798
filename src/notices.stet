// Someone who rejects a report is told that an organizer will settle it. If it's withdrawn instead,
// they need to know that it's now up to them to report the game.
import server/backend { Now, User }
import ../share/reporting { days_to_report }
import ../share/scoreline { Scoreline }
import ./access
import ./game { Game, Report }
import ./ledger
import ./players
import ./reports
import ./state { State }

// A withdrawn report, with the last moment at which its game can be reported.
pub data Notice {
  key id: Text,
  reporter_id: Text,
  reporter: Text,
  reporter_won: Bool,
  scoreline: Scoreline,
  played_at: Moment,
  report_by: Moment,
}

// Those with the least time left come first.
export query mine(user: User, db: State, now: Now) -> List<Notice> {
  // A notice only goes to the report's opponent, says what was reported, and is never out of date.
  claim succeeds and every notice in result {
    db.games.row(notice.id) is some(game)
      and game.report.opponent_id == user.id
      and is_left_unreported(game, db, now)
      and tells_of(notice, game, db)
  }

  // Whoever rejected such a report is told.
  claim succeeds and every id: Text {
    if db.games.row(id) is some(game)
        and is_left_unreported(game, db, now)
        and access.has_rejected(db, user, id) {
      result.any(notice => notice.id == id)
    }
  }

  played = db.games.all_with_key(it => it.player, user.id).to_list()
  prove every id: Text {
    if db.games.row(id) is some(game) and game.has_player(user.id) { played.has((id, game)) }
  }

  due = played.filter(((id, game)) => {
    game.status is :withdrawn
      and now <= deadline(game.report)
      and access.has_rejected(db, user, id)
      and not played.any(((_, other)) => reports.stands_near(other, game.report))
  })

  prove every id: Text {
    if db.games.row(id) is some(game) and access.has_rejected(db, user, id) {
      played.has((id, game))
    }
  }

  prove every id: Text {
    if db.games.row(id) is some(game)
        and access.has_rejected(db, user, id)
        and is_left_unreported(game, db, now) {
      due.has((id, game))
    }
  }

  notices = due.map(((id, game)) => Notice(db, id, game))
  notices.sorted_by(notice => notice.report_by)
}

fn Notice.new(db: State, id: Str, game: Game) -> Notice {
  claim result.id == id and tells_of(result, game, db)

  Report { reporter_id, reporter_won, played_at, .. } = game.report
  reporter = players.name_of(db, reporter_id)
  Notice {
    id,
    reporter_id,
    reporter,
    reporter_won,
    scoreline: game.scoreline(),
    played_at,
    report_by: deadline(game.report),
  }
}

fn deadline(report: Report) -> Moment { report.played_at + 24h * days_to_report }

// ## What a notice has to be

spec fn is_left_unreported(game: Game, db: State, now: Moment) -> Bool {
  game.status is :withdrawn
    and now <= game.report.played_at + 24h * 14
    and reports.stands_alone(game, db)
}

spec fn tells_of(notice: Notice, game: Game, db: State) -> Bool {
  report = game.report
  notice.reporter_id == report.reporter_id
    and db.players.row(report.reporter_id)?.name == notice.reporter
    and notice.reporter_won == report.reporter_won
    and ledger.is_scoreline_of(notice.scoreline, game)
    and notice.played_at == report.played_at
    and notice.report_by == report.played_at + 24h * 14
}
