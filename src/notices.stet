// Someone who rejects a report is told that an organizer will settle it. If it's withdrawn instead,
// or its correction is, they need to know that it's now up to them to report the game.
import server/backend { Now, User }
import ../share/reporting { days_to_report }
import ../share/scoreline { Scoreline }
import ./access
import ./game { Game, Report }
import ./ledger
import ./near
import ./players
import ./state { State }

// A withdrawn report, with the last moment at which its game can be reported.
pub data Notice {
  key id: Text,
  reporter_id: Text,
  reporter: Text,
  reporter_won: Bool,
  scoreline: Scoreline,
  played_at: Moment,
  report_by: Moment,
}

// Those with the least time left come first.
export query mine(user: User, db: State, now: Now) -> List<Notice> {
  // A notice only goes to the report's opponent, says what was reported, and is never out of date.
  claim succeeds and every notice in result {
    db.games.row(notice.id) is some(game)
      and game.report.opponent_id == user.id
      and is_left_unreported(notice.id, game, db, now)
      and tells_of(notice, game, db)
  }

  // Whoever rejected such a report is told, unless a later correction's notice would say the same.
  claim succeeds and every id: Text {
    if db.games.row(id) is some(game)
        and is_left_unreported(id, game, db, now)
        and access.has_rejected(db, user, id)
        and not has_later_twin(id, game, db, user) {
      result.any(notice => notice.id == id)
    }
  }

  played = db.games.all_with_key(it => it.player, user.id).to_list()
  prove every id: Text {
    if db.games.row(id) is some(game) and game.has_player(user.id) { played.has((id, game)) }
  }

  due = played.filter(((id, game)) => {
    now <= deadline(game.report)
      and ends_withdrawn(db, id, game)
      and access.has_rejected(db, user, id)
      and not near.any_among(played, game.report)
      and not is_rejected_again(db, user, played, id, game)
  })

  prove every (id, game) in due { is_left_unreported(id, game, db, now) }
  prove every id: Text {
    if db.games.row(id) is some(game) and access.has_rejected(db, user, id) {
      played.has((id, game))
    }
  }

  prove every id: Text {
    if db.games.row(id) is some(game)
        and access.has_rejected(db, user, id)
        and is_left_unreported(id, game, db, now)
        and not has_later_twin(id, game, db, user) {
      due.has((id, game))
    }
  }

  notices = due.map(((id, game)) => Notice(db, id, game))
  notices.sorted_by(notice => notice.report_by)
}

fn ends_withdrawn(db: State, id: Str, game: Game) -> Bool {
  game.status is :withdrawn
    or (game.status is :replaced and db.latest_of(id, game)?.1.status == :withdrawn)
}

// One notice is enough for a game that was rejected at the same time, before and after a
// correction.
fn is_rejected_again(db: State, user: User, played: [(Text, Game)], id: Str, game: Game) -> Bool {
  game.status is :replaced and played.any(((other_id, other)) => {
    other.report.played_at == game.report.played_at
      and other_id > id
      and other.first_id(other_id) == game.first_id(id)
      and access.has_rejected(db, user, other_id)
  })
}

fn Notice.new(db: State, id: Str, game: Game) -> Notice {
  claim result.id == id and tells_of(result, game, db)

  Report { reporter_id, reporter_won, played_at, .. } = game.report
  reporter = players.name_of(db, reporter_id)
  Notice {
    id,
    reporter_id,
    reporter,
    reporter_won,
    scoreline: game.scoreline(),
    played_at,
    report_by: deadline(game.report),
  }
}

fn deadline(report: Report) -> Moment { report.played_at + 24h * days_to_report }

// ## What a notice has to be

spec fn is_left_unreported(id: Str, game: Game, db: State, now: Moment) -> Bool {
  (game.status is :withdrawn
      or (game.status is :replaced and db.latest_of(id, game)?.1.status == :withdrawn))
    and now <= game.report.played_at + 24h * 14
    and stands_alone(game, db)
}

// Its two players have no other standing report within three hours of it.
spec fn stands_alone(game: Game, db: State) -> Bool {
  every id: Text {
    if db.games.row(id) is some(other)
        and other.has_player(game.report.reporter_id)
        and other.has_player(game.report.opponent_id)
        and game.report.played_at - 3h <= other.report.played_at <= game.report.played_at + 3h {
      other == game or other.status is :withdrawn | :thrown_out | :replaced
    }
  }
}

// It was replaced, and the user also rejected a later correction that gave the same time.
spec fn has_later_twin(id: Str, game: Game, db: State, user: User) -> Bool {
  game.status is :replaced and any later_id: Text {
    db.games.row(later_id) is some(later)
      and later_id > id
      and later.first_id(later_id) == game.first_id(id)
      and later.report.played_at == game.report.played_at
      and access.has_rejected(db, user, later_id)
  }
}

spec fn tells_of(notice: Notice, game: Game, db: State) -> Bool {
  report = game.report
  notice.reporter_id == report.reporter_id
    and db.players.row(report.reporter_id)?.name == notice.reporter
    and notice.reporter_won == report.reporter_won
    and ledger.is_scoreline_of(notice.scoreline, game)
    and notice.played_at == report.played_at
    and notice.report_by == report.played_at + 24h * 14
}
