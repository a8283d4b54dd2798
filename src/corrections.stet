// Correcting an open report. The correction is a new report, so it's checked, answered and rated as
// any other, and the one that it replaces never counts.
import calls
import server/backend { Tx, User }
import server/private_rows { Private }
import ./access
import ./game { Correction, Decision, Game, Report }
import ./players
import ./reports { NewGame }
import ./results
import ./state { State }

// What the form starts with. `opponent` is their name.
pub data Reported { opponent: Text, entries: NewGame }

export query reported(user: User, db: State, id: Text) -> Reported {
  report = access.game_to_correct(db, id, user.id, user.role).report
  Report { opponent_id, reporter_won, score, best_of, played_at, .. } = report
  points = score?.from_side(has_won: reporter_won)
  entries = NewGame {
    opponent_id,
    best_of,
    i_won: if best_of == 1 { reporter_won } else { none },
    my_score: points?.0,
    their_score: points?.1,
    games: report.games.map(results.as_entered),
    played_at,
  }

  Reported { opponent: players.name_of(db, opponent_id), entries }
}

// Returns the correction's id. With `keeps_time`, the reported time takes the place of
// `new_game.played_at`, since a page can't send it back as exactly as it was saved.
export mutation correct(
  edit db: State,
  edit tx: Tx,
  id: Text,
  new_game: NewGame,
  keeps_time: Bool,
) -> Text {
  was = access.game_to_correct(db, id, tx.user_id, tx.role)
  if new_game.opponent_id != was.report.opponent_id {
    fail calls.invalid("A correction can't change the opponent.")
  }

  played_at: Moment? = if keeps_time { was.report.played_at } else { new_game.played_at }
  report = Report {
    ..reports.checked_report(db, tx, NewGame { ..new_game, played_at }),
    correction: Correction {
      replaces_id: id,
      first_id: was.first_id(id),
      rejected_time: was.rejected_time(),
    },
  }

  check_changed(was.report, report)
  reports.check_against_others(db, report, new_game.is_another_game, replacing: was)

  db.games.put(id, Game { ..was, status: :replaced })
  decision = Decision { status: :replaced, decider_id: tx.user_id, at: tx.now, reason: "" }
  db.decisions.insert((id, tx.new_id()), Private(id, decision))

  new_id = tx.new_id()
  db.games.insert(new_id, Game { report })
  new_id
}

fn check_changed(was: Report, report: Report) {
  if (was.reporter_won, was.score, was.best_of, was.played_at)
        == (report.reporter_won, report.score, report.best_of, report.played_at)
      and was.games == report.games {
    fail calls.invalid("You haven't changed anything.")
  }
}
