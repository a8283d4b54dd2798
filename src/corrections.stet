// Correcting an open report. The correction is a new report, so it's checked, answered and rated as
// any other, and the one that it replaces never counts.
import calls
import server/backend { Tx, User }
import server/private_rows { Private }
import ./access
import ./game { Correction, Decision, Game, MatchGame, Report }
import ./players
import ./reports { NewGame, is_acceptable, says_the_same }
import ./results { EnteredGame }
import ./state { State }

// What the form starts with: the opponent's name, and the report as its reporter entered it.
pub data Reported { opponent: Text, entries: NewGame }

export query reported(user: User, db: State, id: Text) -> Reported {
  claim if succeeds {
    db.games.row(id) is some(game)
      and game.report.reporter_id == user.id
      and result.entries.played_at is some(played_at)
      and says_the_same(game.report, result.entries, played_at)
  }

  report = access.game_to_correct(db, id, user.id, user.role).report
  Report { opponent_id, reporter_won, score, best_of, games, played_at, .. } = report
  single = if best_of == 1 {
    results.as_entered(MatchGame { reporter_won, score })
  } else {
    EnteredGame {}
  }

  entries = NewGame {
    opponent_id,
    best_of,
    i_won: single.i_won,
    my_score: single.my_score,
    their_score: single.their_score,
    games: games.map(results.as_entered),
    played_at,
  }

  Reported { opponent: players.name_of(db, opponent_id), entries }
}

// Returns the correction's id. With `keeps_time`, the reported time takes the place of
// `new_game.played_at`, since a page can't send it back as exactly as it was saved.
export mutation correct(
  edit db: State,
  edit tx: Tx,
  id: Text,
  new_game: NewGame,
  keeps_time: Bool,
) -> Text {
  // A refusal changes nothing.
  claim if fails { identical(db, old db) }

  // It's accepted just when it's of the caller's own open report, changes something other than the
  // opponent, and would be accepted as a report if that one weren't there.
  claim succeeds
    == ((old db).games.row(id) is some(own)
      and own.report.reporter_id == old tx.user_id
      and own.status is :waiting | :rejected
      and new_game.opponent_id == own.report.opponent_id
      and is_acceptable(meant(new_game, keeps_time, own), old db, old tx.user_id, old tx.now, own))

  // What was sent is saved as an unanswered report, in the old one's place.
  claim if succeeds {
    (old db).games.row(id) is some(own)
      and db.games.row(id) == (Game { report: own.report, status: :replaced })
      and (old db).games.row(result) is none
      and db.games.row(result) is some(saved)
      and saved.status is :waiting
      and saved.report.correction?.replaces_id == id
      and says_the_same(saved.report, meant(new_game, keeps_time, own), old tx.now)
  }

  // No other report changes, so a correction never makes anything count.
  claim if succeeds {
    every other_id: Text {
      other_id == id or other_id == result or db.games.row(other_id) == (old db).games.row(other_id)
    }
  }

  // All that it adds to the record is who replaced the report, and when.
  claim if succeeds {
    every key: (Text, Text) {
      if db.decisions.row(key) is some(stored) and (old db).decisions.row(key) != stored {
        key.0 == id and access.is_record_of(stored, id, :replaced, old tx.user_id, old tx.now)
      }
    }
  }

  was = access.game_to_correct(db, id, tx.user_id, tx.role)
  if new_game.opponent_id != was.report.opponent_id {
    fail calls.invalid("A correction can't change the opponent.")
  }

  played_at: Moment? = if keeps_time { was.report.played_at } else { new_game.played_at }
  report = Report {
    ..reports.checked_report(db, tx, NewGame { ..new_game, played_at }, replacing: was),
    correction: Correction {
      replaces_id: id,
      first_id: was.first_id(id),
      rejected_time: was.rejected_time(),
    },
  }

  db.games.put(id, Game { ..was, status: :replaced })
  decision = Decision { status: :replaced, decider_id: tx.user_id, at: tx.now, reason: "" }
  db.decisions.insert((id, tx.new_id()), Private(id, decision))

  new_id = tx.new_id()
  db.games.insert(new_id, Game { report })
  new_id
}

// ## What a correction has to be

spec fn meant(new_game: NewGame, keeps_time: Bool, was: Game) -> NewGame {
  if keeps_time { NewGame { ..new_game, played_at: was.report.played_at } } else { new_game }
}
