// Tells a reporter or an organizer of another report that may be about the same game.
import calls
import ../share/matches
import ./game { Game, Report }
import ./players
import ./state { State }

// Fails with a warning if there are any `others`, which are in the order reported. It's about the
// nearest in time, and the first of those.
pub fn check_none(db: State, others: [Game], report: Report, reader_id: Str) {
  claim succeeds == others.is_empty()

  nearest = others.min_by(other => (other.report.played_at - report.played_at).abs()) else return
  fail calls.invalid(warning(db, nearest, reader_id)).with_code("duplicate")
}

// This has to end with the time, which the page then rewrites by the reader's clock.
fn warning(db: State, other: Game, reader_id: Str) -> Text {
  Report { reporter_id, best_of, played_at, .. } = other.report
  (reporter, noun) = (players.name_of(db, reporter_id), matches.noun(best_of))
  opening = if reader_id == reporter_id {
    "You have already reported a {noun} from about that time"
  } else if other.has_player(reader_id) {
    "{reporter} has already reported a {noun} from about that time"
  } else {
    "These two have another report from about that time. If it's the same {noun}, throw one of them out. It was reported by {reporter}"
  }

  "{opening}: {result_of(db, other, reader_id)}, played {played_at}."
}

fn result_of(db: State, game: Game, reader_id: Str) -> Text {
  (winner_id, loser_id) = (game.winner_id(), game.loser_id())
  winner = if winner_id == reader_id { "You" } else { players.name_of(db, winner_id) }
  loser = if loser_id == reader_id { "you" } else { players.name_of(db, loser_id) }
  words = game.scoreline().in_words(winner, loser)
  if game.status is :overturned { "{words} (as overturned)" } else { words }
}
