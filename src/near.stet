// Finds the reports that may be about the same game as a given one. Both warnings go by this, and
// so does the notice of a withdrawal.
import ./game { Game, Report }
import ./state { State }

const window = 3h

// A report that's standing is near itself.
pub fn is_near(other: Game, report: Report) -> Bool {
  Report { reporter_id, opponent_id, played_at, .. } = report
  other.status.is_standing()
    and played_at - window <= other.report.played_at <= played_at + window
    and other.has_player(reporter_id)
    and other.has_player(opponent_id)
}

// These come with their ids, in the order reported.
pub fn reports(db: State, report: Report) -> List<(Text, Game)> {
  claim every (id, other) in result { db.games.row(id) == other and is_near(other, report) }
  claim every id: Text {
    if db.games.row(id) is some(other) and is_near(other, report) { result.has((id, other)) }
  }

  var found = db.games.all_with_key(it => it.player, report.reporter_id).to_list()
  found.retain(((_, other)) => is_near(other, report))
  found
}

// This is for asking about many of one player's reports, since theirs are then only read once.
pub fn any_among(played: [(Text, Game)], report: Report) -> Bool {
  played.any(((_, other)) => is_near(other, report))
}
