// What has been entered in the report form, whether or not it's showing. The server's refusals find
// their fields by these names, which are NewGame's. Scores are text, so that a mistake in one that
// isn't showing can't stop the form.
import ../../share/matches { BestOf }
import ../../src/reports { NewGame }
import ../../src/results { EnteredGame }

pub data GameRow { key id: Int, i_won: Bool? = none, my_score: Text = "", their_score: Text = "" }

// The last of `games` is for the match's next game, and has no result.
pub data Entries {
  opponent_id: Text?,
  best_of: BestOf,
  i_won: Bool?,
  my_score: Text,
  their_score: Text,
  games: List<GameRow>,
  is_just_now: Bool,
  played_at: Moment?,
}

pub fn Entries.new(initial: NewGame) -> Entries {
  Entries {
    opponent_id: if initial.opponent_id.is_empty() { none } else { initial.opponent_id },
    best_of: BestOf.of(initial.best_of) else panic("it's from an address or a saved report"),
    i_won: initial.i_won,
    my_score: as_text(initial.my_score),
    their_score: as_text(initial.their_score),
    games: List.filled_by(initial.games.size + 1, id => GameRow(id, initial.games.get(id))),
    is_just_now: initial.played_at is none,
    played_at: initial.played_at.map(to_the_minute),
  }
}

fn GameRow.new(id: Int, game: EnteredGame?) -> GameRow {
  GameRow {
    id,
    i_won: game?.i_won,
    my_score: as_text(game?.my_score),
    their_score: as_text(game?.their_score),
  }
}

fn as_text(points: Int?) -> Text { points.map(number => "{number}") else "" }

pub fn to_the_minute(at: Moment) -> Moment { Moment.from_ms(at.ms() / 60_000 * 60_000) }
