// What the report form holds, and how that's made from a NewGame and turned into one. A device
// stores an unsent form under this file's path, GameRow's name and the fields' names, so keep
// those.
import ../../share/matches { BestOf }
import ../../src/game { Tally }
import ../../src/reports { NewGame }
import ../../src/results { EnteredGame }

pub data GameRow { key id: Int, i_won: Bool? = none, my_score: Text = "", their_score: Text = "" }

// All that has been entered, whether or not it's showing. So scores are text, since a mistake in
// one that isn't showing mustn't stop the form. The last of `games` is for the match's next game,
// and has no result. The server's refusals find their fields by these names, which are NewGame's.
pub data FormEntries {
  opponent_id: Text?,
  best_of: BestOf,
  i_won: Bool?,
  my_score: Text,
  their_score: Text,
  games: List<GameRow>,
  is_just_now: Bool,
  played_at: Moment?,
}

pub fn FormEntries.new(initial: NewGame) -> FormEntries {
  FormEntries {
    opponent_id: if initial.opponent_id.is_empty() { none } else { initial.opponent_id },
    best_of: BestOf.of(initial.best_of) else panic("it's from an address or a saved report"),
    i_won: initial.i_won,
    my_score: as_text(initial.my_score),
    their_score: as_text(initial.their_score),
    games: List.filled_by(initial.games.size + 1, id => GameRow(id, initial.games.get(id))),
    is_just_now: initial.played_at is none,
    played_at: initial.played_at.map(to_the_minute),
  }
}

// This is called with `form`, which gives it the draft and then the named fields. The result comes
// from those, so that just what's drawn for the chosen length is checked and sent.
pub fn to_new_game(
  entries: FormEntries,
  i_won: Bool?,
  my_score: Tally?,
  their_score: Tally?,
  games: List<EnteredGame>,
  is_another_game: Bool = false,
) -> NewGame {
  NewGame {
    opponent_id: entries.opponent_id else panic("the field is required"),
    best_of: entries.best_of,
    i_won,
    my_score,
    their_score,
    // An unfinished match ends with a blank row, which isn't a game.
    games: games.filter(game => game != (EnteredGame {})),
    played_at: entries.played_at,
    is_another_game,
  }
}

fn GameRow.new(id: Int, game: EnteredGame?) -> GameRow {
  GameRow {
    id,
    i_won: game?.i_won,
    my_score: as_text(game?.my_score),
    their_score: as_text(game?.their_score),
  }
}

fn as_text(points: Int?) -> Text { points.map(number => "{number}") else "" }

pub fn to_the_minute(at: Moment) -> Moment { Moment.from_ms(at.ms() / 60_000 * 60_000) }
