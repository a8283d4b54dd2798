// A result in brief, as it's given wherever a game or a match appears.
import ./direction { isolated }
import ./matches { BestOf }

// `figures` are a single game's score or a match's tally, with the winner's first.
pub data Scoreline { best_of: BestOf, figures: (Int, Int)? }

// Such as "Ann beat you 11–7", or "Ann beat you 2–1 in a best of 3".
pub fn Scoreline.in_words(self, winner: Str, loser: Str) -> Text {
  figures = if @figures is some((won, lost)) { " {won}–{lost}" } else { "" }
  length = if @best_of == 1 { "" } else { " in a best of {@best_of}" }
  "{isolated(winner)} beat {isolated(loser)}{figures}{length}"
}
