// How long a match is. The server refuses a report by this, and the form knows when to stop asking.

// A single game is a best of 1.
pub type BestOf = Int where it is 1 | 3 | 5 | 7

// Whether someone has won, once a player has won and lost this many games.
pub fn is_decided(best_of: BestOf, won: Int, lost: Int) -> Bool { max(won, lost) > best_of / 2 }

pub fn noun(best_of: Int) -> Literal {
  if best_of == 1 { "game" } else { "match" }
}
