// What one game is worth. The server rates games with this, and the page explains it.

pub const starting_rating = 1000

pub type Points = Int where 0 <= it <= 31

// What the winner takes from the loser. `gap` is the loser's rating less the winner's, so it's
// positive for an upset, and `rematches` counts the pair's earlier games that week.
pub fn for_win(gap: Int, rematches: Size) -> Points {
  // Elo's formula never pays 32 points, so five halvings leave nothing.
  if rematches >= 5 { 0 } else { in_full(gap) >> rematches }
}

// What a pair's first game of the week pays.
pub fn in_full(gap: Int) -> Points {
  claim result >= 1

  if gap >= 0 { 16 + swing(gap) } else { 16 - swing(-gap) }
}

// How far Elo's formula, 32 / (1 + 10^(-gap / 400)), is from 16 once it's rounded. As a table it
// needs no floating point, so the prover can reason about it.
table swing(distance: Int) -> Points {
  0..=10    => 0
  11..=32   => 1
  33..=54   => 2
  55..=77   => 3
  78..=100  => 4
  101..=124 => 5
  125..=149 => 6
  150..=176 => 7
  177..=205 => 8
  206..=237 => 9
  238..=273 => 10
  274..=314 => 11
  315..=364 => 12
  365..=428 => 13
  429..=523 => 14
  else      => 15
}

pub proof fn a_bigger_upset_never_pays_less(gap: Int, bigger_gap: Int, rematches: Size) {
  require gap <= bigger_gap
  claim for_win(gap, rematches) <= for_win(bigger_gap, rematches)
}

pub proof fn the_underdog_has_more_to_gain(gap: Int) {
  require gap > 10
  claim for_win(gap, 0) > for_win(0, 0) > for_win(-gap, 0)
}

pub proof fn each_rematch_halves_the_points(gap: Int, rematches: Size) {
  require rematches > 0
  claim for_win(gap, rematches) == for_win(gap, rematches - 1) / 2
}
