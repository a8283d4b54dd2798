import ./helpers { entered }

// Returns the field at fault and what the reporter is told, or "accepted".
fn answer(best_of: BestOf, games: [EnteredGame]) -> Text {
  _ = checked_match(best_of, games) catch e { return "{e.field else ""}: {e.message}" }
  "accepted"
}

test "an unfinished match is refused" {
  for games in ["", "W", "W, L"] {
    expect answer(3, entered(games))
      == "games: This match isn't finished. A best of 3 ends when someone has won 2 games."
  }

  expect answer(5, entered("W, W, L")).ends_with("A best of 5 ends when someone has won 3 games.")
  expect answer(7, entered("L, L, L")).ends_with("A best of 7 ends when someone has won 4 games.")
}

test "a game after the deciding one is refused by name" {
  for games in ["W, W, L", "W, W, W", "L, L, W, W, W"] {
    expect answer(3, entered(games)) == "games[2].i_won: Game 3: The match was already over."
  }

  expect answer(3, entered("W, L, L, W")) == "games[3].i_won: Game 4: The match was already over."
}

test "each game needs a winner, and may have a score that fits" {
  for (games, expected) in [
    ("W, W 7-11", "games[1].my_score: Game 2: The winner needs the higher score."),
    ("W, L 9-9, W", "games[1].my_score: Game 2: The winner needs the higher score."),
    ("W, W 100-3", "games[1].my_score: Game 2: Enter a number from 0 to 99."),
    ("W 11--1, W", "games[0].their_score: Game 1: Enter a number from 0 to 99."),
    ("W, W 11-", "games[1].my_score: Game 2: Enter both scores, or neither."),
    ("W, W -7", "games[1].my_score: Game 2: Enter both scores, or neither."),
    ("W 11-7, W", "accepted"),
    ("L 0-1, L 98-99", "accepted"),
  ] {
    expect answer(3, entered(games)) == expected
  }

  expect answer(3, entered("W") + [EnteredGame { my_score: 11, their_score: 7 }])
    == "games[1].i_won: Game 2: Say who won."
}

test "of all the runs of up to 8 games, just those that can happen are accepted" {
  (best_of, ways) = each((3, 6), (5, 20), (7, 70))
  var accepted = 0
  for size in 0..=8 {
    for bits in 0..(1 << size) {
      games = List.filled_by(size, i => EnteredGame { i_won: (bits >> i) % 2 == 1 })
      if answer(best_of, games) == "accepted" { accepted += 1 }
    }
  }

  expect accepted == ways
}
