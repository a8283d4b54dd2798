// Checks the result that a reporter has entered.
import calls
import ../share/matches { BestOf }
import ./game { MatchGame, Score, Tally }

// A single game, or one game of a match, from its reporter's side. Any entry fits these types, so
// that the refusal is ours, and can name the game.
pub data EnteredGame { i_won: Bool? = none, my_score: Int? = none, their_score: Int? = none }

// Returns the games of a match, if they end just as it's decided.
pub fn checked_match(best_of: BestOf, entered: [EnteredGame]) -> List<MatchGame> {
  claim if best_of > 1 { succeeds == is_whole_match(best_of, entered) }
  claim if succeeds { are_as_entered(result, entered) }

  var games = List<MatchGame>()
  for index, next in entered {
    invariant are_as_entered(games, entered[..index])
    invariant games.count(it => it.reporter_won) == entered[..index].count(it => it.i_won == true)
    invariant index == 0 or not is_decided(best_of, games[..index - 1])

    if is_decided(best_of, games) { fail refusal("The match was already over.", "i_won", index) }

    games.push(checked_game(next, index))
  }

  if not is_decided(best_of, games) {
    fail calls.invalid(
      "This match isn't finished. A best of {best_of} ends when someone has won {best_of / 2 + 1} games.",
      field: "games",
    )
  }

  games
}

fn is_decided(best_of: BestOf, games: [MatchGame]) -> Bool {
  won = games.count(game => game.reporter_won)
  matches.is_decided(best_of, won, games.size - won)
}

// `index` is its place in a match, and none for a single game.
pub fn checked_game(entered: EnteredGame, index: Size?) -> MatchGame {
  reporter_won = entered.i_won else fail refusal("Say who won.", "i_won", index)
  if entered.my_score is none and entered.their_score is none {
    return MatchGame { reporter_won, score: none }
  }

  mine = checked_points(entered.my_score, "my_score", index)
  theirs = checked_points(entered.their_score, "their_score", index)
  (winner, loser) = if reporter_won { (mine, theirs) } else { (theirs, mine) }
  if winner <= loser {
    fail refusal("The winner needs the higher score.", "my_score", index)
  }

  MatchGame { reporter_won, score: Score { winner, loser } }
}

// What its reporter entered for a game that has been saved.
pub fn as_entered(game: MatchGame) -> EnteredGame {
  points = game.score?.from_side(has_won: game.reporter_won)
  EnteredGame { i_won: game.reporter_won, my_score: points?.0, their_score: points?.1 }
}

fn checked_points(entered: Int?, field: Str, index: Size?) -> Tally {
  points = entered else fail refusal("Enter both scores, or neither.", "my_score", index)
  Tally.of(points) else fail refusal("Enter a number from 0 to 99.", field, index)
}

fn refusal(message: Str, field: Str, index: Size?) -> calls.CallError {
  place = index else return calls.invalid(message, field: field)
  calls.invalid("Game {place + 1}: {message}", field: "games[{place}].{field}")
}

// ## What a result has to be

pub spec fn is_fit(game: EnteredGame) -> Bool {
  match (game.i_won, game.my_score, game.their_score) {
    (some(_), none, none) => true
    (some(true), some(mine), some(theirs)) => 0 <= theirs < mine <= 99
    (some(false), some(mine), some(theirs)) => 0 <= mine < theirs <= 99
    else => false
  }
}

// Whoever won the last game won just as many as it takes, and the other player won fewer.
pub spec fn is_whole_match(best_of: Int, games: [EnteredGame]) -> Bool {
  last = games.last() else return false
  mine = games.count(game => game.i_won == true)
  by_winner = if last.i_won == true { mine } else { games.size - mine }
  (best_of, by_winner) is (3, 2) | (5, 3) | (7, 4)
    and games.size - by_winner < by_winner
    and every game in games { is_fit(game) }
}

pub spec fn is_as_entered(game: MatchGame, entered: EnteredGame) -> Bool {
  EnteredGame { i_won, my_score, their_score } = entered
  i_won == game.reporter_won
    and game.score?.winner == (if game.reporter_won { my_score } else { their_score })
    and game.score?.loser == (if game.reporter_won { their_score } else { my_score })
}

pub spec fn are_as_entered(games: [MatchGame], entered: [EnteredGame]) -> Bool {
  games.size == entered.size and every i, game in games { is_as_entered(game, entered[i]) }
}
