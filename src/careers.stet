// One player's rating over time, and how they've done against each colleague.
import calls
import fields
import server/backend { Now, User }
import ../share/points { starting_rating }
import ./history { History, PricedGame }
import ./ledger
import ./office
import ./players
import ./rankings { Standing }
import ./state { State }

// `points` is what the player has taken from this rival, less what they've given up to them. A
// match is one of the `wins` or `losses`, and its games are among `games_won` and `games_lost`.
pub data Rival {
  key id: Text,
  name: Text,
  wins: Int = 0,
  losses: Int = 0,
  games_won: Int = 0,
  games_lost: Int = 0,
  points: Int = 0,
}

pub Rival is fields.Fields

// `ratings` starts with the one before their first game, and has one more for each game or match.
pub data Career {
  standing: Standing,
  games_won: Int,
  games_lost: Int,
  ratings: List<Int>,
  rivals: List<Rival>,
}

export query one(_: User, db: State, now: Now, id: Text) -> Career {
  spec so_far = History(db)
  claim succeeds == (db.players.row(id) is not none)
  claim if succeeds {
    result.standing.id == id
      and rankings.standings(db, so_far, office.week_of(db, now)).has(result.standing)
  }

  claim if succeeds {
    is_line_of(result.ratings, ledger.games_of(so_far.games, id), id)
  }

  claim if succeeds {
    every rival in result.rivals {
      has_true_totals(rival, ledger.games_of(so_far.games, id), id)
    }
  }

  claim if succeeds {
    result.games_won == ledger.games_in_all(ledger.games_of(so_far.games, id), id, are_won: true)
      and result.games_lost
        == ledger.games_in_all(ledger.games_of(so_far.games, id), id, are_won: false)
  }

  // The screen adds up: the line ends at their rating, and their rivals account for all of it.
  claim if succeeds {
    result.ratings.last() == result.standing.rating
      and 1000 + result.rivals.sum(rival => rival.points) == result.standing.rating
  }

  history = History(db)
  everyone = rankings.standings(db, history, office.week_of(db, now))
  standing =
    everyone.first_where(it => it.id == id) else fail calls.not_found("There's no such player.")
  played = counted_games(history.games, id)
  rivals = rivals_in(db, played, id)
  Career {
    standing,
    games_won: rivals.sum(rival => rival.games_won),
    games_lost: rivals.sum(rival => rival.games_lost),
    ratings: ratings_through(played, id),
    rivals,
  }
}

fn counted_games(games: [PricedGame], id: Str) -> List<PricedGame> {
  claim result == ledger.games_of(games, id)
  claim ledger.rating(result, id) == ledger.rating(games, id)

  games.filter(priced => priced.game.status.counts() and priced.game.has_player(id))
}

fn ratings_through(played: [PricedGame], id: Str) -> List<Int> {
  claim is_line_of(result, played, id)
  claim result.last() is some(latest) and latest == ledger.rating(played, id)

  var ratings: List<Int> = [starting_rating]
  for priced in played {
    ratings.push(ratings[ratings.size - 1] + priced.change_for(id))
  }

  ratings
}

// Those whom they've played most come first.
fn rivals_in(db: State, played: [PricedGame], id: Str) -> List<Rival> {
  proved require every priced in played { ledger.has_played(priced.game, id) }
  claim every rival in result { has_true_totals(rival, played, id) }
  claim 1000 + result.sum(rival => rival.points) == ledger.rating(played, id)
  claim result.sum(rival => rival.games_won) == ledger.games_in_all(played, id, are_won: true)
  claim result.sum(rival => rival.games_lost) == ledger.games_in_all(played, id, are_won: false)

  var by_id = Map<Text, Rival>()
  for done, priced in played {
    invariant every other_id, other in by_id {
      other.id == other_id and has_true_totals(other, played[..done], id)
    }

    invariant every other_id: Text {
      by_id.has(other_id) or has_true_totals(Rival { id: other_id, name: "" }, played[..done], id)
    }

    invariant 1000 + by_id.values().sum(other => other.points) == ledger.rating(played[..done], id)
    invariant by_id.values().sum(other => other.games_won)
      == ledger.games_in_all(played[..done], id, are_won: true)
    invariant by_id.values().sum(other => other.games_lost)
      == ledger.games_in_all(played[..done], id, are_won: false)

    rival_id = priced.game.other_player(id)
    edit rival =
      by_id.get_or_insert(rival_id, Rival { id: rival_id, name: players.name_of(db, rival_id) })
    if priced.game.winner_id() == id { rival.wins += 1 } else { rival.losses += 1 }
    rival.games_won += priced.game.games_won_by(id)
    rival.games_lost += priced.game.games_won_by(rival_id)
    rival.points += priced.change_for(id)
  }

  by_id.values().sorted_by(rival => -(rival.wins + rival.losses))
}

// ## What the figures mean

spec fn is_line_of(ratings: [Int], played: [PricedGame], id: Str) -> Bool {
  ratings.size == played.size + 1
    and every i, rating in ratings { rating == ledger.rating(played[..i], id) }
}

spec fn has_true_totals(rival: Rival, played: [PricedGame], id: Str) -> Bool {
  rival.wins == ledger.wins_over(played, id, rival.id)
    and rival.losses == ledger.wins_over(played, rival.id, id)
    and rival.games_won == ledger.games_against(played, id, rival.id, are_won: true)
    and rival.games_lost == ledger.games_against(played, id, rival.id, are_won: false)
    and rival.points == ledger.gain_from(played, id, rival.id)
}
