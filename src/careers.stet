// One player's rating over time, and how they've done against each colleague.
import calls
import fields
import server/backend { Now, User }
import ../share/points { starting_rating }
import ./history { History, PricedGame }
import ./office
import ./players
import ./rankings { Standing }
import ./state { State }

// `points` is what the player has taken from this rival, less what they've given up to them.
pub data Rival { key id: Text, name: Text, wins: Int = 0, losses: Int = 0, points: Int = 0 }

pub Rival is fields.Fields

// `ratings` starts with the one before their first game, and has one more for each game.
pub data Career { standing: Standing, ratings: List<Int>, rivals: List<Rival> }

export query one(_: User, db: State, now: Now, id: Text) -> Career {
  history = History(db)
  everyone = rankings.standings(db, history, office.week_of(db, now))
  standing =
    everyone.first_where(it => it.id == id) else fail calls.not_found("There's no such player.")
  played =
    history.games.filter(priced => priced.game.status.counts() and priced.game.has_player(id))
  Career { standing, ratings: ratings_through(played, id), rivals: rivals_in(db, played, id) }
}

fn ratings_through(played: [PricedGame], id: Str) -> List<Int> {
  var ratings: List<Int> = [starting_rating]
  for priced in played {
    ratings.push(ratings[ratings.size - 1] + priced.change_for(id))
  }

  ratings
}

// Those whom they've played most come first.
fn rivals_in(db: State, played: [PricedGame], id: Str) -> List<Rival> {
  var by_id = Map<Text, Rival>()
  for priced in played {
    rival_id = priced.game.other_player(id)
    edit rival =
      by_id.get_or_insert(rival_id, Rival { id: rival_id, name: players.name_of(db, rival_id) })
    if priced.game.winner_id() == id { rival.wins += 1 } else { rival.losses += 1 }
    rival.points += priced.change_for(id)
  }

  by_id.values().sorted_by(rival => -(rival.wins + rival.losses))
}
