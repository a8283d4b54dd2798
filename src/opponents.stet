// What a game against each colleague would put at stake, if it were played now.
import fields
import time { Date }
import server/backend { Now, User }
import ./game { Game }
import ./history { History }
import ./office
import ./rankings { Standing }
import ./ratings { Ratings, Win }
import ./state { State }

// `unconfirmed` counts the pair's open reports from this week, each of which may halve the stakes.
pub data Opponent {
  key id: Text,
  name: Text,
  rating: Int,
  gain: Int,
  loss: Int,
  rematches: Size,
  unconfirmed: Int = 0,
  wins: Int = 0,
  losses: Int = 0,
}

pub Opponent is fields.Fields

pub data Outlook { week: Date, me: Standing, opponents: List<Opponent> }

// Those with the most to give come first.
export query outlook(user: User, db: State, now: Now) -> Outlook {
  (history, week) = (History(db), office.week_of(db, now))
  everyone = rankings.standings(db, history, week)
  var by_id = Map<Text, Opponent>()
  for other in everyone {
    if other.id == user.id or not is_available(db, other.id) { continue }
    by_id[other.id] = with_stakes(history.ratings, week, user.id, other)
  }

  for priced in history.games {
    game = priced.game
    if game.has_player(user.id) and edit by_id.get(game.other_player(user.id)) is some(opponent) {
      opponent.add(game, week)
    }
  }

  me = everyone.first_where(it => it.id == user.id) else panic("every account has a player")
  Outlook { week, me, opponents: by_id.values().sorted_by(opponent => -opponent.gain) }
}

fn is_available(db: State, id: Str) -> Bool {
  db.players.get(id) is some(player) and not player.has_left and not player.is_on_break
}

fn with_stakes(ratings: Ratings, week: Date, my_id: Str, other: Standing) -> Opponent {
  if_won = ratings.price(Win { winner_id: my_id, loser_id: other.id, week })
  if_lost = ratings.price(Win { winner_id: other.id, loser_id: my_id, week })
  Opponent {
    id: other.id,
    name: other.name,
    rating: other.rating,
    gain: if_won.points,
    loss: if_lost.points,
    rematches: if_won.rematches,
  }
}

fn Opponent.add(edit self, game: Game, this_week: Date) {
  if game.status.counts() {
    if game.winner_id() == @id { @losses += 1 } else { @wins += 1 }
  } else if game.status.is_open() and game.report.week == this_week {
    @unconfirmed += 1
  }
}
