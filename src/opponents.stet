// What a game against each colleague would put at stake, if it were played now.
import fields
import time { Date }
import server/backend { Now, User }
import ./game { Game }
import ./history { History, PricedGame }
import ./ledger
import ./office
import ./rankings { Standing }
import ./ratings { Ratings, Win }
import ./state { State }

// `unconfirmed` counts the pair's open reports from this week, each of which may halve the stakes.
pub data Opponent {
  key id: Text,
  name: Text,
  rating: Int,
  gain: Int,
  loss: Int,
  rematches: Size,
  unconfirmed: Int = 0,
  wins: Int = 0,
  losses: Int = 0,
}

pub Opponent is fields.Fields

pub data Outlook { week: Date, me: Standing, opponents: List<Opponent> }

// Those with the most to give come first.
export query outlook(user: User, db: State, now: Now) -> Outlook {
  spec so_far = History(db)
  claim succeeds and result.week == office.week_of(db, now) and result.me.id == user.id
  claim succeeds and rankings.standings(db, so_far, result.week).has(result.me)
  claim succeeds and every opponent in result.opponents {
    has_true_stakes(opponent, user.id, so_far, result.week)
      and has_record_of(opponent, user.id, so_far.games, result.week)
  }

  // It has every colleague who hasn't left and isn't taking a break, and nobody else.
  claim succeeds and every id: Text {
    result.opponents.any(opponent => opponent.id == id) == can_be_played(db, user.id, id)
  }

  (history, week) = (History(db), office.week_of(db, now))
  everyone = rankings.standings(db, history, week)
  var by_id = available(db, history, week, user.id, everyone)
  add_games(edit by_id, history.games, week, user.id)
  prove every id: Text { by_id.has(id) == can_be_played(db, user.id, id) }
  prove every id: Text {
    by_id.has(id) == by_id.values().any(opponent => opponent.id == id)
  }

  me = everyone.first_where(it => it.id == user.id) else panic("every account has a player")
  Outlook { week, me, opponents: by_id.values().sorted_by(opponent => -opponent.gain) }
}

fn available(
  db: State,
  history: History,
  week: Date,
  my_id: Str,
  everyone: [Standing],
) -> Map<Text, Opponent> {
  proved require every other in everyone { other.rating == ledger.rating(history.games, other.id) }
  claim every id: Text {
    result.has(id) == (can_be_played(db, my_id, id) and everyone.any(other => other.id == id))
  }

  claim every id, opponent in result {
    opponent.id == id
      and opponent == opponent.without_record()
      and has_true_stakes(opponent, my_id, history, week)
  }

  var by_id = Map<Text, Opponent>()
  for other in everyone {
    if other.id == my_id or not is_available(db, other.id) { continue }
    by_id[other.id] = with_stakes(history.ratings, week, my_id, other)
  }

  by_id
}

fn add_games(edit by_id: Map<Text, Opponent>, games: [PricedGame], week: Date, my_id: Str) {
  proved require every id, opponent in by_id {
    opponent.id == id and opponent == opponent.without_record()
  }

  claim by_id.keys() == (old by_id).keys()
  claim every id, opponent in by_id {
    (old by_id).get(id) == opponent.without_record() and has_record_of(opponent, my_id, games, week)
  }

  for done, priced in games {
    invariant by_id.keys() == (old by_id).keys()
    invariant every id, opponent in by_id { (old by_id).get(id) == opponent.without_record() }
    invariant every id, opponent in by_id {
      opponent.id == id and has_record_of(opponent, my_id, games[..done], week)
    }

    game = priced.game
    if game.has_player(my_id) and edit by_id.get(game.other_player(my_id)) is some(opponent) {
      opponent.add(game, week)
    }
  }
}

fn is_available(db: State, id: Str) -> Bool {
  db.players.get(id) is some(player) and not player.has_left and not player.is_on_break
}

fn with_stakes(ratings: Ratings, week: Date, my_id: Str, other: Standing) -> Opponent {
  if_won = ratings.price(Win { winner_id: my_id, loser_id: other.id, week })
  if_lost = ratings.price(Win { winner_id: other.id, loser_id: my_id, week })
  Opponent {
    id: other.id,
    name: other.name,
    rating: other.rating,
    gain: if_won.points,
    loss: if_lost.points,
    rematches: if_won.rematches,
  }
}

fn Opponent.add(edit self, game: Game, this_week: Date) {
  if game.status.counts() {
    if game.winner_id() == @id { @losses += 1 } else { @wins += 1 }
  } else if game.status.is_open() and game.report.week == this_week {
    @unconfirmed += 1
  }
}

// ## What the figures mean

spec fn can_be_played(db: State, my_id: Str, id: Str) -> Bool {
  id != my_id and db.players.row(id) is some(player) and not (player.has_left or player.is_on_break)
}

// fairness.stet proves that the next game moves the ratings by just this price.
spec fn has_true_stakes(opponent: Opponent, my_id: Str, history: History, week: Date) -> Bool {
  opponent.id != my_id
    and opponent.gain
      == history.ratings.price(Win { winner_id: my_id, loser_id: opponent.id, week }).points
    and opponent.loss
      == history.ratings.price(Win { winner_id: opponent.id, loser_id: my_id, week }).points
    and opponent.rating == ledger.rating(history.games, opponent.id)
    and opponent.rematches == ledger.meetings(history.games, week, my_id, opponent.id)
}

spec fn has_record_of(opponent: Opponent, my_id: Str, games: [PricedGame], week: Date) -> Bool {
  opponent.wins == ledger.wins_over(games, my_id, opponent.id)
    and opponent.losses == ledger.wins_over(games, opponent.id, my_id)
    and opponent.unconfirmed == ledger.open_reports(games, week, my_id, opponent.id)
}

spec fn Opponent.without_record(self) -> Opponent {
  Opponent { ..self, wins: 0, losses: 0, unconfirmed: 0 }
}
