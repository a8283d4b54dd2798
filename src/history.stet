// Ratings aren't saved. They're worked out from the games each time, in the order played, and
// nothing here knows when a game was confirmed.
import ../share/points { starting_rating }
import ./game { Game }
import ./ratings { Price, Ratings, Win }
import ./state { State }

// For a game that doesn't count, `price` is what it would pay if it were confirmed now.
pub data PricedGame { id: Text, game: Game, price: Price }

pub fn PricedGame.change_for(self, player_id: Str) -> Int {
  if not @game.status.counts() or not @game.has_player(player_id) { return 0 }
  if player_id == @game.winner_id() { @price.points } else { -@price.points }
}

pub data History { games: List<PricedGame>, ratings: Ratings }

pub fn History.new(db: State) -> History {
  // The games are in the order played.
  claim every i in 1..result.games.size {
    result.games[i - 1].game.report.played_at <= result.games[i].game.report.played_at
  }

  // It has every saved game, once.
  claim is_permutation(result.games.map(priced => (priced.id, priced.game)), db.games.entries())

  // Ids are in the order reported, and the sort keeps that order for a tie.
  var games = db.games.all().to_list()
  games.sort_by(((_, game)) => game.report.played_at)
  replay(games)
}

fn replay(take in_order: List<(Text, Game)>) -> History {
  claim result.games.map(priced => (priced.id, priced.game)) == old in_order

  // A rating is made of each game that counts, once, and of nothing else.
  claim every player_id: Text {
    result.ratings.rating(player_id)
      == starting_rating + result.games.sum(priced => priced.change_for(player_id))
  }

  var games = List<PricedGame>(), ratings = Ratings()
  for (id, game) in take in_order {
    win = Win { winner_id: game.winner_id(), loser_id: game.loser_id(), week: game.report.week }
    price = if game.status.counts() { ratings.record(win) } else { ratings.price(win) }
    games.push(PricedGame { id, game, price })
  }

  History { games, ratings }
}
