// Ratings aren't saved. They're worked out from the games each time, in the order played, and
// nothing here knows when a game was confirmed.
import ./game { Game }
import ./ledger
import ./ratings { Price, Ratings, Win }
import ./state { State }

// For a game that doesn't count, `price` is what it would pay if it were confirmed now.
pub data PricedGame { id: Text, game: Game, price: Price }

pub fn PricedGame.change_for(self, player_id: Str) -> Int {
  claim result == ledger.gain(self, player_id)

  if not @game.status.counts() or not @game.has_player(player_id) { return 0 }
  if player_id == @game.winner_id() { @price.points } else { -@price.points }
}

pub type History { pub readonly games: List<PricedGame>, pub readonly ratings: Ratings }
  // A rating is 1000, plus what was won and lost in the games that count.
  claim every id: Text { @ratings.rating(id) == ledger.rating(@games, id) }
  // The next game's price will count the pair's games that week.
  claim has_meetings_of(@ratings, @games)
  // Each game is priced from what the games before it left, and from nothing else.
  claim every i, priced in @games { is_priced_after(priced, @games[..i]) }

spec fn has_meetings_of(ratings: Ratings, games: [PricedGame]) -> Bool {
  every win: Win {
    ratings.games_between(win.week, win.winner_id, win.loser_id)
      == ledger.meetings(games, win.week, win.winner_id, win.loser_id)
  }
}

// A Price's own claim says what it pays, given these three.
pub spec fn is_priced_after(priced: PricedGame, earlier: [PricedGame]) -> Bool {
  PricedGame { game, price, .. } = priced
  price.winner_rating == ledger.rating(earlier, ledger.winner(game))
    and price.loser_rating == ledger.rating(earlier, ledger.loser(game))
    and price.rematches
      == ledger.meetings(earlier, game.report.week, ledger.winner(game), ledger.loser(game))
}

pub fn History.new(db: State) -> History {
  // The games are in the order played.
  claim every i in 1..result.games.size {
    result.games[i - 1].game.report.played_at <= result.games[i].game.report.played_at
  }

  // Those played at the same moment are in the order of their ids.
  claim every i in 1..result.games.size {
    if result.games[i - 1].game.report.played_at == result.games[i].game.report.played_at {
      result.games[i - 1].id < result.games[i].id
    }
  }

  // It has every saved game, once.
  claim is_permutation(result.games.map(priced => (priced.id, priced.game)), db.games.entries())

  // Ids are in the order reported, and the sort keeps that order for a tie.
  var games = db.games.all().to_list()
  games.sort_by(((_, game)) => game.report.played_at)
  replay(games)
}

fn replay(take in_order: List<(Text, Game)>) -> History {
  claim result.games.map(priced => (priced.id, priced.game)) == old in_order

  var history = History { games: [], ratings: Ratings() }
  for (id, game) in take in_order { history.add(id, game) }
  history
}

fn History.add(edit self, take id: Text, take game: Game) {
  claim @games.map(it => (it.id, it.game))
    == (old @games).map(it => (it.id, it.game)) + [(old id, old game)]

  win = Win { winner_id: game.winner_id(), loser_id: game.loser_id(), week: game.report.week }
  price = if game.status.counts() { @ratings.record(win) } else { @ratings.price(win) }
  priced = PricedGame { id, game, price }
  prove every player_id: Text {
    @ratings.rating(player_id) == (old @ratings).rating(player_id) + ledger.gain(priced, player_id)
  }

  @games.push(priced)
}
