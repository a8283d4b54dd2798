// Where everyone stands. Only the games that count come into it.
import fields
import time { Date }
import extra/text_order
import server/backend { Now, User }
import ./history { History, PricedGame }
import ./ledger
import ./office
import ./state { State }

// `form` says whether each of their latest games was a win, oldest first.
pub data Standing {
  key id: Text,
  name: Text,
  rating: Int,
  has_left: Bool,
  rank: Int? = none,
  wins: Int = 0,
  losses: Int = 0,
  form: List<Bool> = [],
  week_change: Int = 0,
  week_opponents: Int = 0,
}

pub Standing is fields.Fields

const form_length = 5

export query list(_: User, db: State, now: Now) -> List<Standing> {
  spec games = History(db).games
  claim succeeds and every standing in result {
    has_true_figures(standing, db, games, office.week_of(db, now))
      and has_true_rank(standing, result)
  }

  // It has everyone who has a game that counts and hasn't left, and nobody else.
  claim succeeds and every id: Text {
    result.any(standing => standing.id == id)
      == (db.players.row(id)?.has_left == false
        and ledger.wins(games, id) + ledger.losses(games, id) > 0)
  }

  claim succeeds and every i in 1..result.size { result[i - 1].rating >= result[i].rating }

  standings(db, History(db), office.week_of(db, now)).filter(standing => standing.rank is not none)
}

// Every player, ranked or not, from the highest rating down and then by name.
pub fn standings(db: State, history: History, this_week: Date) -> List<Standing> {
  claim is_permutation(result.map(standing => standing.id), db.players.entries().map(row => row.0))
  claim every standing in result { has_true_figures(standing, db, history.games, this_week) }
  claim every standing in result { has_true_rank(standing, result) }
  claim every i in 1..result.size { result[i - 1].rating >= result[i].rating }

  var by_id = with_ratings_only(db, history)
  add_games(edit by_id, history.games, this_week)
  var everyone = by_id.values()
  prove everyone.map(standing => standing.id) == db.players.entries().map(row => row.0)
  put_best_first(edit everyone)
  prove is_permutation(
    everyone.map(standing => standing.id),
    db.players.entries().map(row => row.0),
  )

  give_ranks(edit everyone)
  everyone
}

fn with_ratings_only(db: State, history: History) -> Map<Text, Standing> {
  claim result.keys() == db.players.entries().map(row => row.0)
  claim every id, standing in result {
    standing.id == id
      and standing.rank is none
      and is_rated_player(standing, db, history.games)
      and standing == standing.without_totals()
  }

  var by_id = Map<Text, Standing>()
  for (id, player) in db.players.all().to_list() {
    rating = history.ratings.rating(id)
    by_id[id] = Standing { id, name: player.name, rating, has_left: player.has_left }
  }

  by_id
}

fn add_games(edit by_id: Map<Text, Standing>, games: [PricedGame], this_week: Date) {
  proved require every id, standing in by_id {
    standing.id == id and standing == standing.without_totals()
  }

  claim by_id.keys() == (old by_id).keys()
  claim every id, standing in by_id {
    (old by_id).get(id) == standing.without_totals() and has_totals_of(standing, games, this_week)
  }

  for done, priced in games {
    invariant by_id.keys() == (old by_id).keys()
    invariant every id, standing in by_id { (old by_id).get(id) == standing.without_totals() }
    invariant every id, standing in by_id {
      standing.id == id and has_totals_of(standing, games[..done], this_week)
    }

    if not priced.game.status.counts() { continue }
    report = priced.game.report
    by_id[report.reporter_id].add(priced, this_week)
    by_id[report.opponent_id].add(priced, this_week)
  }
}

fn Standing.add(edit self, priced: PricedGame, this_week: Date) {
  is_win = priced.game.winner_id() == @id
  if is_win { @wins += 1 } else { @losses += 1 }
  @form.push(is_win)
  if @form.size > form_length { _ = @form.remove(0) }

  if priced.game.report.week == this_week {
    @week_change += priced.change_for(@id)
    if priced.price.rematches == 0 { @week_opponents += 1 }
  }
}

fn put_best_first(edit everyone: List<Standing>) {
  claim is_permutation(everyone, old everyone)
  claim every i in 1..everyone.size { everyone[i - 1].rating >= everyone[i].rating }

  text_order.sort_by(edit everyone, standing => standing.name)
  everyone.sort_by(standing => -standing.rating)
}

fn Standing.is_ranked(self) -> Bool { @wins + @losses > 0 and not @has_left }

fn give_ranks(edit everyone: List<Standing>) {
  proved require every standing in everyone { standing.rank is none }
  claim everyone.map(standing => standing.id) == (old everyone).map(standing => standing.id)
  claim everyone.size == old everyone.size
    and every i, standing in everyone { Standing { ..standing, rank: none } == (old everyone)[i] }
  claim every standing in everyone { has_true_rank(standing, everyone) }

  ratings = everyone.filter(standing => standing.is_ranked()).map(standing => standing.rating)
  for edit standing in everyone {
    if standing.is_ranked() {
      standing.rank = 1 + ratings.count(rating => rating > standing.rating)
    }
  }
}

// ## What the figures mean

pub spec fn has_true_figures(
  standing: Standing,
  db: State,
  games: [PricedGame],
  this_week: Date,
) -> Bool {
  is_rated_player(standing, db, games) and has_totals_of(standing, games, this_week)
}

spec fn is_rated_player(standing: Standing, db: State, games: [PricedGame]) -> Bool {
  player = db.players.row(standing.id) else return false
  standing.name == player.name
    and standing.has_left == player.has_left
    and standing.rating == ledger.rating(games, standing.id)
}

// `form` and `week_opponents` are only tested.
spec fn has_totals_of(standing: Standing, games: [PricedGame], this_week: Date) -> Bool {
  standing.wins == ledger.wins(games, standing.id)
    and standing.losses == ledger.losses(games, standing.id)
    and standing.week_change == ledger.week_gain(games, this_week, standing.id)
}

spec fn Standing.without_totals(self) -> Standing {
  Standing { id: @id, name: @name, rating: @rating, has_left: @has_left, rank: @rank }
}

spec fn deserves_rank(standing: Standing) -> Bool {
  standing.wins + standing.losses > 0 and not standing.has_left
}

spec fn has_true_rank(standing: Standing, everyone: [Standing]) -> Bool {
  rank = standing.rank else return not deserves_rank(standing)
  deserves_rank(standing)
    and rank == 1 + everyone.count(other => deserves_rank(other) and other.rating > standing.rating)
}
