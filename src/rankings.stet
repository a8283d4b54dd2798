// Where everyone stands. Only the games that count come into it.
import fields
import time { Date }
import extra/text_order
import server/backend { Now, User }
import ./history { History, PricedGame }
import ./office
import ./state { State }

// `form` says whether each of their latest games was a win, oldest first.
pub data Standing {
  key id: Text,
  name: Text,
  rating: Int,
  has_left: Bool,
  rank: Int? = none,
  wins: Int = 0,
  losses: Int = 0,
  form: List<Bool> = [],
  week_change: Int = 0,
  week_opponents: Int = 0,
}

pub Standing is fields.Fields

const form_length = 5

export query list(_: User, db: State, now: Now) -> List<Standing> {
  standings(db, History(db), office.week_of(db, now)).filter(standing => standing.rank is not none)
}

// Every player, ranked or not, from the highest rating down and then by name.
pub fn standings(db: State, history: History, this_week: Date) -> List<Standing> {
  var by_id = Map<Text, Standing>()
  for (id, player) in db.players.all().to_list() {
    rating = history.ratings.rating(id)
    by_id[id] = Standing { id, name: player.name, rating, has_left: player.has_left }
  }

  for priced in history.games {
    if not priced.game.status.counts() { continue }
    report = priced.game.report
    by_id[report.reporter_id].add(priced, this_week)
    by_id[report.opponent_id].add(priced, this_week)
  }

  var everyone = by_id.values()
  text_order.sort_by(edit everyone, standing => standing.name)
  everyone.sort_by(standing => -standing.rating)
  give_ranks(edit everyone)
  everyone
}

fn Standing.add(edit self, priced: PricedGame, this_week: Date) {
  is_win = priced.game.winner_id() == @id
  if is_win { @wins += 1 } else { @losses += 1 }
  @form.push(is_win)
  if @form.size > form_length { _ = @form.remove(0) }

  if priced.game.report.week == this_week {
    @week_change += priced.change_for(@id)
    if priced.price.rematches == 0 { @week_opponents += 1 }
  }
}

fn Standing.is_ranked(self) -> Bool { @wins + @losses > 0 and not @has_left }

fn give_ranks(edit everyone: List<Standing>) {
  ratings = everyone.filter(standing => standing.is_ranked()).map(standing => standing.rating)
  for edit standing in everyone {
    if standing.is_ranked() {
      standing.rank = 1 + ratings.count(rating => rating > standing.rating)
    }
  }
}
