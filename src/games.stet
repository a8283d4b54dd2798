// Games as the page shows them.
import fields
import extra/data_table { Query, ServerPage }
import server/backend { Now, User }
import ../share/actions { Action }
import ../share/scoreline { Scoreline }
import ./access { Part }
import ./game { Game, Status }
import ./history { History, PricedGame }
import ./ledger
import ./players
import ./roles { Role }
import ./state { State }

// `rating` is the one that they had before the game.
pub data Side { id: Text, name: Text, rating: Int, is_me: Bool }

// The winner here is the match's, and their `points` come first.
pub data ShownMatchGame { went_to_winner: Bool, points: (Int, Int)? }

// If it doesn't count, `points` is what it would pay.
pub data ShownGame {
  key id: Text,
  status: Status,
  winner: Side,
  loser: Side,
  scoreline: Scoreline,
  games: List<ShownMatchGame>,
  played_at: Moment,
  reported_at: Moment,
  reporter: Text,
  opponent: Text,
  points: Int,
  rematches: Size,
  my_part: Part,
}

pub ShownGame is fields.Fields

pub data ShownDecision { status: Status, decider: Text, at: Moment, reason: Text }

// How a report stands to the others of its game. `first_id` is the same for all of them,
// `previous_id` is the one that it corrects, and `latest_id` is the last correction, if it has been
// replaced.
pub data Versions { first_id: Text, previous_id: Text? = none, latest_id: Text? = none }

// `actions` depend on the time, and a page asks every two seconds for a query that takes `now`. So
// they aren't in ShownGame, which the lists of games use too.
pub data GameStory {
  game: ShownGame,
  decisions: List<ShownDecision>,
  actions: List<Action>,
  may_correct: Bool,
  versions: Versions,
}

export query one(user: User, db: State, now: Now, id: Text) -> GameStory {
  claim if succeeds { result.game.id == id }

  history = History(db)
  priced = history.games.first_where(it => it.id == id and access.may_see(user, it.game))
    else fail access.no_such_game()

  story(db, user, now, priced)
}

// The games that the user may see, newest first. With a `player_id`, they're only that player's.
export query list(user: User, db: State, player_id: Text?, query: Query) -> ServerPage<ShownGame> {
  var games = History(db).games
  games.retain(priced => access.may_see(user, priced.game))
  if player_id is some(id) { games.retain(priced => priced.game.has_player(id)) }
  games.reverse()

  page = query.page_of(games)
  ServerPage { rows: page.rows.map(priced => shown(db, user, priced)), total: page.total, query }
}

// The open reports of games that the user played in, oldest first.
export query my_open(user: User, db: State, now: Now) -> List<GameStory> {
  open_stories(db, user, now, [:reporter, :opponent])
}

// The open reports of other people's games, oldest first.
export query to_referee(user: User, db: State, now: Now) -> List<GameStory> {
  access.check_organizer(user)
  open_stories(db, user, now, [:referee])
}

fn open_stories(db: State, user: User, now: Moment, parts: [Part]) -> List<GameStory> {
  proved require not parts.has(:onlooker)

  History(db).games
    .filter(
      priced => priced.game.status.is_open()
        and parts.has(access.part_in(priced.game, user.id, user.role))
    )
    .map(priced => story(db, user, now, priced))
}

// How many reports are waiting for the user.
pub data ToDo { to_answer: Int, to_settle: Int }

export query to_do(user: User, db: State) -> ToDo {
  open = db.games.all_by(it => it.open).values()
  ToDo {
    to_answer: open.count(game => access.has_to_answer(user, game)),
    to_settle: open.count(game => access.has_to_settle(user, game)),
  }
}

fn story(db: State, user: User, now: Moment, priced: PricedGame) -> GameStory {
  proved require is_their_business(user, priced.game)

  decisions = access.decisions(db, user, priced.id).map(decision => ShownDecision {
    status: decision.status,
    decider: players.name_of(db, decision.decider_id),
    at: decision.at,
    reason: decision.reason,
  })

  GameStory {
    game: shown(db, user, priced),
    decisions,
    actions: access.actions(user, priced.game, now),
    may_correct: access.may_correct(user, priced.game),
    versions: versions(db, user, priced.id, priced.game),
  }
}

fn versions(db: State, user: User, id: Str, game: Game) -> Versions {
  // An onlooker isn't told that a game had earlier reports, since those don't count.
  claim result == (Versions { first_id: id })
    or game.has_player(user.id)
    or user.role >= Role.organizer.rank()

  if not access.may_see_versions(user, game) { return Versions { first_id: id } }
  Versions {
    first_id: game.first_id(id),
    previous_id: game.report.correction?.replaces_id,
    latest_id: if game.status is :replaced { db.latest_of(id, game)?.0 } else { none },
  }
}

fn shown(db: State, user: User, priced: PricedGame) -> ShownGame {
  require access.may_see(user, priced.game)

  // Every ShownGame comes from here, so each query has to prove this.
  proved require is_their_business(user, priced.game)

  claim result.id == priced.id and result.status == priced.game.status
  claim result.winner.id == ledger.winner(priced.game)
    and result.loser.id == ledger.loser(priced.game)
  claim result.winner.rating == priced.price.winner_rating
    and result.loser.rating == priced.price.loser_rating
  claim result.points == priced.price.points and result.rematches == priced.price.rematches

  // An opponent who confirms goes by these.
  claim result.winner.is_me == (user.id == ledger.winner(priced.game))
    and result.loser.is_me == (user.id == ledger.loser(priced.game))
  claim db.players.row(result.winner.id)?.name == result.winner.name
    and db.players.row(result.loser.id)?.name == result.loser.name
  claim result.played_at == priced.game.report.played_at
  claim ledger.is_scoreline_of(result.scoreline, priced.game)
  claim are_games_of(result.games, priced.game)

  PricedGame { id, game, price } = priced
  ShownGame {
    id,
    status: game.status,
    winner: side(db, user, game.winner_id(), price.winner_rating),
    loser: side(db, user, game.loser_id(), price.loser_rating),
    scoreline: game.scoreline(),
    games: match_games(game),
    played_at: game.report.played_at,
    reported_at: game.report.reported_at,
    reporter: players.name_of(db, game.report.reporter_id),
    opponent: players.name_of(db, game.report.opponent_id),
    points: price.points,
    rematches: price.rematches,
    my_part: access.part_in(game, user.id, user.role),
  }
}

fn side(db: State, user: User, id: Str, rating: Int) -> Side {
  Side { id, name: players.name_of(db, id), rating, is_me: id == user.id }
}

fn match_games(game: Game) -> List<ShownMatchGame> {
  if game.status is :overturned { return [] }
  game.report.games.map(played => {
    went_to_winner = played.reporter_won == game.report.reporter_won
    ShownMatchGame { went_to_winner, points: played.score?.from_side(has_won: went_to_winner) }
  })
}

// ## What may be shown

spec fn are_games_of(listed: [ShownMatchGame], game: Game) -> Bool {
  if game.status is :overturned { return listed.is_empty() }
  listed.size == game.report.games.size and every i, played in game.report.games {
    ShownMatchGame { went_to_winner, points } = listed[i]
    taker = if played.reporter_won { game.report.reporter_id } else { game.report.opponent_id }
    went_to_winner == (taker == ledger.winner(game))
      and played.score?.winner == (if went_to_winner { points?.0 } else { points?.1 })
      and played.score?.loser == (if went_to_winner { points?.1 } else { points?.0 })
  }
}

// access.stet says the same in its own way, so that one slip can't loosen both.
spec fn is_their_business(user: User, game: Game) -> Bool {
  ledger.counts(game)
    or user.id == game.report.reporter_id
    or user.id == game.report.opponent_id
    or user.role >= Role.organizer.rank()
}
