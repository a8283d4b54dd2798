// What the server saves, and the rules that it follows. Rows are held in memory, and each change is
// synced to a log on disk before the reply is sent.
import time { Date }
import tzdata
import unicode
import server/members
import server/private_rows { Private }
import server/saved_state { Tx }
import server/store
import ../share/reporting { days_to_report, reports_per_day }
import ./access
import ./game { Correction, Decision, Game, Report, Status }
import ./ledger
import ./roles { Role }

// A form shows the message that follows each `where`.
pub type UserName = Text
  where not it.is_blank() and it.char_count() <= 60, "Enter a name of up to 60 characters."

// `has_left` is true while their account is disabled.
pub data Player { name: UserName, is_on_break: Bool = false, has_left: Bool = false }

pub data PlayerIndexes { name: store.Index<Text> }

pub PlayerIndexes is store.Indexes<Text, Player> {
  fn add_keys(edit self, _id: Text, player: Player) {
    @name.add_unique(unicode.name_key(player.name))
  }
}

pub data GameIndexes {
  player: store.Index<Text>,
  open: store.Index<Moment>,
  slot: store.Index<(Text, Text, Moment)>,
  reporter_and_day: store.Index<(Text, Date)>,
  latest: store.Index<Text>,
}

pub GameIndexes is store.Indexes<Text, Game> {
  fn add_keys(edit self, id: Text, game: Game) {
    Report { reporter_id, opponent_id, played_at, reported_at, .. } = game.report
    @player.add(reporter_id)
    @player.add(opponent_id)
    @reporter_and_day.add((reporter_id, time.date(reported_at)))
    if game.status.is_open() { @open.add(played_at) }

    // Of a report and its corrections, just one hasn't been replaced.
    if game.status is not :replaced { @latest.add_unique(game.first_id(id)) }

    // Two people have one standing report for a moment, whichever of them made it.
    if game.status.is_standing() {
      @slot.add_unique((reporter_id, opponent_id, played_at))
      @slot.add_unique((opponent_id, reporter_id, played_at))
    }
  }
}

pub type State {
  // by account id
  pub players: store.Table<Text, Player, store.InMemory, PlayerIndexes> = store.Table(),
  pub games: store.Table<Text, Game, store.InMemory, GameIndexes> = store.Table(),

  // These are under their game's id, which is also their owner. They're private because they hold
  // what colleagues have said about each other.
  pub decisions: store.Table<(Text, Text), Private<Decision>> = store.Table(),
  pub time_zone: Text = "UTC",
}

pub State is store.Tables

// How many games someone has reported on the day of `at`, in UTC, whatever became of them.
pub fn State.reports_that_day(self, reporter_id: Str, at: Moment) -> Int {
  @games.count_by(it => it.reporter_and_day, (reporter_id, time.date(at)))
}

// The last of a report's corrections and its id, or else the report itself.
pub fn State.latest_of(self, id: Str, game: Game) -> (Text, Game)? {
  @games.find(it => it.latest, game.first_id(id))
}

pub const database = saved_state.Database<State>.new()

// Users sign in with an email address that they've shown is theirs. Their session is in a cookie.
pub const store_options: saved_state.Options = saved_state.Options {
  members: members.Options {
    token_transport: :cookie,
    names: :confirmed_emails,
    // So that an admin who leaves can be removed by another. Any admin can then demote or disable
    // the rest, so say that in your README.
    top_role: Role.admin.rank(),
  },
}

pub State is saved_state.Stored {
  keeps_members = true
  keeps_jobs = true
  staff_role = Role.organizer.rank()  // The lowest rank for an export that takes `Staff`.

  // This runs after every change, whichever mutation, job or sign-up made it. If a rule is broken,
  // nothing is saved. Each is a function below, in this order. All but one are also proved, so that
  // no route or job can break them, and `ids_are_in_order` says why it isn't.
  fn rules(before: State, after: State, edit tx: Tx) {
    // A new table won't compile until it's listed here, so that its rules aren't forgotten.
    State { players: _, games: _, decisions: _, time_zone: _ } = after

    // The office
    players_edit_their_own_profiles(before, after, edit tx)
    organizers_set_the_time_zone(before, after, edit tx)

    // Reporting
    games_start_as_own_reports(before, after, edit tx)
    reports_are_in_their_week(before, after, edit tx)
    matches_are_possible(before, after, edit tx)
    reports_are_within_the_limit(before, after, edit tx)
    ids_are_in_order(before, after, edit tx)

    // Correcting
    corrections_replace_open_reports(before, after, edit tx)
    replaced_reports_have_corrections(before, after, edit tx)
    corrections_remember_rejections(before, after, edit tx)

    // Deciding
    reports_only_move_on(before, after, edit tx)
    deciders_are_allowed(before, after, edit tx)
    withdrawals_leave_a_week(before, after, edit tx)
    decisions_are_recorded(before, after, edit tx)
    records_are_true(before, after, edit tx)

    // These two are about all the rows at once, so they're proved and never run. The `slot` and
    // `latest` indexes back them up, as the server runs and when it starts.
    if not tx.skips_proof {
      proved require if before.has_no_game_twice() { after.has_no_game_twice() }
      proved require if before.has_one_latest_report_each() { after.has_one_latest_report_each() }
    }
  }

  // These are guarded. A start also runs them, on rows that another release may have saved, which
  // no proof about this one's routes could cover.
  fn invariants(before: State, after: State, edit checks: saved_state.Checks) {
    State { players, games, .. } = after
    players_exist = games.all_new_values(
      before.games,
      game => game.report,
      report => players.has(report.reporter_id) and players.has(report.opponent_id),
    )
    checks.guard_rule("a game's players exist", players_exist)

    players_stay = players.all_changes(before.players, (id, _, _) => {
      players.has(id) or games.count_by(it => it.player, id) == 0
    })

    checks.guard_rule("a player who has games isn't removed", players_stay)
  }
}

// ## Rules for the office

fn players_edit_their_own_profiles(before: State, after: State, edit tx: Tx) {
  only_own = after.players.all_changes(before.players, (id, _, _) => id == tx.user_id)
  holds = only_own or is_by_organizer(tx)

  kept = tx.keeps_rule("only an organizer can change someone else's profile", holds)
  proved require kept
}

fn organizers_set_the_time_zone(before: State, after: State, edit tx: Tx) {
  holds = after.time_zone == before.time_zone or is_by_organizer(tx)
  kept = tx.keeps_rule("only an organizer sets the time zone", holds)
  proved require kept
}

// ## Rules for reporting

fn games_start_as_own_reports(before: State, after: State, edit tx: Tx) {
  holds = after.games.all_changes(before.games, (_, old_game, new_game) => {
    game = new_game else return true
    old_game is not none
      or (game.status is :waiting
        and game.report.reporter_id == tx.user_id
        and game.report.reported_at == tx.now)
  })

  kept = tx.keeps_rule("a game starts as its reporter's own unconfirmed report", holds)
  proved require kept
}

// This isn't an invariant, since a report keeps its week when the time zone changes.
fn reports_are_in_their_week(before: State, after: State, edit tx: Tx) {
  holds = after.games.all_new_values(
    before.games,
    game => game.report,
    report => has_right_week(report, after.time_zone),
  )

  kept = tx.keeps_rule("a new report is in the week that it was played", holds)
  proved require kept
}

// This doesn't call office.week_of, so that a slip there breaks the rule.
fn has_right_week(report: Report, time_zone: Str) -> Bool {
  tzdata.load(time_zone) is some(zone)
    and report.week == zone.to_local(report.played_at).date.monday()
}

fn matches_are_possible(before: State, after: State, edit tx: Tx) {
  holds = after.games.all_new_values(before.games, game => game.report, could_have_been_played)
  kept = tx.keeps_rule("a match could have been played", holds)
  proved require kept
}

// This doesn't call matches.is_decided, so that a slip there breaks the rule.
fn could_have_been_played(report: Report) -> Bool {
  Report { reporter_won, score, best_of, games, .. } = report
  it_takes = match best_of {
    3 => 2
    5 => 3
    7 => 4
    else => return best_of == 1 and games.is_empty()
  }

  by_reporter = games.count(game => game.reporter_won)
  by_winner = if reporter_won { by_reporter } else { games.size - by_reporter }
  games.last()?.reporter_won == reporter_won
    and by_winner == it_takes
    and games.size - by_winner < it_takes
    and score is none
}

fn reports_are_within_the_limit(before: State, after: State, edit tx: Tx) {
  holds = after.games.all_new_values(
    before.games,
    game => game.report,
    report => after.reports_that_day(report.reporter_id, report.reported_at) <= reports_per_day,
  )

  kept = tx.keeps_rule("nobody reports too many games in a day", holds)
  proved require kept
}

// Games that were played at the same moment are rated in the order of their ids. This is only
// guarded, since the store makes the ids, and the prover isn't told that each sorts after the rest.
fn ids_are_in_order(before: State, after: State, edit tx: Tx) {
  holds = after.games.all_changes(before.games, (id, old_game, _) => {
    old_game is not none or before.games.all().after(id).limit(1).count() == 0
  })

  tx.guard_rule("a new game's id comes after every earlier one", holds)
}

// ## Rules for correcting

fn corrections_replace_open_reports(before: State, after: State, edit tx: Tx) {
  holds = after.games.all_changes(before.games, (_, old_game, new_game) => {
    game = new_game else return true
    replaced_id = game.report.correction?.replaces_id else return true
    old_game is not none
      or (before.games.get(replaced_id) is some(was)
        and was.status is :waiting | :rejected
        and after.games.get(replaced_id)?.status == :replaced
        and carries_on_from(game.report, replaced_id, was))
  })

  kept = tx.keeps_rule("a correction replaces an open report of the same players", holds)
  proved require kept
}

fn carries_on_from(report: Report, replaced_id: Str, was: Game) -> Bool {
  report.reporter_id == was.report.reporter_id
    and report.opponent_id == was.report.opponent_id
    and report.correction?.first_id == origin(replaced_id, was)
}

fn replaced_reports_have_corrections(before: State, after: State, edit tx: Tx) {
  holds = after.games.all_changes(before.games, (id, old_game, new_game) => {
    game = newly_decided(old_game, new_game) else return true
    game.status is not :replaced
      or after.latest_of(id, game)?.1.report.correction?.replaces_id == id
  })

  kept = tx.keeps_rule("a report is only replaced by its correction", holds)
  proved require kept
}

fn corrections_remember_rejections(before: State, after: State, edit tx: Tx) {
  holds = after.games.all_changes(before.games, (_, old_game, new_game) => {
    correction = new_game?.report.correction else return true
    old_game is not none
      or (before.games.get(correction.replaces_id) is some(was) and keeps_dispute(correction, was))
  })

  kept = tx.keeps_rule("a correction doesn't forget a rejection", holds)
  proved require kept
}

// This doesn't call Game.rejected_time, so that a slip there breaks the rule.
fn keeps_dispute(correction: Correction, was: Game) -> Bool {
  carried = was.report.correction?.rejected_time
  is_now_earliest =
    was.status is :rejected and not (carried is some(earlier) and earlier < was.report.played_at)

  correction.rejected_time == (if is_now_earliest { some(was.report.played_at) } else { carried })
}

// ## Rules for deciding

fn reports_only_move_on(before: State, after: State, edit tx: Tx) {
  holds = after.games.all_changes(before.games, (_, old_game, new_game) => {
    was = old_game else return true
    game = new_game else return false
    game.report == was.report and (game.status == was.status or can_follow(was.status, game.status))
  })

  kept = tx.keeps_rule("a report is never edited, deleted or reopened", holds)
  proved require kept
}

// Nothing leads back to an earlier status, so a game can only start to count once.
table can_follow(earlier: Status, later: Status) -> Bool {
  :waiting                  | :rejected                               => true
  :waiting or :rejected     | :replaced                               => true
  :waiting or :rejected     | :confirmed or :withdrawn or :thrown_out => true
  :rejected                 | :overturned                             => true
  :confirmed or :overturned | :thrown_out                             => true
  _                         | _                                       => false
}

fn deciders_are_allowed(before: State, after: State, edit tx: Tx) {
  holds = after.games.all_changes(before.games, (_, old_game, new_game) => {
    game = newly_decided(old_game, new_game) else return true
    may_have_decided(game, tx.user_id, is_by_organizer(tx))
  })

  kept = tx.keeps_rule("a game is only decided by someone who may", holds)
  proved require kept
}

// access.stet says the same in its own way, so that one slip can't loosen both.
fn may_have_decided(game: Game, user_id: Str, is_organizer: Bool) -> Bool {
  is_opponent = user_id == game.report.opponent_id
  is_referee = is_organizer and not game.has_player(user_id)
  match game.status {
    :waiting => false
    :confirmed => is_opponent or is_referee
    :rejected => is_opponent
    :withdrawn | :replaced => user_id == game.report.reporter_id
    :overturned | :thrown_out => is_referee
  }
}

// This goes by the time that's left for reporting, and not by the limit on withdrawing, so that it
// still protects the opponent if either limit is changed.
fn withdrawals_leave_a_week(before: State, after: State, edit tx: Tx) {
  holds = after.games.all_changes(before.games, (_, old_game, new_game) => {
    game = new_game else return true
    if game.status is not :withdrawn or old_game?.status == :withdrawn { return true }
    rejected_time = game.report.correction?.rejected_time
    (old_game?.status != :rejected and rejected_time is none)
      or (has_a_week_left(game.report.played_at, tx.now)
        and has_a_week_left(rejected_time else game.report.played_at, tx.now))
  })

  kept = tx.keeps_rule("withdrawing a rejected report leaves 7 days to report the game", holds)
  proved require kept
}

fn has_a_week_left(played_at: Moment, now: Moment) -> Bool {
  now + 24h * 7 <= played_at + 24h * days_to_report
}

fn decisions_are_recorded(before: State, after: State, edit tx: Tx) {
  is_recorded = after.games.all_changes(before.games, (id, old_game, new_game) => {
    newly_decided(old_game, new_game) is none
      or after.decisions.count_under(id) == before.decisions.count_under(id) + 1
  })

  records_stay = after.decisions.all_old_rows(before.decisions, _ => false)
  kept = tx.keeps_rule("each decision is recorded for good", is_recorded and records_stay)
  proved require kept
}

fn records_are_true(before: State, after: State, edit tx: Tx) {
  holds = after.decisions.all_changes(before.decisions, (key, _, new_row) => {
    stored = new_row else return true
    game = newly_decided(before.games.get(key.0), after.games.get(key.0)) else return false
    access.is_record_of(stored, key.0, game.status, tx.user_id, tx.now)
  })

  kept = tx.keeps_rule("a record says who decided what, and when", holds)
  proved require kept
}

// ## What several rules use

fn is_by_organizer(tx: Tx) -> Bool { tx.role >= Role.organizer.rank() }

// Returns the game if this change gave it another status.
fn newly_decided(old_game: Game?, new_game: Game?) -> Game? {
  if (try old_game).status == (try new_game).status { none } else { new_game }
}

// This doesn't call Game.first_id, so that a slip there breaks a rule.
fn origin(id: Str, game: Game) -> Text {
  if game.report.correction is some(correction) { correction.first_id } else { id }
}

// ## What holds of all the rows

spec fn State.has_no_game_twice(self) -> Bool {
  every one_id: Text {
    every other_id: Text {
      if @games.row(one_id) is some(one) and @games.row(other_id) is some(other) {
        one_id == other_id or not stand_for_one_game(one, other)
      }
    }
  }
}

spec fn stand_for_one_game(one: Game, other: Game) -> Bool {
  one.status is not :withdrawn | :thrown_out | :replaced
    and other.status is not :withdrawn | :thrown_out | :replaced
    and one.report.played_at == other.report.played_at
    and one.has_player(other.report.reporter_id)
    and one.has_player(other.report.opponent_id)
}

// Of a report and all its corrections, at most one hasn't been replaced.
spec fn State.has_one_latest_report_each(self) -> Bool {
  every one_id: Text {
    if @games.row(one_id) is some(one) {
      @games.row(origin(one_id, one)) is not none and every other_id: Text {
        if @games.row(other_id) is some(other) and origin(one_id, one) == origin(other_id, other) {
          one_id == other_id or one.status is :replaced or other.status is :replaced
        }
      }
    }
  }
}

pub proof fn a_new_server_has_no_game_twice() {
  claim State {}.has_no_game_twice() and State {}.has_one_latest_report_each()
}

// However often a report is corrected, its game counts once at most.
pub proof fn a_corrected_game_counts_once(db: State, one_id: Text, other_id: Text) {
  require db.has_one_latest_report_each()
  claim if db.games.row(one_id) is some(one)
      and db.games.row(other_id) is some(other)
      and origin(one_id, one) == origin(other_id, other)
      and ledger.counts(one)
      and ledger.counts(other) {
    one_id == other_id
  }
}
