// Who may see and do what. Queries and mutations ask these functions, and don't test the user
// themselves.
import calls
import server/backend { Tx, User }
import server/private_rows { Private }
import ../share/actions { Action }
import ../share/reporting { days_to_withdraw }
import ./game { Decision, Game, Reason, Status }
import ./roles { Role }
import ./state { State }

pub fn is_organizer(user: User) -> Bool { user.role >= Role.organizer.rank() }
pub fn is_admin(user: User) -> Bool { user.role >= Role.admin.rank() }

pub fn check_organizer(user: User) {
  if not is_organizer(user) { fail calls.forbidden("That's only for organizers.") }
}

// What someone is to one game. A referee is an organizer who didn't play in it.
pub type Part = reporter | opponent | referee | onlooker

pub fn part_in(game: Game, user_id: Str, rank: Int) -> Part {
  if user_id == game.report.reporter_id { return :reporter }
  if user_id == game.report.opponent_id { return :opponent }
  if rank >= Role.organizer.rank() { :referee } else { :onlooker }
}

// ## Seeing

pub fn may_see(user: User, game: Game) -> Bool {
  is_visible(game, part_in(game, user.id, user.role))
}

// A report that has been replaced doesn't count, even if its correction does.
pub fn may_see_versions(user: User, game: Game) -> Bool {
  part_in(game, user.id, user.role) is not :onlooker
}

fn is_visible(game: Game, to: Part) -> Bool { game.status.counts() or to is not :onlooker }

// A game that's hidden gets this too, so that nobody can tell that it exists.
pub fn no_such_game() -> calls.CallError { calls.not_found("There's no such game.") }

// What has been decided about a game, oldest first. An onlooker gets none of it.
pub fn decisions(db: State, user: User, game_id: Str) -> List<Decision> {
  claim result.is_empty()
    or is_organizer(user)
    or (db.games.get(game_id) is some(played) and played.has_player(user.id))

  game = db.games.get(game_id) else return []
  if part_in(game, user.id, user.role) is :onlooker { return [] }
  reader = private_rows.read_as(game_id)
  db.decisions.all().under(game_id).values().filter_map(stored => copy stored.read(reader))
}

// This stays true whatever becomes of the report.
pub fn has_rejected(db: State, user: User, game_id: Str) -> Bool {
  db.games.get(game_id)?.report.opponent_id == user.id
    and decisions(db, user, game_id).any(decision => decision.status is :rejected)
}

// This lets State.rules check a record without being shown its reason.
pub fn is_record_of(
  stored: Private<Decision>,
  game_id: Str,
  status: Status,
  decider_id: Str,
  at: Moment,
) -> Bool {
  decision = stored.read(private_rows.read_as(game_id)) else return false
  decision.status == status and decision.decider_id == decider_id and decision.at == at
}

pub proof fn checking_a_record_tells_nothing_of_its_reason(
  owner: Text,
  saved: Decision,
  other_reason: Reason,
  game_id: Text,
  guess: Decision,
) {
  spec one = Private(owner, saved)
  spec other = Private(owner, Decision { ..saved, reason: other_reason })
  claim is_record_of(one, game_id, guess.status, guess.decider_id, guess.at)
    == is_record_of(other, game_id, guess.status, guess.decider_id, guess.at)
}

// ## Doing

// Returns why an action is refused, or none if it's allowed.
fn refusal(action: Action, part: Part, game: Game, now: Moment) -> Text? {
  if wrong_person(action, part) is some(reason) { return reason }
  if wrong_time(game.status, action) is some(reason) { return reason }
  if action is :withdraw { too_late_to_withdraw(game, now) } else { none }
}

// Whoever rejected a report needs time to report the game themselves, however it has been corrected
// since. Either time may be the true one.
fn too_late_to_withdraw(game: Game, now: Moment) -> Text? {
  earliest = min(try game.rejected_time(), game.report.played_at)
  if earliest >= now - 24h * days_to_withdraw { return none }
  if game.report.correction?.rejected_time is none {
    "This report was rejected and its game is over {days_to_withdraw} days old, so an organizer has to settle it."
  } else {
    "This corrects a rejected report of a game that's over {days_to_withdraw} days old, so your opponent or an organizer has to decide it."
  }
}

// In these tables, the first row that matches wins.
table wrong_person(action: Action, part: Part) -> Literal? {
  :confirm   | :opponent or :referee => none
  :confirm   | _                     => "Only the opponent, or an organizer who didn't play, can confirm."
  :reject    | :opponent             => none
  :reject    | _                     => "Only the opponent can reject a report."
  :withdraw  | :reporter             => none
  :withdraw  | _                     => "Only its reporter can withdraw a report."
  :overturn  | :referee              => none
  :throw_out | :referee              => none
  _          | _                     => "Only an organizer who didn't play in a game can settle it."
}

table wrong_time(status: Status, action: Action) -> Literal? {
  :waiting                  | :overturn  => "This report hasn't been rejected."
  :rejected                 | :reject    => "You've already rejected this report."
  :waiting or :rejected     | _          => none
  :confirmed or :overturned | :throw_out => none
  :confirmed or :overturned | _          => "This game already counts."
  :withdrawn                | _          => "This report has been withdrawn."
  :thrown_out               | _          => "This game has been thrown out."
  :replaced                 | _          => "This report has been replaced by a correction."
}

fn refusal_to_correct(part: Part, game: Game) -> Text? {
  if part is not :reporter { return "Only its reporter can correct a report." }

  // Like a withdrawal, it needs a report that's still open.
  try wrong_time(game.status, :withdraw)
}

// The page offers just these.
pub fn actions(user: User, game: Game, now: Moment) -> List<Action> {
  Action.all.filter(action => refusal(action, part_in(game, user.id, user.role), game, now) is none)
}

pub fn may_correct(user: User, game: Game) -> Bool {
  refusal_to_correct(part_in(game, user.id, user.role), game) is none
}

pub fn has_to_answer(user: User, game: Game) -> Bool {
  game.status is :waiting and part_in(game, user.id, user.role) is :opponent
}

pub fn has_to_settle(user: User, game: Game) -> Bool {
  game.status is :rejected and part_in(game, user.id, user.role) is :referee
}

// Returns the game if the caller may take this action on it.
pub fn game_to_decide(db: State, tx: Tx, id: Str, action: Action) -> Game {
  (game, caller) = visible_game(db, id, tx.user_id, tx.role)
  if refusal(action, caller, game, tx.now) is some(reason) { fail calls.forbidden(reason) }
  game
}

// Returns the game if the caller may correct its report.
pub fn game_to_correct(db: State, id: Str, user_id: Str, rank: Int) -> Game {
  (game, caller) = visible_game(db, id, user_id, rank)
  if refusal_to_correct(caller, game) is some(reason) { fail calls.forbidden(reason) }
  game
}

fn visible_game(db: State, id: Str, user_id: Str, rank: Int) -> (Game, Part) {
  game = db.games.get(id) else fail no_such_game()
  caller = part_in(game, user_id, rank)
  if not is_visible(game, caller) { fail no_such_game() }
  (game, caller)
}
