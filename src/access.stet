// Who may see and do what. Queries and mutations ask these functions, and don't test the user
// themselves.
import calls
import server/backend { Tx, User }
import server/private_rows
import ./game { Action, Decision, Game, Status }
import ./roles { Role }
import ./state { State }

pub fn is_organizer(user: User) -> Bool { user.role >= Role.organizer.rank() }
pub fn is_admin(user: User) -> Bool { user.role >= Role.admin.rank() }

pub fn check_organizer(user: User) {
  if not is_organizer(user) { fail calls.forbidden("That's only for organizers.") }
}

// What someone is to one game. A referee is an organizer who didn't play in it.
pub type Part = reporter | opponent | referee | onlooker

pub fn part_in(game: Game, user_id: Str, rank: Int) -> Part {
  if user_id == game.report.reporter_id { return :reporter }
  if user_id == game.report.opponent_id { return :opponent }
  if rank >= Role.organizer.rank() { :referee } else { :onlooker }
}

// ## Seeing

pub fn may_see(user: User, game: Game) -> Bool {
  is_visible(game, part_in(game, user.id, user.role))
}

fn is_visible(game: Game, to: Part) -> Bool { game.status.counts() or to is not :onlooker }

// A game that's hidden gets this too, so that nobody can tell that it exists.
pub fn no_such_game() -> calls.CallError { calls.not_found("There's no such game.") }

// What has been decided about a game, oldest first. An onlooker gets none of it.
pub fn decisions(db: State, user: User, game_id: Str) -> List<Decision> {
  claim result.is_empty()
    or is_organizer(user)
    or (db.games.get(game_id) is some(played) and played.has_player(user.id))

  game = db.games.get(game_id) else return []
  if part_in(game, user.id, user.role) is :onlooker { return [] }
  reader = private_rows.read_as(game_id)
  db.decisions.all().under(game_id).values().filter_map(stored => copy stored.read(reader))
}

// ## Doing

// Returns why an action is refused, or none if it's allowed. The first row that matches wins.
table refusal(action: Action, part: Part, status: Status) -> Str? {
  _                       | _                                   | :withdrawn                => "This report has been withdrawn."
  _                       | _                                   | :thrown_out               => "This game has been thrown out."
  :throw_out              | :referee                            | _                         => none
  :overturn or :throw_out | :reporter or :opponent or :onlooker | _                         => only_a_referee
  _                       | _                                   | :confirmed or :overturned => "This game already counts."
  :overturn               | _                                   | :rejected                 => none
  :overturn               | _                                   | :waiting                  => "This report hasn't been rejected."
  :confirm                | :opponent or :referee               | _                         => none
  :confirm                | _                                   | _                         => only_the_other_side
  :reject                 | :opponent                           | :waiting                  => none
  :reject                 | :opponent                           | :rejected                 => "You've already rejected this report."
  :reject                 | _                                   | _                         => "Only the opponent can reject a report."
  :withdraw               | :reporter                           | _                         => none
  :withdraw               | _                                   | _                         => "Only its reporter can withdraw a report."
}

const only_a_referee = "Only an organizer who didn't play in a game can settle it."

const only_the_other_side =
  "Only the opponent, or an organizer who didn't play, can confirm a game."

// The page offers just these.
pub fn actions(user: User, game: Game) -> List<Action> {
  Action.all.filter(
    action => refusal(action, part_in(game, user.id, user.role), game.status) is none
  )
}

// Returns the game if the caller may take this action on it.
pub fn game_to_decide(db: State, tx: Tx, id: Str, action: Action) -> Game {
  game = db.games.get(id) else fail no_such_game()
  caller = part_in(game, tx.user_id, tx.role)
  if not is_visible(game, caller) { fail no_such_game() }
  if refusal(action, caller, game.status) is some(reason) { fail calls.forbidden(reason) }
  game
}
