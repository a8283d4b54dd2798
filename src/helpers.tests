// What the scenes share. A scene starts on Monday 2027-03-01, just after 09:00 UTC.
import calls { Edit, ExportCall, Seen }
import test_tabs { BrowserTab, css }
import time
import server/scenarios { TestClient, wait }
import ../share/actions { Action }
import ./account { joined }
import ./careers { Career }
import ./corrections
import ./decisions { Case }
import ./game { Status, Tally }
import ./games { ShownGame }
import ./notices
import ./people { invited }
import ./players { Profile }
import ./reports { NewGame }
import ./results { EnteredGame }

pub data Colleague { client: TestClient, id: Text }

// Whoever a client is signed in as.
pub fn Colleague.new(client: TestClient) -> Colleague {
  Colleague { id: client.send(Server.players.me()).id, client }
}

pub fn colleague(name: Str) -> Colleague { Colleague(joined(name)) }

pub fn organizer(name: Str) -> Colleague {
  (client, id) = invited(name, :organizer)
  Colleague { client, id }
}

// Reads a time in 2027 in UTC, such as "03-01 08:30".
pub fn utc(text: Str) -> Moment {
  time.parse("2027-{text}:00Z") else panic("that isn't a time")
}

pub fn wait_until(moment: Moment) { wait(moment - Clock.now()) }

pub fn Colleague.career(self) -> Career { @client.send(Server.careers.one(@id)) }
pub fn Colleague.rating(self) -> Int { @career().standing.rating }

pub fn Colleague.takes_name(self, name: Str) {
  saved = @client.send(Server.players.my_profile())
  _ = @client.send(Server.players.change_profile(Edit.of(saved, Profile { ..saved, name })))
}

// Returns the game's id. With no time, it has just been played.
pub fn Colleague.reports_win(self, loser: Colleague, played_at: Moment? = none) -> Text {
  @reports(ticked(game_against(loser, "W", played_at)))
}

// Reads games from their reporter's side, such as "L 9-11, W, W 11-8".
pub fn entered(games: Str) -> List<EnteredGame> {
  games.split(',').list().filter(game => not game.is_blank()).map(game => {
    (letter, score) = game.trim().cut(' ')
    (mine, theirs) = (score else "").cut('-')
    EnteredGame { i_won: letter == "W", my_score: mine.to_int(), their_score: theirs?.to_int() }
  })
}

// A single game, such as "W 11-7".
pub fn game_against(opponent: Colleague, result: Str, played_at: Moment? = none) -> NewGame {
  EnteredGame { i_won, my_score, their_score } = entered(result)[0]
  NewGame {
    opponent_id: opponent.id,
    i_won,
    my_score: Tally.of(my_score else -1),
    their_score: Tally.of(their_score else -1),
    played_at,
  }
}

pub fn match_against(
  opponent: Colleague,
  best_of: Int,
  games: Str,
  played_at: Moment? = none,
) -> NewGame {
  NewGame { opponent_id: opponent.id, best_of, games: entered(games), played_at }
}

// The same, with "This is a different game" ticked.
pub fn ticked(new_game: NewGame) -> NewGame { NewGame { ..new_game, is_another_game: true } }

// Returns what someone is told if their call is refused, or else "saved".
pub fn answer<T: Owned>(person: Colleague, call: ExportCall<T>) -> Text {
  _ = person.client.send(call) catch refusal { return refusal.message }
  "saved"
}

pub fn adding(new_game: NewGame) -> ExportCall<Text> { Server.reports.add(new_game) }

// With no time, it keeps the one that was reported.
pub fn correcting(id: Str, new_game: NewGame) -> ExportCall<Text> {
  Server.corrections.correct(id, new_game, new_game.played_at is none)
}

pub fn deciding(id: Str, seen: Status, action: Action) -> ExportCall<()> {
  Server.decisions.decide(Seen.of(Case { id, status: seen }), action, "Because.")
}

// Returns the report's id.
pub fn Colleague.reports(self, new_game: NewGame) -> Text { @client.send(adding(new_game)) }

// Returns the correction's id.
pub fn Colleague.corrects(self, id: Str, new_game: NewGame) -> Text {
  @client.send(correcting(id, new_game))
}

pub fn Colleague.sees(self, id: Str) -> ShownGame { @client.send(Server.games.one(id)).game }

pub fn Colleague.open_ids(self) -> List<Text> {
  @client.send(Server.games.my_open()).map(story => story.game.id)
}

pub fn Colleague.notice_ids(self) -> List<Text> {
  @client.send(Server.notices.mine()).map(notice => notice.id)
}

pub fn Colleague.decides(self, id: Str, action: Action, reason: Str = "That's not what happened.") {
  seen = Seen.of(Case { id, status: @sees(id).status })
  @client.send(
    Server.decisions.decide(seen, action, if action is :confirm | :withdraw { "" } else { reason })
  )
}

// Reports a win, and has the loser confirm it.
pub fn Colleague.beats(self, loser: Colleague, played_at: Moment? = none) -> Text {
  id = @reports_win(loser, played_at)
  loser.decides(id, :confirm)
  id
}

// Returns the id of a win that the loser has rejected, and the winner has then withdrawn.
pub fn dropped_win(winner: Colleague, loser: Colleague, played_at: Moment) -> Text {
  id = winner.reports_win(loser, played_at)
  loser.decides(id, :reject)
  winner.decides(id, :withdraw)
  id
}

pub fn click_all(tab: BrowserTab, targets: [Str]) {
  for target in targets { tab.click(target) }
}

// The text of each row of the screen's table.
pub fn rows(tab: BrowserTab) -> List<Text> {
  List.filled_by(
    tab.count(css("tbody tr")),
    i => tab.texts(css("tbody tr:nth-child({i + 1}) > *")).join(" | "),
  )
}
