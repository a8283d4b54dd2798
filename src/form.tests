// The form for reporting and correcting. Its warning of a duplicate is in warnings.tests.
import test_tabs { BrowserTab, css, open_blank_tab, role }
import server/scenarios { wait }
import ../share/matches { BestOf }
import ./account { sign_in_by_form }
import ./corrections
import ./games
import ./helpers {
  Colleague, click_all, colleague, game_against, match_against, organizer, utc, wait_until,
}
import ./main { play }
import ./people
import ./reports { NewGame }

with scenarios, test_tabs

// ## Reporting

test "the form explains a mistake, and saves one report whatever the network does" {
  play(() => {
    (ann, _) = (colleague("Ann"), colleague("Bo"))
    tab = ann.client.open_tab("/")
    tab.click("Report a game against Bo")
    tab.click("Send report")
    expect tab.address().starts_with("/report") and tab.count(css(".field-error")) == 1

    tab.click("I lost")
    tab.type("Your score", "11")
    tab.type("Their score", "7")
    tab.click("Send report")
    expect tab.is_visible("The winner needs the higher score.") and tab.value("Your score") == "11"

    tab.click("I won")
    tab.set_network(each(:ok, :lost_request(1), :lost_reply(1), :repeat(5s)))
    tab.click("Send report")
    wait(45s)
    expect tab.address() == "/" and tab.is_visible("1 unconfirmed")
  })
}

test "a match takes one tap for each game, and outlasts a reload or a lost reply" {
  play(() => {
    (ann, bo) = (colleague("Ann"), colleague("Bo"))
    tab = ann.client.open_tab("/report?against={bo.id}")
    expect tab.is_checked("Single game")
    tab.click("I lost")  // This is left behind with the single game.
    tab.click("Best of 3")
    for i, result in ["lost", "won", "won"] {
      expect tab.count(css(".game")) == i + 1
      tab.click("I {result} game {i + 1}")
    }

    expect tab.count(css(".game")) == 3 and tab.is_visible("You won 2 and lost 1.")
    tab.type("Your score in game 1", "9")
    tab.type("Their score in game 1", "11")
    if each(false, true) { tab.reload() }
    tab.set_network(each(:ok, :lost_reply(1)))
    tab.click("Send report")
    wait(45s)
    expect tab.texts(css("#pending a, .match-games li")) == [
      "You beat Bo 2–1 in a best of 3",
      "Game 1 Bo won 9–11",
      "Game 2 You won",
      "Game 3 You won",
    ]
    expect tab.is_visible("1 unconfirmed")
  })
}

test "the form says what's wrong with a match, and keeps what was entered" {
  play(() => {
    (ann, bo) = (colleague("Ann"), colleague("Bo"))
    tab = ann.client.open_tab("/report?against={bo.id}")
    click_all(tab, ["Best of 5", "I won game 1", "I won game 2", "I lost game 3", "Send report"])

    expect tab.texts(css(".field-error"))
      == ["This match isn't finished. A best of 5 ends when someone has won 3 games."]

    tab.click("Best of 3")
    for (mine, theirs, problem) in [
      ("7", "11", "Game 2: The winner needs the higher score."),
      ("100", "3", "Game 2: Enter a number from 0 to 99."),
      ("11-3", "", "Game 2: Enter a number from 0 to 99."),
      ("11", "", "Game 2: Enter both scores, or neither."),
      ("11", "7", "Game 3: The match was already over."),
    ] {
      tab.type("Your score in game 2", mine)
      tab.type("Their score in game 2", theirs)
      tab.click("Send report")
      expect tab.texts(css(".game[aria-label='{problem[..6]}'] .field-error")) == [problem]
      expect tab.value("Your score in game 2") == mine and tab.is_checked("I lost game 3")
    }

    // The later games move up, with their scores.
    tab.click("Remove game 1")
    tab.type("Your score in game 3", "11")
    tab.type("Their score in game 3", "2")
    tab.click("Send report")
    expect tab.texts(css(".game[aria-label='Game 3'] .field-error")) == ["Game 3: Say who won."]
    tab.click("I won game 3")
    tab.click("Send report")
    expect tab.texts(css(".match-games li"))
      == ["Game 1 You won 11–7", "Game 2 Bo won", "Game 3 You won 11–2"]
  })
}

// ## Correcting

test "a match's games are filled in, and it can be made longer" {
  play(() => {
    (ann, bo) = (colleague("Ann"), colleague("Bo"))
    id = ann.reports(match_against(bo, 3, "W 11-5, W 11-6"))
    tab = ann.client.open_tab("/games/{id}")
    tab.click("Correct: You beat Bo 2–0 in a best of 3")
    expect tab.is_checked("Best of 3") and tab.count(css(".game")) == 2
    for number in 1..=2 {
      expect tab.is_checked("I won game {number}")
      expect tab.value("Your score in game {number}") == "11"
      expect tab.value("Their score in game {number}") == "{4 + number}"
    }

    tab.click("Best of 5")
    for number in 3..=5 { tab.click("I lost game {number}") }
    tab.click("Send correction")

    his = bo.client.open_tab("/")
    expect his.texts(css(".match-games strong")) == ["5–11", "6–11"]
    his.click("Confirm: You beat Ann 3–2 in a best of 5")
    expect (bo.rating(), bo.career().games_won, bo.career().games_lost) == (1016, 3, 2)
  })
}

test "a match's games can be changed and removed, and it can become a single game" {
  play(() => {
    (ann, bo) = (colleague("Ann"), colleague("Bo"))
    id = ann.reports(match_against(bo, 5, "L 9-11, W, W 11-3, L 4-11, W"))
    tab = ann.client.open_tab("/games/{id}/correct")
    click_all(tab, ["Best of 3", "Remove game 2", "I lost game 4", "Remove game 4"])

    tab.click("Send correction")
    expect tab.texts(css(".match-games li"))
      == ["Game 1 Bo won 11–9", "Game 2 You won 3–11", "Game 3 Bo won 11–4"]

    tab.click("Correct: Bo beat you 2–1 in a best of 3")
    click_all(tab, ["Single game", "I lost", "Send correction"])
    expect tab.texts(css(".summary > a")) == ["Bo beat you"]
  })
}

test "a time that's left alone keeps its seconds, and so its place in the order" {
  play(() => {
    (ann, bo, cy) = (colleague("Ann"), colleague("Bo"), colleague("Cy"))
    wait_until(utc("03-01 12:00") + 40s)
    _ = cy.beats(ann, utc("03-01 12:00") + 20s)
    id = ann.reports(game_against(bo, "W 11-7"))

    wait_until(utc("03-01 12:30"))
    tab = ann.client.open_tab("/games/{id}/correct")
    tab.type("Their score", "9")
    tab.click("Send correction")
    corrected = bo.open_ids()[0]
    bo.decides(corrected, :confirm)
    expect bo.sees(corrected).played_at == bo.sees(id).played_at
    expect (cy.rating(), ann.rating(), bo.rating()) == (1016, 1001, 983)
  })
}

test "a time that's left alone stays, even in the hour that comes twice" {
  play(() => {
    wait_until(utc("10-31 09:00"))
    (ann, bo, tab) = (colleague("Ann"), colleague("Bo"), open_blank_tab())
    played_at = utc(each("10-31 00:30", "10-31 01:30")) + 40s
    id = ann.reports_win(bo, played_at)
    tab.set_time_zone("Europe/Berlin")
    tab.visit("/games/{id}/correct")
    sign_in_by_form(tab, "Ann", "a-password")
    expect tab.value("Played at") == "2027-10-31T02:30"
    tab.click("I lost")
    tab.click("Send correction")
    corrected = bo.sees(bo.open_ids()[0])
    expect corrected.winner.name == "Bo" and corrected.played_at == played_at
  })
}

test "a time can be corrected to just now" {
  play(() => {
    (ann, bo) = (colleague("Ann"), colleague("Bo"))
    tab = ann.client.open_tab("/games/{ann.reports_win(bo, utc("02-27 12:00"))}/correct")
    tab.click("We played just now")
    tab.click("Send correction")
    corrected = bo.sees(bo.open_ids()[0])
    expect corrected.played_at == corrected.reported_at
  })
}

fn problems(tab: BrowserTab) -> List<Text> {
  tab.click("Send correction")
  tab.texts(css(".field-error, .form-error"))
}

test "the form says why a correction is refused, and keeps what was entered" {
  set_time_limit(2m)
  play(() => {
    (ann, bo, cy) = (colleague("Ann"), colleague("Bo"), colleague("Cy"))
    id = ann.reports(game_against(bo, "W 11-7"))
    tab = ann.client.open_tab("/games/{id}/correct")
    expect problems(tab) == ["You haven't changed anything."]

    tab.type("Your score", "7")
    tab.type("Their score", "11")
    expect problems(tab) == ["The winner needs the higher score."]
    expect (tab.value("Your score"), tab.value("Their score")) == ("7", "11")

    tab.type("Your score", "11")
    tab.type("Their score", "9")
    for (played_at, problem) in [
      ("2027-03-02T09:00", "That time hasn't come yet."),
      ("2027-02-14T09:00", "A game has to be reported within 14 days."),
    ] {
      tab.type("Played at", played_at)
      expect problems(tab) == [problem] and tab.value("Played at") == played_at
    }

    tab.type("Played at", "2027-03-01T09:00")
    click_all(tab, ["Best of 3", "I won game 1", "I lost game 2"])
    expect problems(tab)
      == ["This match isn't finished. A best of 3 ends when someone has won 2 games."]
    expect tab.is_checked("I won game 1") and tab.is_checked("I lost game 2")

    tab.click("Single game")
    tab.type("Their score", "9")
    for i in 0..99 { _ = ann.reports_win(cy, utc("03-01 05:00") - 3h * i) }
    expect problems(tab) == ["You can only report 100 games in a day. Try again tomorrow."]
    expect tab.value("Their score") == "9"
    expect bo.client.open_tab("/").texts(css("#to-answer a")) == ["Ann beat you 11–7"]
  })
}

// ## Keeping what was entered

// The games as the form has them, such as "W 11-5, L, ?". One that has no result is a "?".
fn games_in(tab: BrowserTab) -> Text {
  if tab.is_checked("Single game") { return game_in(tab, "", "") }
  List
    .filled_by(tab.count(css(".game")), i => game_in(tab, " game {i + 1}", " in game {i + 1}"))
    .join(", ")
}

fn game_in(tab: BrowserTab, which: Str, place: Str) -> Text {
  letter = if tab.is_checked("I won{which}") {
    "W"
  } else if tab.is_checked("I lost{which}") {
    "L"
  } else {
    "?"
  }

  score = "{tab.value("Your score{place}")}-{tab.value("Their score{place}")}"
  if score == "-" { letter } else { "{letter} {score}" }
}

fn expect_blank(tab: BrowserTab) {
  expect tab.value("Opponent") == "" and tab.is_checked("Single game") and games_in(tab) == "?"
  expect tab.is_checked("We played just now")
  tab.click("Best of 3")
  expect games_in(tab) == "?"
}

test "a match's games come back after a look at a single game, and aren't sent with one" {
  play(() => {
    (ann, bo) = (colleague("Ann"), colleague("Bo"))
    tab = ann.client.open_tab("/report?against={bo.id}")
    click_all(tab, ["Best of 5", "I won game 1", "I lost game 2", "I won game 3", "I won game 4"])
    tab.type("Your score in game 1", "11")
    tab.type("Their score in game 1", "5")
    click_all(tab, ["Single game", "Best of 5"])
    expect games_in(tab) == "W 11-5, L, W, W" and tab.is_visible("You won 3 and lost 1.")

    click_all(tab, ["Single game", "I lost", "Send report"])
    expect bo.client.open_tab("/").texts(css("#to-answer a, .match-games li")) == ["You beat Ann"]
  })
}

test "a look at another length doesn't undo a correction's edits" {
  play(() => {
    (ann, bo, cy) = (colleague("Ann"), colleague("Bo"), colleague("Cy"))
    tab = ann.client.open_tab(
      "/games/{ann.reports(match_against(bo, 3, "W 11-5, W 11-6"))}/correct"
    )
    tab.type("Their score in game 2", "9")
    click_all(tab, ["Single game", "Best of 3"])
    tab.type("Their score in game 1", "4")
    tab.click("Send correction")
    expect tab.texts(css(".match-games strong")) == ["11–4", "11–9"]

    tab.visit("/games/{ann.reports(game_against(cy, "W 11-7"))}/correct")
    tab.type("Their score", "9")
    click_all(tab, ["Best of 3", "Single game"])
    expect tab.is_checked("I won")
      and (tab.value("Your score"), tab.value("Their score")) == ("11", "9")
  })
}

test "a reload keeps a match and the opponent who was picked, until it's sent" {
  play(() => {
    (ann, bo) = (colleague("Ann"), colleague("Bo"))
    tab = ann.client.open_tab("/")
    click_all(tab, ["Report a game", "Opponent"])
    tab.type("Opponent", "B")
    tab.click(role(:option, "Bo"))
    click_all(tab, ["Best of 3", "I won game 1", "I lost game 2", "I won game 3"])
    tab.type("Your score in game 1", "11")
    tab.type("Their score in game 1", "5")
    tab.reload()
    expect tab.value("Opponent") == "Bo" and tab.is_checked("Best of 3")
    expect games_in(tab) == "W 11-5, L, W"

    tab.click("Send report")
    expect bo.client.open_tab("/").texts(css("#to-answer a")) == ["Ann beat you 2–1 in a best of 3"]
    tab.click("Report a game")
    expect_blank(tab)
  })
}

test "a reload keeps a time that was typed, and Cancel forgets everything" {
  play(() => {
    (ann, _) = (colleague("Ann"), colleague("Bo"))
    tab = ann.client.open_tab("/report")
    tab.type("Opponent", "Bo")
    click_all(tab, ["I won", "Best of 3", "I lost game 1", "We played just now"])
    tab.type("Ended at", "2027-02-28T10:00")
    wait(5m)
    tab.reload()
    expect tab.value("Ended at") == "2027-02-28T10:00"

    click_all(tab, ["Cancel", "Report a game"])
    expect_blank(tab)
  })
}

test "games that were entered against one colleague are only offered on another's form" {
  play(() => {
    (ann, _, _) = (colleague("Ann"), colleague("Bo"), colleague("Cy"))
    tab = ann.client.open_tab("/")
    click_all(tab, ["Report a game against Bo", "Best of 3", "I won game 1"])
    click_all(tab, ["Play", "Report a game against Cy"])
    expect tab.value("Opponent") == "Cy" and tab.is_checked("Single game")

    tab.click("Continue here")
    expect tab.value("Opponent") == "Bo" and games_in(tab) == "W, ?"
  })
}

fn hand_over(tab: BrowserTab, to: Str) {
  click_all(tab, ["Your account", "Sign out"])
  sign_in_by_form(tab, to, "a-password")
}

test "an unsent form waits for its own account on a shared device, until it's discarded" {
  play(() => {
    (ann, _, _) = (colleague("Ann"), colleague("Bo"), colleague("Cy"))
    tab = ann.client.open_tab("/")
    tab.click("Report a game")
    tab.type("Opponent", "Bo")
    click_all(tab, ["Best of 3", "I won game 1"])

    hand_over(tab, to: "Cy")
    tab.click("Report a game")
    expect tab.texts(css(".unsent *")) == []
    expect_blank(tab)

    hand_over(tab, to: "Ann")
    tab.click("Report a game")
    expect tab.is_visible("You typed this earlier, and it hasn't been saved.")
    expect tab.value("Opponent") == "Bo" and tab.is_checked("Best of 3") and games_in(tab) == "W, ?"

    tab.click("Discard")
    if each(false, true) { tab.reload() }
    expect_blank(tab)
  })
}

test "an unsent correction is kept for just its own report, and still keeps the time" {
  play(() => {
    (ann, bo, cy) = (colleague("Ann"), colleague("Bo"), colleague("Cy"))
    played_at = utc("03-01 08:00") + 40s
    _ = ann.reports(game_against(cy, "W 11-7", utc("03-01 07:00")))
    _ = ann.reports(game_against(bo, "W 11-7", played_at))
    tab = ann.client.open_tab("/")
    tab.click("Correct: You beat Bo 11–7")
    tab.type("Their score", "9")

    click_all(tab, ["Play", "Report a game"])
    expect_blank(tab)
    click_all(tab, ["Play", "Correct: You beat Cy 11–7"])
    expect games_in(tab) == "W 11-7"
    click_all(tab, ["Play", "Correct: You beat Bo 11–7"])
    expect games_in(tab) == "W 11-9"

    tab.click("Send correction")
    corrected = bo.sees(bo.open_ids()[0])
    expect corrected.scoreline.figures == (11, 9) and corrected.played_at == played_at
  })
}

test "an opponent who leaves while the form is open keeps their name in it" {
  play(() => {
    (ann, bo) = (colleague("Ann"), colleague("Bo"))
    tab = ann.client.open_tab("/report?against={bo.id}")
    tab.click("I won")
    organizer("Olga").client.send(Server.people.set_disabled(bo.id, true))
    wait(3s)
    tab.click("Send report")
    expect tab.value("Opponent") == "Bo" and tab.texts(css(".field-error")) == ["Bo has left."]
  })
}

// ## Beside a model of the form

// A number picks one of the rows that are showing.
type Step =
  | length(BestOf)
  | result(row: u8, i_won: Bool)
  | score(row: u8, Points)
  | remove(row: u8)
  | reload

type Points = blank | mine_higher | theirs_higher | not_a_number

table as_typed(points: Points) -> (Str, Str) {
  :blank         => ("", "")
  :mine_higher   => ("11", "5")
  :theirs_higher => ("7", "11")
  :not_a_number  => ("x", "3")
}

data Row { i_won: Bool? = none, points: Points = :blank }

fn Row.is_fit(self) -> Bool {
  (@i_won, @points) is (some(_), :blank)
    | (some(true), :mine_higher)
    | (some(false), :theirs_higher)
}

fn Row.in_brief(self) -> Text {
  letter = if @i_won is some(i_won) {
    if i_won { "W" } else { "L" }
  } else {
    "?"
  }

  (mine, theirs) = as_typed(@points)
  if @points is :blank { letter } else { "{letter} {mine}-{theirs}" }
}

// All that has been entered. The last of `games` is the one that has no result yet.
data Entered { best_of: BestOf = 1, single: Row = Row {}, games: List<Row> = [Row {}] }

fn is_over(best_of: BestOf, games: [Row]) -> Bool {
  [true, false].any(i_won => 2 * games.count(game => game.i_won == i_won) > best_of)
}

fn Entered.showing(self) -> List<Row> {
  if @best_of == 1 { return [@single] }
  if is_over(@best_of, @games) { @games[..@games.size - 1] } else { @games }
}

fn Entered.take_step(edit self, tab: BrowserTab, step: Step) {
  match step {
    :length(best_of) => {
      tab.click(if best_of == 1 { "Single game" } else { "Best of {best_of}" })
      @best_of = best_of
    }
    :result(row, i_won) => {
      (i, words) = (Int(row) % @showing().size, if i_won { "I won" } else { "I lost" })
      tab.click(if @best_of == 1 { words } else { "{words} game {i + 1}" })
      edit game = if @best_of == 1 { @single } else { @games[i] }
      game.i_won = i_won
      if @games.last()?.i_won is not none { @games.push(Row {}) }
    }
    :score(row, points) => {
      i = Int(row) % @showing().size
      place = if @best_of == 1 { "" } else { " in game {i + 1}" }
      tab.type("Your score{place}", as_typed(points).0)
      tab.type("Their score{place}", as_typed(points).1)
      edit game = if @best_of == 1 { @single } else { @games[i] }
      game.points = points
    }
    :remove(row) => {
      i = Int(row) % @showing().size
      if @best_of == 1 or @games[i].i_won is none { return }
      tab.click("Remove game {i + 1}")
      _ = @games.remove(i)
    }
    :reload => tab.reload()
  }
}

fn Entered.expect_in(self, tab: BrowserTab) {
  expect tab.value("Opponent") == "Bo"
  expect tab.is_checked(if @best_of == 1 { "Single game" } else { "Best of {@best_of}" })
  expect games_in(tab) == @showing().map(row => row.in_brief()).join(", ")
}

type WayIn = picking | opponents_row | correcting_a_game | correcting_a_match

// Returns the form's tab, and what it starts with.
fn open_form(ann: Colleague, bo: Colleague, way_in: WayIn) -> (BrowserTab, Entered) {
  first = Row { i_won: true, points: :mine_higher }
  (reported, start) = match way_in {
    :picking => {
      tab = ann.client.open_tab("/report")
      tab.type("Opponent", "B")
      tab.press("enter")
      return (tab, Entered {})
    }
    :opponents_row => return (ann.client.open_tab("/report?against={bo.id}"), Entered {})
    :correcting_a_game => (game_against(bo, "W 11-5"), Entered { single: first })
    :correcting_a_match => (
      match_against(bo, 3, "W 11-5, W"),
      Entered { best_of: 3, games: [first, Row { i_won: true }, Row {}] },
    )
  }

  id = ann.reports(NewGame { ..reported, played_at: utc("03-01 08:00") })
  tab = ann.client.open_tab("/games/{id}/correct")
  tab.click("We played just now")  // so that it's a correction, whatever else is done
  (tab, start)
}

test "the form always shows what was last entered for its length, and sends just that" (
  way_in: WayIn,
  steps: [Step; 12],
) {
  set_time_limit(2m)
  play(() => {
    (ann, bo) = (colleague("Ann"), colleague("Bo"))
    (tab, start) = open_form(ann, bo, way_in)
    var form = start
    for step in steps {
      form.take_step(tab, step)
      form.expect_in(tab)
    }

    while form.showing().last()?.i_won is none {
      form.take_step(tab, :result(u8(form.showing().size - 1), true))
    }

    rows = form.showing()
    tab.click(css("main button.primary"))
    if not rows.all(row => row.is_fit()) or is_over(form.best_of, rows[..rows.size - 1]) {
      expect tab.count(css(".field-error")) > 0
      form.expect_in(tab)
      return
    }

    [open] = ann.client.send(Server.games.my_open()) else panic("one report should be open")
    saved = ann.client.send(Server.corrections.reported(open.game.id)).entries
    brief = rows.map(row => row.in_brief()).join(", ")
    expect NewGame { ..saved, played_at: none }
      == if form.best_of == 1 {
        game_against(bo, brief)
      } else {
        match_against(bo, form.best_of, brief)
      }

    expect tab.address() == "/" and open.game.played_at == open.game.reported_at
  })
}
