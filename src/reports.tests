import tasks
import test_tabs { css }
import server/scenarios { anonymous, kill, start, wait }
import ./games
import ./helpers {
  Colleague, adding, answer, click_all, colleague, entered, game_against, match_against, ticked,
  utc, wait_until,
}
import ./main { play }

with scenarios

test "a report needs a colleague, a score that fits its winner, and an account" {
  play(() => {
    (ann, bo) = (colleague("Ann"), colleague("Bo"))
    win = game_against(bo, "W 11-7")
    expect answer(ann, adding(game_against(ann, "W 11-7"))) == "You can't play against yourself."
    expect answer(ann, adding(NewGame { ..win, opponent_id: "x" }))
      == "Choose a colleague from the list."
    expect answer(ann, adding(game_against(bo, "W -7"))) == "Enter both scores, or neither."
    expect answer(ann, adding(game_against(bo, "W 7-7"))) == "The winner needs the higher score."
    expect answer(ann, adding(game_against(bo, "L 11-7"))) == "The winner needs the higher score."
    expect anonymous().send(adding(win)) fails e and e.kind is :signed_out
    expect answer(ann, adding(win)) == "saved"
  })
}

test "a match that's refused saves nothing, and one that's accepted is one report" {
  play(() => {
    (ann, bo) = (colleague("Ann"), colleague("Bo"))
    for games in ["", "W", "W, L", "W, W, L", "W, W, W", "W, L, L, W", "W, W 100-3"] {
      expect ann.reports(match_against(bo, 3, games)) fails e and e.kind is :invalid
    }

    for best_of in [-3, 0, 2, 4, 9] {
      expect answer(ann, adding(match_against(bo, best_of, "W, W, W")))
        == "A match is a best of 3, 5 or 7."
    }

    won = match_against(bo, 3, "W 11-7, W")
    for mixed in [
      NewGame { ..won, i_won: false },
      NewGame { ..won, my_score: 2, their_score: 0 },
      NewGame { ..game_against(bo, "W"), games: entered("W") },
    ] {
      expect answer(ann, adding(mixed)).starts_with("Give either a single game's result")
    }

    expect answer(ann, adding(NewGame { opponent_id: bo.id })) == "Say who won."
    expect ann.client.send(Server.games.my_open()) == []
    expect answer(ann, adding(won)) == "saved"
      and bo.client.send(Server.games.to_do()).to_answer == 1
  })
}

test "a game is reported after it's played, and within 14 days" {
  play(() => {
    (ann, bo) = (colleague("Ann"), colleague("Bo"))
    for (played_at, expected) in [
      (utc("03-01 09:10"), "That time hasn't come yet."),
      (utc("03-01 09:00") + 24h * 4_000_000, "That time hasn't come yet."),
      (utc("02-15 08:59"), "A game has to be reported within 14 days."),
      (utc("02-15 09:10"), "saved"),
    ] {
      expect answer(ann, adding(game_against(bo, "W", played_at))) == expected
    }
  })
}

test "a second report of what looks like the same game has to say that it's another" {
  play(() => {
    (ann, bo) = (colleague("Ann"), colleague("Bo"))
    (win, loss) = (game_against(bo, "W 11-7"), game_against(ann, "L"))
    expect answer(ann, adding(game_against(bo, "W 11-7", utc("03-01 08:00")))) == "saved"
    expect answer(ann, adding(win))
      == "You have already reported a game from about that time: You beat Bo 11–7, played {utc("03-01 08:00")}."
    expect answer(bo, adding(loss))
      == "Ann has already reported a game from about that time: Ann beat you 11–7, played {utc("03-01 08:00")}."
    expect answer(bo, adding(game_against(ann, "L", utc("03-01 05:00")))).starts_with("Ann has")

    expect answer(bo, adding(game_against(ann, "L", utc("03-01 04:59")))) == "saved"
    expect answer(bo, adding(game_against(ann, "W", utc("03-01 08:10")))).starts_with("Ann has")
    expect answer(ann, adding(game_against(bo, "L", utc("03-01 08:10")))) == "saved"

    expect answer(ann, adding(game_against(bo, "W 11-9", utc("03-01 08:20")))) == "saved"
    expect answer(bo, adding(ticked(loss))) == "saved"
  })
}

test "a duplicate may be up to three hours either side of a report that has no score" {
  play(() => {
    (ann, bo) = (colleague("Ann"), colleague("Bo"))
    first = utc("03-01 05:00")
    _ = ann.reports_win(bo, first)
    for gap in [3h, -3h] {
      expect answer(bo, adding(game_against(ann, "L 7-11", first + gap)))
        .starts_with("Ann has already")
    }

    for gap in [3h + 1ms, -3h - 1ms] {
      expect answer(bo, adding(game_against(ann, "L 7-11", first + gap))) == "saved"
    }
  })
}

test "a match, or the other player's report, is warned of whatever its result" {
  play(() => {
    (ann, bo) = (colleague("Ann"), colleague("Bo"))
    wait_until(utc("03-01 16:00"))
    _ = ann.reports(game_against(bo, "W 11-7", utc("03-01 12:00")))
    (reporter, report) = [
      (ann, match_against(bo, 3, "W, W", utc("03-01 12:20"))),
      (bo, game_against(ann, "L 8-11", utc("03-01 12:02"))),
      (bo, match_against(ann, 5, "W, W, W", utc("03-01 15:00"))),
    ][each(0..3)]

    (who, result) = if reporter.id == ann.id {
      ("You have", "You beat Bo")
    } else {
      ("Ann has", "Ann beat you")
    }

    expect answer(reporter, adding(report))
      == "{who} already reported a game from about that time: {result} 11–7, played {utc("03-01 12:00")}."
    expect answer(reporter, adding(ticked(report))) == "saved"
  })
}

test "there's no warning after three hours, of a withdrawn report, or of one's own other score" {
  play(() => {
    (ann, bo) = (colleague("Ann"), colleague("Bo"))
    wait_until(utc("03-01 16:00"))
    hers = ann.reports(game_against(bo, "W 11-7", utc("03-01 12:00")))
    told = match each("later", "withdrawn", "other score") {
      "later" => answer(bo, adding(match_against(ann, 5, "W, W, W", utc("03-01 15:01"))))
      "withdrawn" => {
        ann.decides(hers, :withdraw)
        answer(bo, adding(match_against(ann, 5, "W, W, W", utc("03-01 15:00"))))
      }
      else => answer(ann, adding(game_against(bo, "W 11-9", utc("03-01 12:10"))))
    }

    expect told == "saved"
  })
}

test "a single game is warned of beside the same reporter's match" {
  play(() => {
    (ann, bo) = (colleague("Ann"), colleague("Bo"))
    wait_until(utc("03-01 16:00"))
    _ = ann.reports(match_against(bo, 3, each("W 11-7, W", "L, L"), utc("03-01 12:00")))
    single = game_against(bo, "W 11-9", utc("03-01 12:10"))
    expect ann.reports(single) fails e and e.code == "duplicate"
  })
}

test "if one player reports a match as the other reports a game from it, one is warned" {
  play(() => {
    (ann, bo) = (colleague("Ann"), colleague("Bo"))
    sent = [
      (ann, match_against(bo, 3, "L, W, W", utc("02-28 12:20"))),
      (bo, game_against(ann, "W", utc("02-28 12:00"))),
    ]
    simulate(only: [], () => {
      answers = tasks.map_index(2, i => answer(sent[i].0, adding(sent[i].1)))
      expect answers.has("saved") and answers.any(text => text.contains("has already reported"))
    })
  })
}

// The page sends whole milliseconds. If the disk kept no more than that, these two would clash, and
// the store wouldn't open.
test "reports that are a microsecond apart keep their order through a restart" {
  play(() => {
    (ann, bo) = (colleague("Ann"), colleague("Bo"))
    for (result, fraction) in [("W", ".000002Z"), ("L", ".000001Z")] {
      var call = ann.client.new_call(adding(game_against(bo, result, utc("03-01 08:00"))))
      call.body = call.body.replace(".000Z", fraction)
      expect call.send().status() == 200
    }

    kill()
    start([])
    expect ann.client.send(Server.games.my_open()).map(it => it.game.winner.name) == ["Bo", "Ann"]
  })
}

test "someone can report 100 games in a day, and no more until the next" {
  set_time_limit(2m)
  play(() => {
    (ann, bo) = (colleague("Ann"), colleague("Bo"))

    // She's catching up on eight games a day.
    ids = List.filled_by(100, i => ann.reports_win(bo, utc("03-01 05:00") - 3h * i))
    ann.decides(ids[0], :withdraw)
    kill()
    start([])

    win = game_against(bo, "W")
    expect answer(ann, adding(win)) == "You can only report 100 games in a day. Try again tomorrow."
    expect answer(bo, adding(game_against(ann, "W"))) == "saved"
    wait(15h)
    expect answer(ann, adding(win)) == "saved"
  })
}

test "a match is one report toward the day's limit" {
  set_time_limit(2m)
  play(() => {
    (ann, bo) = (colleague("Ann"), colleague("Bo"))
    for i in 0..99 { _ = ann.reports_win(bo, utc("03-01 05:00") - 3h * i) }
    longest = match_against(bo, 7, "W, L, W, L, W, L, W")
    expect answer(ann, adding(longest)) == "saved"
    expect answer(ann, adding(longest))
      == "You can only report 100 games in a day. Try again tomorrow."
  })
}

test "if both players report a game at once, one report is saved" {
  play(() => {
    pair = [colleague("Ann"), colleague("Bo")]
    simulate(only: [], () => {
      answers = tasks.map_index(2, i => {
        new_game = game_against(pair[1 - i], ["W", "L"][i], utc("03-01 08:00"))
        answer(pair[i], adding(ticked(new_game)))
      })

      expect answers.has("saved")
      expect answers.any(text => text.starts_with("You two already have a game at that time."))
    })
  })
}

// ## Through the page

test "the form explains a mistake, and saves one report whatever the network does" with test_tabs {
  play(() => {
    (ann, _) = (colleague("Ann"), colleague("Bo"))
    tab = ann.client.open_tab("/")
    tab.click("Report a game against Bo")
    tab.click("Send report")
    expect tab.address().starts_with("/report") and tab.count(css(".field-error")) == 1

    tab.click("I lost")
    tab.type("Your score", "11")
    tab.type("Their score", "7")
    tab.click("Send report")
    expect tab.is_visible("The winner needs the higher score.") and tab.value("Your score") == "11"

    tab.click("I won")
    tab.set_network(each(:ok, :lost_request(1), :lost_reply(1), :repeat(5s)))
    tab.click("Send report")
    wait(45s)
    expect tab.address() == "/" and tab.is_visible("1 unconfirmed")
  })
}

test "the form asks before it saves what looks like a duplicate" with test_tabs {
  play(() => {
    (ann, bo) = (colleague("Ann"), colleague("Bo"))
    _ = ann.reports_win(bo)
    tab = bo.client.open_tab("/report")
    tab.type("Opponent", "Ann")
    tab.click("I lost")
    tab.click("Send report")
    expect tab.is_visible(
      "Ann has already reported a game from about that time: Ann beat you, played Mar 1, 2027, 9:00 AM."
    )
    tab.click("This is a different game")
    tab.click("Send report")
    expect tab.is_visible("2 unconfirmed")
  })
}

test "saying that one game is different doesn't let a duplicate of another through" with test_tabs {
  play(() => {
    (ann, bo, cy) = (colleague("Ann"), colleague("Bo"), colleague("Cy"))
    _ = (bo.reports_win(ann), cy.reports_win(ann))
    tab = ann.client.open_tab("/report?against={bo.id}")
    tab.click("I lost")
    tab.click("Send report")
    tab.click("This is a different game")
    tab.type("Opponent", "Cy")
    tab.click("Send report")
    expect tab.is_visible(
      "Cy has already reported a game from about that time: Cy beat you, played Mar 1, 2027, 9:00 AM."
    )
  })
}

test "a report that's changed in any way after a warning is asked about afresh" with test_tabs {
  play(() => {
    (ann, bo, cy) = (colleague("Ann"), colleague("Bo"), colleague("Cy"))
    _ = (bo.reports_win(ann), ann.reports_win(bo), cy.reports_win(ann))
    tab = ann.client.open_tab("/report?against={bo.id}")
    tab.click("I lost")
    tab.click("Send report")
    tab.click("This is a different game")
    match each("opponent", "result", "score", "time") {
      "opponent" => tab.type("Opponent", "Cy")
      "result" => tab.click("I won")
      "score" => {
        tab.type("Your score", "7")
        tab.type("Their score", "11")
      }
      else => tab.click("We played just now")
    }

    tab.click("Send report")
    expect ann.client.send(Server.games.my_open()).size == 3
    expect not tab.is_checked("This is a different game")

    tab.click("This is a different game")
    tab.click("Send report")
    expect ann.client.send(Server.games.my_open()).size == 4
  })
}

test "a match takes one tap for each game, and outlasts a reload or a lost reply" with test_tabs {
  play(() => {
    (ann, bo) = (colleague("Ann"), colleague("Bo"))
    tab = ann.client.open_tab("/report?against={bo.id}")
    expect tab.is_checked("Single game")
    tab.click("I lost")  // This is left behind with the single game.
    tab.click("Best of 3")
    for i, result in ["lost", "won", "won"] {
      expect tab.count(css(".game")) == i + 1
      tab.click("I {result} game {i + 1}")
    }

    expect tab.count(css(".game")) == 3 and tab.is_visible("You won 2 and lost 1.")
    tab.type("Your score in game 1", "9")
    tab.type("Their score in game 1", "11")
    if each(false, true) { tab.reload() }
    tab.set_network(each(:ok, :lost_reply(1)))
    tab.click("Send report")
    wait(45s)
    expect tab.texts(css("#pending a, .match-games li")) == [
      "You beat Bo 2–1 in a best of 3",
      "Game 1 Bo won 9–11",
      "Game 2 You won",
      "Game 3 You won",
    ]
    expect tab.is_visible("1 unconfirmed")
  })
}

test "the form says what's wrong with a match, and keeps what was entered" with test_tabs {
  play(() => {
    (ann, bo) = (colleague("Ann"), colleague("Bo"))
    tab = ann.client.open_tab("/report?against={bo.id}")
    click_all(tab, ["Best of 5", "I won game 1", "I won game 2", "I lost game 3", "Send report"])

    expect tab.texts(css(".field-error"))
      == ["This match isn't finished. A best of 5 ends when someone has won 3 games."]

    tab.click("Best of 3")
    for (mine, theirs, problem) in [
      ("7", "11", "Game 2: The winner needs the higher score."),
      ("100", "3", "Game 2: Enter a number from 0 to 99."),
      ("11-3", "", "Game 2: Enter a number from 0 to 99."),
      ("11", "", "Game 2: Enter both scores, or neither."),
      ("11", "7", "Game 3: The match was already over."),
    ] {
      tab.type("Your score in game 2", mine)
      tab.type("Their score in game 2", theirs)
      tab.click("Send report")
      expect tab.texts(css(".game[aria-label='{problem[..6]}'] .field-error")) == [problem]
      expect tab.value("Your score in game 2") == mine and tab.is_checked("I lost game 3")
    }

    // The later games move up, with their scores.
    tab.click("Remove game 1")
    tab.type("Your score in game 3", "11")
    tab.type("Their score in game 3", "2")
    tab.click("Send report")
    expect tab.texts(css(".game[aria-label='Game 3'] .field-error")) == ["Game 3: Say who won."]
    tab.click("I won game 3")
    tab.click("Send report")
    expect tab.texts(css(".match-games li"))
      == ["Game 1 You won 11–7", "Game 2 Bo won", "Game 3 You won 11–2"]
  })
}
