import tasks
import server/scenarios { anonymous, kill, start, wait }
import ./games
import ./helpers { adding, answer, colleague, entered, game_against, match_against, ticked, utc }
import ./main { play }

with scenarios

test "a report needs a colleague, a score that fits its winner, and an account" {
  play(() => {
    (ann, bo) = (colleague("Ann"), colleague("Bo"))
    win = game_against(bo, "W 11-7")
    expect answer(ann, adding(game_against(ann, "W 11-7"))) == "You can't play against yourself."
    expect answer(ann, adding(NewGame { ..win, opponent_id: "x" }))
      == "Choose a colleague from the list."
    expect answer(ann, adding(game_against(bo, "W -7"))) == "Enter both scores, or neither."
    expect answer(ann, adding(game_against(bo, "W 7-7"))) == "The winner needs the higher score."
    expect answer(ann, adding(game_against(bo, "L 11-7"))) == "The winner needs the higher score."
    expect anonymous().send(adding(win)) fails e and e.kind is :signed_out
    expect answer(ann, adding(win)) == "saved"
  })
}

test "a match that's refused saves nothing, and one that's accepted is one report" {
  play(() => {
    (ann, bo) = (colleague("Ann"), colleague("Bo"))
    for games in ["", "W", "W, L", "W, W, L", "W, W, W", "W, L, L, W", "W, W 100-3"] {
      expect ann.reports(match_against(bo, 3, games)) fails e and e.kind is :invalid
    }

    for best_of in [-3, 0, 2, 4, 9] {
      expect answer(ann, adding(match_against(bo, best_of, "W, W, W")))
        == "A match is a best of 3, 5 or 7."
    }

    won = match_against(bo, 3, "W 11-7, W")
    for mixed in [
      NewGame { ..won, i_won: false },
      NewGame { ..won, my_score: 2, their_score: 0 },
      NewGame { ..game_against(bo, "W"), games: entered("W") },
    ] {
      expect answer(ann, adding(mixed)).starts_with("Give either a single game's result")
    }

    expect answer(ann, adding(NewGame { opponent_id: bo.id })) == "Say who won."
    expect ann.client.send(Server.games.my_open()) == []
    expect answer(ann, adding(won)) == "saved"
      and bo.client.send(Server.games.to_do()).to_answer == 1
  })
}

test "a game is reported after it's played, and within 14 days" {
  play(() => {
    (ann, bo) = (colleague("Ann"), colleague("Bo"))
    for (played_at, expected) in [
      (utc("03-01 09:10"), "That time hasn't come yet."),
      (utc("03-01 09:00") + 24h * 4_000_000, "That time hasn't come yet."),
      (utc("02-15 08:59"), "A game has to be reported within 14 days."),
      (utc("02-15 09:10"), "saved"),
    ] {
      expect answer(ann, adding(game_against(bo, "W", played_at))) == expected
    }
  })
}

// The page sends whole milliseconds. If the disk kept no more than that, these two would clash, and
// the store wouldn't open.
test "reports that are a microsecond apart keep their order through a restart" {
  play(() => {
    (ann, bo) = (colleague("Ann"), colleague("Bo"))
    for (result, fraction) in [("W", ".000002Z"), ("L", ".000001Z")] {
      var call = ann.client.new_call(adding(game_against(bo, result, utc("03-01 08:00"))))
      call.body = call.body.replace(".000Z", fraction)
      expect call.send().status() == 200
    }

    kill()
    start([])
    expect ann.client.send(Server.games.my_open()).map(it => it.game.winner.name) == ["Bo", "Ann"]
  })
}

test "someone can report 100 games in a day, and no more until the next" {
  set_time_limit(2m)
  play(() => {
    (ann, bo) = (colleague("Ann"), colleague("Bo"))

    // She's catching up on eight games a day.
    ids = List.filled_by(100, i => ann.reports_win(bo, utc("03-01 05:00") - 3h * i))
    ann.decides(ids[0], :withdraw)
    kill()
    start([])

    win = game_against(bo, "W")
    expect answer(ann, adding(win)) == "You can only report 100 games in a day. Try again tomorrow."
    expect answer(bo, adding(game_against(ann, "W"))) == "saved"
    wait(15h)
    expect answer(ann, adding(win)) == "saved"
  })
}

test "a match is one report toward the day's limit" {
  set_time_limit(2m)
  play(() => {
    (ann, bo) = (colleague("Ann"), colleague("Bo"))
    for i in 0..99 { _ = ann.reports_win(bo, utc("03-01 05:00") - 3h * i) }
    longest = match_against(bo, 7, "W, L, W, L, W, L, W")
    expect answer(ann, adding(longest)) == "saved"
    expect answer(ann, adding(longest))
      == "You can only report 100 games in a day. Try again tomorrow."
  })
}

test "if both players report a game at once, one report is saved" {
  play(() => {
    pair = [colleague("Ann"), colleague("Bo")]
    simulate(only: [], () => {
      answers = tasks.map_index(2, i => {
        new_game = game_against(pair[1 - i], ["W", "L"][i], utc("03-01 08:00"))
        answer(pair[i], adding(ticked(new_game)))
      })

      expect answers.has("saved")
      expect answers.any(text => text.starts_with("You two already have a game at that time."))
    })
  })
}
