import test_tabs { css }
import server/scenarios
import ./helpers { colleague, game_against, match_against, organizer, rows, utc }
import ./main { play }
import ./opponents

with scenarios

test "the list is in the order played, and has others' games only once they count" with test_tabs {
  play(() => {
    (ann, bo, cy) = (colleague("Ann"), colleague("Bo"), colleague("Cy"))
    _ = cy.beats(bo, utc("03-01 08:30"))
    _ = bo.beats(ann, utc("03-01 08:00"))
    _ = bo.reports_win(cy, utc("03-01 08:40"))
    _ = ann.reports_win(cy, utc("03-01 08:50"))

    tab = ann.client.open_tab("/games")
    waiting = "You beat Cy | Mar 1, 2027, 8:50 AM | Unconfirmed"
    expect rows(tab) == [
      waiting,
      "Cy beat Bo | Mar 1, 2027, 8:30 AM | 17",
      "Bo beat you | Mar 1, 2027, 8:00 AM | 16",
    ]

    tab.click("Only mine")
    expect rows(tab) == [waiting, "Bo beat you | Mar 1, 2027, 8:00 AM | −16"]
  })
}

test "the second page starts where the first one ends" with test_tabs {
  play(() => {
    (ann, bo) = (colleague("Ann"), colleague("Bo"))
    for minute in 10..=20 { _ = ann.reports_win(bo, utc("03-01 08:{minute}")) }
    tab = ann.client.open_tab("/games")
    expect rows(tab).size == 10 and rows(tab)[9].contains("8:11 AM")
    tab.click("Next page")
    expect rows(tab) == ["You beat Bo | Mar 1, 2027, 8:10 AM | Unconfirmed"]
  })
}

test "a game's screen shows its working to all, and its record to its players" with test_tabs {
  play(() => {
    (ann, bo) = (colleague("Ann"), colleague("Bo"))
    _ = ann.beats(bo, utc("03-01 05:00"))
    id = ann.reports(game_against(bo, "W 11-9"))
    bo.decides(id, :reject, "I won")
    organizer("Olga").decides(id, :overturn, "So he did")

    (anns, cys) =
      (ann.client.open_tab("/games/{id}"), colleague("Cy").client.open_tab("/games/{id}"))
    expect cys.texts(css("h1")) == ["Bo beat Ann"] and cys.count(css("#record")) == 0
    expect cys.texts(css("#working li")) == ["B Bo 984 → 992 +8", "A Ann 1016 → 1008 −8"]
    expect cys.has_text(css("#working p"), "Beating someone rated 32 higher pays 17 points.")
    expect cys.has_text(css("#working p"), "so that's halved once, to 8.")
    expect anns.texts(css("#record li > div"))
      == ["Reported by Ann", "Rejected by Bo “I won”", "Overturned by Olga “So he did”"]
  })
}

test "each rematch's screen says how often it was halved, until nothing is at stake"
    with test_tabs {
  play(() => {
    (ann, bo) = (colleague("Ann"), colleague("Bo"))
    ids = List.filled_by(5, i => ann.beats(bo, utc("03-01 01:00") + 1h * i))
    expect ann.rating() == 1027
    tab = ann.client.open_tab("/")
    expect rows(tab) == ["B Bo | 0 | 0 | 973 | 5–0 | Just for fun | Report"]

    tab.visit("/games/{ids[2]}")
    expect tab.texts(css("#working p")) == [
      "Beating someone rated 46 lower pays 14 points. They had already played twice that week, so that's halved twice, to 3.",
    ]

    tab.visit("/games/{ids[3]}")
    expect tab.texts(css("#working p"))[0]
      .ends_with("They had already played 3 times that week, so that's halved 3 times, to 1.")
  })
}

test "an unconfirmed game's screen shows what it would pay, until it's withdrawn" with test_tabs {
  play(() => {
    (ann, bo, cy) = (colleague("Ann"), colleague("Bo"), colleague("Cy"))
    _ = ann.beats(bo, utc("03-01 08:00"))
    tab = ann.client.open_tab("/games/{ann.reports_win(cy)}")
    expect tab.texts(css("#working h2, #working li, #working p")) == [
      "If it's confirmed now",
      "A Ann 1016 → 1031 +15",
      "C Cy 1000 → 985 −15",
      "Beating someone rated 16 lower pays 15 points. It's their first game that week, so it pays in full.",
    ]

    tab.click("Withdraw: You beat Cy")
    tab.click("Withdraw")
    expect tab.is_visible("This game doesn't count.")
  })
}

test "a match's games are shown wherever it can be confirmed, with its winner's points first"
    with test_tabs {
  play(() => {
    (ann, bo, olga) = (colleague("Ann"), colleague("Bo"), organizer("Olga"))
    id = ann.reports(match_against(bo, 5, "W 11-9, L 7-11, L, L 12-14"))
    if each(false, true) { bo.decides(id, :reject) }

    tab = bo.client.open_tab("/")
    for address in ["/", "/games/{id}"] {
      tab.visit(address)
      expect tab.is_visible("Confirm: You beat Ann 3–1 in a best of 5")
      expect tab.texts(css(".match-games li"))
        == ["Game 1 Ann won 9–11", "Game 2 You won 11–7", "Game 3 You won", "Game 4 You won 14–12"]
    }

    _ = ann.reports_win(bo)  // so that the desk asks first
    desk = olga.client.open_tab("/desk")
    desk.click("Confirm: Bo beat Ann 3–1 in a best of 5")
    for place in [".summary", "dialog"] {
      expect desk.texts(css("{place} .match-games li"))
        == ["Game 1 Ann won 9–11", "Game 2 Bo won 11–7", "Game 3 Bo won", "Game 4 Bo won 14–12"]
    }
  })
}

test "an overturned match shows its length, but no tally or games" with test_tabs {
  play(() => {
    (ann, bo, olga) = (colleague("Ann"), colleague("Bo"), organizer("Olga"))
    id = ann.reports(match_against(bo, 3, "W 11-3, W 11-4", utc("03-01 08:00")))
    bo.decides(id, :reject)
    tab = ann.client.open_tab("/games")
    expect rows(tab) == ["You beat Bo 2–0 in a best of 3 | Mar 1, 2027, 8:00 AM | Rejected"]

    olga.decides(id, :overturn)
    tab.reload()
    expect rows(tab) == ["Bo beat you in a best of 3 | Mar 1, 2027, 8:00 AM | 16"]
    tab.visit("/games/{id}")
    expect tab.texts(css("h1")) == ["Bo beat you in a best of 3"]
    expect tab.count(css(".match-games")) == 0 and colleague("Cy").sees(id).games == []
  })
}

test "an overturned match that's thrown out is shown as it was reported" with test_tabs {
  play(() => {
    (ann, bo, olga) = (colleague("Ann"), colleague("Bo"), organizer("Olga"))
    id = ann.reports(match_against(bo, 3, "W 11-3, W 11-4"))
    bo.decides(id, :reject)
    olga.decides(id, :overturn)
    olga.decides(id, :throw_out)

    tab = ann.client.open_tab("/games/{id}")
    expect tab.texts(css("h1, main header .badge, .match-games li, .empty")) == [
      "You beat Bo 2–0 in a best of 3",
      "Thrown out",
      "Game 1 You won 11–3",
      "Game 2 You won 11–4",
      "This match doesn't count.",
    ]
  })
}

test "open reports call the reader you, and say whom they're waiting for" with test_tabs {
  play(() => {
    (ann, bo, olga) = (colleague("Ann"), colleague("Bo"), organizer("Olga"))
    bo.decides(ann.reports(match_against(bo, 5, "W, L, W, W")), :reject, "No")
    for (reader, address, reporter, lines) in [
      (ann, "/", "you", "Bo rejected it: “No” | Waiting for an organizer"),
      (bo, "/", "Ann", "You rejected it: “No” | Waiting for an organizer"),
      (olga, "/desk", "Ann", "Bo rejected it: “No”"),
    ] {
      tab = reader.client.open_tab(address)
      expect tab.has_text(css(".summary small"), "reported by {reporter}")
      expect tab.texts(css(".summary p, .summary .status")).join(" | ") == lines
    }
  })
}

test "a match waits for its opponent in private, and then counts as one win" with test_tabs {
  play(() => {
    (ann, bo, cy) = (colleague("Ann"), colleague("Bo"), colleague("Cy"))
    id = ann.reports(match_against(bo, 3, "L 9-11, W 11-7, W 11-8"))
    expect ann.client.open_tab("/").texts(css("#pending .status")) == ["Waiting for Bo"]
    expect cy.sees(id) fails e and e.kind is :not_found
    expect cy.client.open_tab("/players/{ann.id}").is_visible("No games yet.")
    expect ann.career().games_won == 0

    tab = bo.client.open_tab("/")
    expect tab.texts(css(".to-do")) == ["1"] and tab.count(css(".summary .status")) == 0
    expect tab.texts(css("#to-answer a, #to-answer strong"))
      == ["Ann beat you 2–1 in a best of 3", "9–11", "11–7", "11–8"]
    tab.click("Confirm: Ann beat you 2–1 in a best of 3")
    expect tab.is_visible("Confirmed. The match now counts.")

    (hers, against_bo) = (ann.career(), ann.client.send(Server.opponents.outlook()).opponents[1])
    expect (ann.rating(), bo.rating()) == (1016, 984)
    expect (hers.standing.wins, hers.standing.losses) == (1, 0)
    expect (hers.games_won, hers.games_lost) == (2, 1)
    expect (against_bo.gain, against_bo.loss) == (7, 8)
  })
}
