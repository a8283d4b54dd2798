import test_tabs { css }
import server/scenarios
import ./helpers { colleague, match_against, organizer, utc, wait_until }
import ./main { play }

with scenarios

test "a player's screen shows their figures, their line and their rivals" with test_tabs {
  play(() => {
    (ann, bo, cy) = (colleague("Ann"), colleague("Bo"), colleague("Cy"))
    _ = cy.beats(ann, utc("02-26 12:00"))  // 984
    _ = ann.beats(bo, utc("03-01 08:00"))  // 1001
    _ = ann.beats(bo, utc("03-01 08:10"))  // 1008
    _ = bo.beats(ann, utc("03-01 08:20"))  // 1004
    _ = cy.reports_win(ann)

    tab = bo.client.open_tab("/players/{ann.id}")
    expect tab.is_visible("Won 2, lost 2")
    expect tab.texts(css(".scoreboard dd")) == ["1004", "#2", "+20", "1"]
    expect tab.texts(css(".scale span")) == ["1008", "984"]
    expect tab.attribute(css(".plot polyline"), "points") == "0,33 1,100 2,29 3,0 4,16"
    expect tab.attribute(css(".plot line"), "y1") == "33"
    expect tab.attribute(css(".plot .ball"), "style")?.contains("16%") == true
    expect tab.texts(css(".columns tbody tr > *"))
      == ["B Bo", "2", "1", "2–1", "+20", "C Cy", "0", "1", "0–1", "−16"]
    expect tab.texts(css("main > section .change")) == ["−4", "+7", "+17", "−16"]
  })
}

test "matches and single games halve each other, in whichever order they're confirmed"
    with test_tabs {
  play(() => {
    (ann, bo) = (colleague("Ann"), colleague("Bo"))
    wait_until(utc("03-03 13:00"))
    to_confirm = [
      (ann, bo.reports(match_against(ann, 5, "W, W, L, L, L", utc("03-01 12:00")))),
      (ann, bo.reports_win(ann, utc("03-02 12:00"))),
      (bo, ann.reports(match_against(bo, 7, "W, W, W, W", utc("03-03 12:00")))),
    ]
    (first, step) = (each(0..3), each(1, 2))
    for i in 0..3 {
      (opponent, id) = to_confirm[(first + i * step) % 3]
      opponent.decides(id, :confirm)
    }

    expect (ann.rating(), bo.rating()) == (1011, 989)
    expect ann.career().ratings == [1000, 1016, 1008, 1011]
    expect ann.career().standing.form == [true, false, true]

    tab = bo.client.open_tab("/players/{ann.id}")
    expect tab.texts(css("hgroup p"))
      == ["Won 2, lost 1", "Games, including those in matches: 7 won, 3 lost"]
    expect tab.texts(css(".columns tbody tr > *")) == ["B Bo", "2", "1", "7–3", "+11"]
    expect tab.has_text(css("figcaption"), "Over 3 results.")
  })
}

test "an overturned match is a win with no games, until it's thrown out" {
  play(() => {
    (ann, bo, olga) = (colleague("Ann"), colleague("Bo"), organizer("Olga"))
    id = ann.reports(match_against(bo, 3, "W 11-3, W 11-4"))
    bo.decides(id, :reject)
    olga.decides(id, :overturn)
    Career { standing, games_won, games_lost, .. } = bo.career()
    expect (standing.rating, standing.wins, games_won, games_lost) == (1016, 1, 0, 0)

    olga.decides(id, :throw_out)
    for player in [ann, bo] {
      expect player.rating() == 1000 and player.career().standing.rank is none
    }
  })
}

test "a match is in the week in which it ended" {
  play(() => {
    (ann, bo) = (colleague("Ann"), colleague("Bo"))
    wait_until(utc("03-08 09:00"))
    _ = ann.beats(bo, utc("03-07 12:00"))
    (ended_at, pays) = each(("03-08 00:10", 15), ("03-07 23:59", 7))
    bo.decides(ann.reports(match_against(bo, 3, "W, W", utc(ended_at))), :confirm)
    expect ann.rating() == 1016 + pays
  })
}

test "all of a rival's figures are in view on a phone" with test_tabs {
  play(() => {
    (ann, bo) = (colleague("Annabella"), colleague("Bo"))
    _ = ann.beats(bo)
    tab = bo.client.open_tab("/players/{bo.id}")
    tab.resize(360, 800)
    cells = tab.bounding_boxes(css(".columns tbody tr > *"))
    expect cells.size == 5 and cells.all(cell => cell.x + cell.width <= 360.0)
  })
}

test "a player may have no games, or not exist" with test_tabs {
  play(() => {
    ann = colleague("Ann")
    tab = ann.client.open_tab("/players/{ann.id}")
    expect tab.is_visible("No games yet.") and tab.count(css(".chart")) == 0
    tab.visit("/players/nobody")
    expect tab.is_visible("There's no such player.")
  })
}
