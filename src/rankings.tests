import test_tabs { css }
import server/scenarios { becomes_true, kill, move_clock, start }
import ./helpers { Colleague, colleague, organizer, rows, utc }
import ./main { play }

with scenarios

fn listed(viewer: Colleague) -> List<Text> {
  viewer.client.send(Server.rankings.list()).map(it => "{it.rank else 0} {it.name} {it.rating}")
}

test "ratings follow the order played, whatever the order of reporting and confirming" {
  play(() => {
    (ann, bo, cy) = (colleague("Ann"), colleague("Bo"), colleague("Cy"))
    third = cy.reports_win(ann, utc("03-01 08:30"))
    second = bo.reports_win(ann, utc("03-01 08:20"))
    first = ann.reports_win(bo, utc("03-01 08:10"))
    confirmations = [(bo, first), (ann, second), (ann, third)]
    for i in each([0, 1, 2], [0, 2, 1], [1, 0, 2], [1, 2, 0], [2, 0, 1], [2, 1, 0]) {
      confirmations[i].0.decides(confirmations[i].1, :confirm)
    }

    expect [first, second, third].map(id => ann.sees(id).points) == [16, 8, 16]
    expect listed(ann) == ["1 Cy 1016", "2 Ann 992", "2 Bo 992"]
  })
}

// Each order of these games gives other ratings. They're confirmed in the opposite order.
test "games played at the same moment count in the order reported, through restarts" {
  play(() => {
    (ann, bo, cy, di) = (colleague("Ann"), colleague("Bo"), colleague("Cy"), colleague("Di"))
    moment = utc("03-01 07:00")
    (first, second) = (di.reports_win(ann, moment), bo.reports_win(ann, moment))

    // If the clock is set back, the last report has the earliest time of reporting.
    kill()
    move_clock(each(0s, -1h))
    start([])
    third = ann.reports_win(cy, moment)
    for (loser, id) in [(cy, third), (ann, second), (ann, first)] { loser.decides(id, :confirm) }

    for _ in 0..2 {
      expect [first, second, third].map(id => ann.sees(id).points) == [16, 15, 17]
      expect listed(ann) == ["1 Di 1016", "2 Bo 1015", "3 Ann 986", "4 Cy 983"]
      kill()
      start([])
    }
  })
}

test "throwing a game out prices the later ones again" {
  play(() => {
    (ann, bo) = (colleague("Ann"), colleague("Bo"))
    first = ann.beats(bo, utc("03-01 08:10"))
    _ = bo.beats(ann, utc("03-01 08:20"))
    expect listed(ann) == ["1 Ann 1008", "2 Bo 992"]
    organizer("Olga").decides(first, :throw_out)
    expect listed(ann) == ["1 Bo 1016", "2 Ann 984"]
  })
}

test "the rankings show each player's figures" with test_tabs {
  play(() => {
    (ann, bo, cy, di) = (colleague("Ann"), colleague("Bo"), colleague("Cy"), colleague("Di"))
    _ = bo.beats(ann, utc("02-26 12:00"))                                // 16, last week
    for minute in 0..4 { _ = ann.beats(bo, utc("03-01 08:0{minute}")) }  // 17, 8, 3 and 1
    _ = cy.beats(ann, utc("03-01 08:30"))                                // 17
    _ = di.reports_win(cy)

    tab = ann.client.open_tab("/rankings")
    expect rows(tab) == [
      "1 C Cy | 1017 | +17 | 1 | 1 | 0 | W",
      "2 A Ann You | 996 | +12 | 2 | 4 | 2 | W W W W L",
      "3 B Bo | 987 | −29 | 1 | 1 | 4 | W L L L L",
    ]
    expect tab.texts(css(".podium strong, .podium .step > *"))
      == ["Cy", "#1", "1017", "Ann", "#2", "996", "Bo", "#3", "987"]
  })
}

test "open rankings follow a confirmation" with test_tabs {
  play(() => {
    (ann, bo) = (colleague("Ann"), colleague("Bo"))
    (id, tab) = (ann.reports_win(bo), ann.client.open_tab("/rankings"))
    expect tab.is_visible("No game has been confirmed yet. The top spot is free.")
    bo.decides(id, :confirm)
    expect becomes_true(3s, () => tab.is_visible("1016"))
  })
}
