import calls { Edit }
import test_tabs { css }
import server/scenarios { wait }
import ./helpers { Colleague, colleague, organizer, rows, utc }
import ./main { play }

with scenarios

fn outlook_of(player: Colleague) -> Outlook { player.client.send(Server.opponents.outlook()) }

test "the first screen shows where you stand, and what's at stake against each colleague"
    with test_tabs {
  play(() => {
    (ann, bo, cy, di) = (colleague("Ann"), colleague("Bo"), colleague("Cy"), colleague("Di"))
    _ = ann.beats(cy, utc("02-26 12:00"))  // 16, last week
    _ = ann.beats(bo, utc("03-01 08:00"))  // 15
    _ = ann.beats(bo, utc("03-01 08:10"))  // half of 14
    _ = di.reports_win(ann)
    _ = cy.reports_win(ann, utc("02-27 12:00"))
    ann.decides(ann.reports_win(cy), :withdraw)

    tab = ann.client.open_tab("/")
    expect tab.texts(css(".scoreboard dd")) == ["1038", "#1", "+22", "1"]
    expect rows(tab) == [
      "D Di | +14 | −18 | 1000 | Never played | 1 unconfirmed Full stakes | Report",
      "C Cy | +14 | −18 | 984 | 1–0 | Full stakes | Report",
      "B Bo | +3 | −4 | 978 | 2–0 | 1/4 stakes | Report",
    ]

    // Ann is rated highest, but has the least to give Bo.
    expect rows(bo.client.open_tab("/")) == [
      "D Di | +17 | −15 | 1000 | Never played | Full stakes | Report",
      "C Cy | +16 | −16 | 984 | Never played | Full stakes | Report",
      "A Ann | +4 | −3 | 1038 | 0–2 | 1/4 stakes | Report",
    ]
  })
}

test "the first to join is unranked, and has nobody to play" with test_tabs {
  play(() => {
    tab = colleague("Ann").client.open_tab("/")
    expect tab.texts(css(".scoreboard dd")) == ["1000", "–", "0", "0"]
    expect tab.has_text(css("main"), "Nobody else is playing yet.")
  })
}

test "a game moves just the stake that was shown" {
  play(() => {
    (ann, bo) = (colleague("Ann"), colleague("Bo"))
    _ = ann.beats(bo, utc("02-26 12:00"))
    for ann_wins in [each(true, false), false, true, true, false, true] {
      before = outlook_of(ann)
      _ = if ann_wins { ann.beats(bo) } else { bo.beats(ann) }
      stake = if ann_wins { before.opponents[0].gain } else { -before.opponents[0].loss }
      expect outlook_of(ann).me.rating == before.me.rating + stake
      wait(5m)
    }
  })
}

test "full stakes come back at midnight on Monday, by the office's clocks" {
  play(() => {
    (ann, olga) = (colleague("Ann"), organizer("Olga"))
    _ = olga.client.send(Server.office.set_time_zone(Edit.of("UTC", "Pacific/Honolulu")))

    // It's just after 23:00 on Sunday there.
    _ = ann.beats(olga)
    wait(59m)
    expect outlook_of(ann).opponents[0].gain == 7
    wait(1m)
    expect outlook_of(ann).opponents[0].gain == 15 and outlook_of(ann).me.week_change == 0
    second = ann.beats(olga)
    expect ann.sees(second).points == 15

    // Both games were on Monday in UTC, but they stay in their weeks.
    _ = olga.client.send(Server.office.set_time_zone(Edit.of("Pacific/Honolulu", "UTC")))
    expect ann.sees(second).points == 15
  })
}
