import test_tabs { css }
import server/scenarios
import ./helpers { colleague, organizer, rows }
import ./main { play }

with scenarios

test "an organizer sets the time zone, and the rules show it with what a win pays" with test_tabs {
  play(() => {
    desk = organizer("Olga").client.open_tab("/desk")
    desk.type("The office's time zone", "Europe/Berlin")
    desk.click("Save")

    tab = colleague("Ann").client.open_tab("/rules")
    expect tab.has_text(css("main"), "in the time zone Europe/Berlin.")
    expect rows(tab) == [
      "400 above you | 29 | 14 | 7 | 3 | 1 | 0",
      "100 above you | 20 | 10 | 5 | 2 | 1 | 0",
      "Level with you | 16 | 8 | 4 | 2 | 1 | 0",
      "100 below you | 12 | 6 | 3 | 1 | 0 | 0",
      "400 below you | 3 | 1 | 0 | 0 | 0 | 0",
    ]
  })
}

test "a player can't set the time zone, and nobody can set one that doesn't exist" {
  play(() => {
    (ann, olga) = (colleague("Ann").client, organizer("Olga").client)
    expect ann.send(Server.office.set_time_zone(Edit.of("UTC", "Asia/Tokyo"))) fails e
      and e.kind is :forbidden
    expect olga.send(Server.office.set_time_zone(Edit.of("UTC", "Mars"))) fails e
      and e.message == "Choose a time zone from the list."
  })
}

test "the rules explain matches" with test_tabs {
  play(() => {
    tab = colleague("Ann").client.open_tab("/rules")
    for words in ["2, 3 or 4 games", "what a single game would", "one meeting", "one win or loss"] {
      expect tab.has_text(css("#matches"), words)
    }
  })
}

test "the rules say how to correct a report" with test_tabs {
  play(() => {
    tab = colleague("Ann").client.open_tab("/rules")
    for words in ["unanswered or rejected, choose Correct", "not the opponent", "within 7 days"] {
      expect tab.has_text(css("#correcting"), words)
    }
  })
}
