import test_tabs { css }
import server/scenarios
import ./helpers { colleague, utc }
import ./main { play }

with scenarios

test "a player's screen shows their figures, their line and their rivals" with test_tabs {
  play(() => {
    (ann, bo, cy) = (colleague("Ann"), colleague("Bo"), colleague("Cy"))
    _ = cy.beats(ann, utc("02-26 12:00"))  // 984
    _ = ann.beats(bo, utc("03-01 08:00"))  // 1001
    _ = ann.beats(bo, utc("03-01 08:10"))  // 1008
    _ = bo.beats(ann, utc("03-01 08:20"))  // 1004
    _ = cy.reports_win(ann)

    tab = bo.client.open_tab("/players/{ann.id}")
    expect tab.is_visible("Won 2, lost 2")
    expect tab.texts(css(".scoreboard dd")) == ["1004", "#2", "+20", "1"]
    expect tab.texts(css(".scale span")) == ["1008", "984"]
    expect tab.attribute(css(".plot polyline"), "points") == "0,33 1,100 2,29 3,0 4,16"
    expect tab.attribute(css(".plot line"), "y1") == "33"
    expect tab.attribute(css(".plot .ball"), "style")?.contains("16%") == true
    expect tab.texts(css(".columns tbody tr > *"))
      == ["B Bo", "2", "1", "+20", "C Cy", "0", "1", "−16"]
    expect tab.texts(css("main > section .change")) == ["−4", "+7", "+17", "−16"]
  })
}

test "a player may have no games, or not exist" with test_tabs {
  play(() => {
    ann = colleague("Ann")
    tab = ann.client.open_tab("/players/{ann.id}")
    expect tab.is_visible("No games yet.") and tab.count(css(".chart")) == 0
    tab.visit("/players/nobody")
    expect tab.is_visible("There's no such player.")
  })
}
