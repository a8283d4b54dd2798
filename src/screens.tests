// What has to be true of every screen.
import test_tabs
import server/scenarios
import ./helpers { colleague }
import ./main { play }

with scenarios, test_tabs

test "Play leads back to the first screen" {
  play(() => {
    tab = colleague("Ann").client.open_tab("/rankings")
    tab.click("Play")
    expect tab.is_visible("Your serve, Ann")
  })
}
