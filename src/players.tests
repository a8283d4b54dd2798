import test_tabs { open_tab }
import server/scenarios
import ./account { join_by_form }
import ./main { play }

with scenarios

test "someone joins, is greeted by name, and signs out" with test_tabs {
  play(() => {
    tab = open_tab("/")
    join_by_form(tab, "Ann")
    expect tab.is_visible("Your serve, Ann")
    tab.click("Your account")
    tab.click("Sign out")
    expect tab.is_visible("Sign in") and not tab.is_visible("Your serve, Ann")
  })
}
