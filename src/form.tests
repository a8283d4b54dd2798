// What the report form keeps of what's entered in it.
import test_tabs { BrowserTab, css }
import server/scenarios
import ./helpers { colleague, game_against, match_against }
import ./main { play }

with scenarios, test_tabs

fn click_all(tab: BrowserTab, targets: [Str]) {
  for target in targets { tab.click(target) }
}

// A match's rows as the form has them, such as "W 11-5, L, ?". One that has no result is a "?".
fn games_in(tab: BrowserTab) -> Text {
  List
    .filled_by(tab.count(css(".game")), i => {
      game = "game {i + 1}"
      letter = if tab.is_checked("I won {game}") {
        "W"
      } else if tab.is_checked("I lost {game}") {
        "L"
      } else {
        "?"
      }

      score = "{tab.value("Your score in {game}")}-{tab.value("Their score in {game}")}"
      if score == "-" { letter } else { "{letter} {score}" }
    })
    .join(", ")
}

test "a match's games come back after a look at a single game, and aren't sent with one" {
  play(() => {
    (ann, bo) = (colleague("Ann"), colleague("Bo"))
    tab = ann.client.open_tab("/report?against={bo.id}")
    click_all(tab, ["Best of 5", "I won game 1", "I lost game 2", "I won game 3", "I won game 4"])
    tab.type("Your score in game 1", "11")
    tab.type("Their score in game 1", "5")
    click_all(tab, ["Single game", "Best of 5"])
    expect games_in(tab) == "W 11-5, L, W, W" and tab.is_visible("You won 3 and lost 1.")

    click_all(tab, ["Single game", "I lost", "Send report"])
    expect bo.client.open_tab("/").texts(css("#to-answer a, .match-games li")) == ["You beat Ann"]
  })
}

test "a look at another length doesn't undo a correction's edits" {
  play(() => {
    (ann, bo, cy) = (colleague("Ann"), colleague("Bo"), colleague("Cy"))
    tab = ann.client.open_tab(
      "/games/{ann.reports(match_against(bo, 3, "W 11-5, W 11-6"))}/correct"
    )
    tab.type("Their score in game 2", "9")
    click_all(tab, ["Single game", "Best of 3"])
    tab.type("Their score in game 1", "4")
    tab.click("Send correction")
    expect tab.texts(css(".match-games strong")) == ["11–4", "11–9"]

    tab.visit("/games/{ann.reports(game_against(cy, "W 11-7"))}/correct")
    tab.type("Their score", "9")
    click_all(tab, ["Best of 3", "Single game"])
    expect tab.is_checked("I won")
      and (tab.value("Your score"), tab.value("Their score")) == ("11", "9")
  })
}
