import test_tabs { css, open_blank_tab }
import server/scenarios
import ./account { sign_in_by_form }
import ./helpers { colleague, match_against, organizer, utc }
import ./main { play }
import ./reports { NewGame }

with scenarios

test "both warnings are about the nearest report, and then the first reported" {
  play(() => {
    (ann, bo, olga) = (colleague("Ann"), colleague("Bo"), organizer("Olga"))
    (noon, gap) = (utc("02-28 12:00"), each(30m, -30m))
    _ = ann.reports_win(bo, noon + 31m)
    nearest = match_against(ann, 3, "L, W, L", noon + gap)
    _ = bo.reports(NewGame { ..nearest, is_another_game: true })
    _ = ann.reports_win(bo, noon - gap)

    hers = match_against(bo, 5, "W, W, W", noon)
    expect ann.reports(hers) fails e
      and e.message
        == "Bo has already reported a match from about that time: You beat Bo 2–1 in a best of 3, played {noon + gap}."

    id = ann.reports(NewGame { ..hers, is_another_game: true })
    expect olga.decides(id, :confirm) fails e
      and e.message.contains("by Bo: Ann beat Bo 2–1 in a best of 3, played {noon + gap}.")
  })
}

test "a nearer report that doesn't call for a warning is passed over" {
  play(() => {
    (ann, bo) = (colleague("Ann"), colleague("Bo"))
    win = NewGame { opponent_id: bo.id, i_won: true, my_score: 11, their_score: 7 }
    _ = ann.reports(NewGame { ..win, their_score: 9, played_at: utc("02-28 12:01") })
    _ = ann.reports(NewGame { ..win, played_at: utc("02-28 10:00") })
    expect ann.reports(NewGame { ..win, played_at: utc("02-28 12:00") }) fails e
      and e.message.ends_with("You beat Bo 11–7, played {utc("02-28 10:00")}.")
  })
}

test "a warning of an overturned match says so, and gives no tally" {
  play(() => {
    (ann, bo) = (colleague("Ann"), colleague("Bo"))
    id = ann.reports(match_against(bo, 3, "W, W"))
    bo.decides(id, :reject)
    organizer("Olga").decides(id, :overturn)
    expect bo.reports(match_against(ann, 3, "W, W")) fails e
      and e.message.contains(": You beat Ann in a best of 3 (as overturned), played")
  })
}

test "the form gives the time by the reader's clock, and asks again if a game changes"
    with test_tabs {
  play(() => {
    (ann, bo, tab) = (colleague("Ann"), colleague("Bo"), open_blank_tab())
    _ = ann.reports_win(bo, utc("03-01 08:00"))
    tab.set_time_zone("Asia/Tokyo")
    tab.visit("/report?against={ann.id}")
    sign_in_by_form(tab, "Bo", "a-password")
    for target in ["Best of 3", "I won game 1", "I won game 2", "Send report"] { tab.click(target) }
    expect tab.texts(css(".alert.warning")) == [
      "Ann has already reported a game from about that time: Ann beat you, played Mar 1, 2027, 5:00 PM.",
    ]

    for target in ["This is a different match", "I lost game 2", "I won game 3", "Send report"] {
      tab.click(target)
    }

    expect not tab.is_checked("This is a different match")
    tab.click("This is a different match")
    tab.click("Send report")
    expect tab.texts(css("#pending a")) == ["You beat Ann 2–1 in a best of 3"]
  })
}
