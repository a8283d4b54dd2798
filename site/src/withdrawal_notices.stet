// Tells someone that a report they rejected has been withdrawn, so that nobody will settle it.
import locale
import ../../share/direction { isolated }
import ../../share/matches
import ../../src/notices { Notice }

// This draws nothing if there are none.
pub view WithdrawalNotices(notices: List<Notice>) {
  if notices.is_empty() { return }
  <section id="withdrawn">
    <h2>"Withdrawn after you rejected it"</h2>
    <ul class="list">
      for notice in notices { <WithdrawalNotice notice={notice}/> }
    </ul>
  </section>
}

view WithdrawalNotice(notice: Notice) {
  (name, best_of) = (notice.reporter, notice.scoreline.best_of)
  noun = matches.noun(best_of)
  reported = if notice.reporter_won {
    notice.scoreline.in_words(name, "you")
  } else {
    notice.scoreline.in_words("You", name)
  }

  <li>
    <div>
      <p>
        "{isolated(name)} withdrew the report “{reported}”, played {locale.date_time(notice.played_at)}."
      </p>
      <p class="muted">
        "You have until {locale.date_time(notice.report_by)} to report that {noun} yourself."
      </p>
      <a href="/report?against={notice.reporter_id}&best_of={best_of}&at={notice.played_at}">
        "Report your {noun} against {isolated(name)}"
      </a>
    </div>
  </li>
}
