// The form for reporting a single game or a match, and for correcting a report.
import locale
import router
import text_search
import widgets/combobox { Option, SearchableSelect }
import widgets/toasts
import ../../share/matches { BestOf }
import ../../share/reporting { days_to_report }
import ../../src/corrections
import ../../src/players
import ../../src/reports { NewGame }
import ../../src/results { EnteredGame }
import ./layout { Field, Shell }
import ./parts { DuplicateWarning, warning_in }
import ./result_fields { ResultFields }

// What the server said about a report that looked like a duplicate.
data Warning { about: NewGame, message: Text }

// A link can suggest an opponent, a length and a time.
view ReportScreen(
  against: Text = "",
  best_of: BestOf = 1,
  at: Moment? = none,
) at "/report" in Shell {
  live colleagues = await Server.players.colleagues()
  live options = @colleagues.map(colleague => Option { value: colleague.id, label: colleague.name })

  <ReportForm initial={NewGame { opponent_id: against, best_of, played_at: at }}>
    <OpponentField options={@options} initial_id={against}/>
  </ReportForm>
}

view CorrectionScreen(id: Text) at "/games/{id}/correct" in Shell {
  live reported = await Server.corrections.reported(id)

  <ReportForm initial={@reported.entries} correcting_id={id}>
    <Field label="Opponent" value={@reported.opponent} readonly/>
    <input type="hidden" name="opponent_id" value={@reported.entries.opponent_id}/>
  </ReportForm>
}

// Its children are the field for the opponent.
view ReportForm(initial: NewGame, correcting_id: Text? = none, children: view()) {
  var length = BestOf.of(initial.best_of) else panic("it's from an address or a saved report")
  live noun = matches.noun(@length)
  live title = if correcting_id is none { "Report a {@noun}" } else { "Correct your report" }
  var warning: Warning? = none

  fn save(report: NewGame) {
    _ = if correcting_id is some(id) {
      await Server.corrections.correct(
        id,
        report,
        reads_the_same(report.played_at, initial.played_at),
      )
    } else {
      await Server.reports.add(report)
    }
  }

  fn send(entered: NewGame) {
    // An unfinished match ends with a blank row, which isn't a game.
    games = entered.games.filter(game => game != (EnteredGame {}))

    // The tick only answers the warning about this very report.
    report = NewGame { ..entered, games, is_another_game: false }
    is_another_game = entered.is_another_game and @warning?.about == report
    await save(NewGame { ..report, is_another_game }) catch refusal {
      if refusal.code != "duplicate" { fail refusal }
      @warning = Warning { about: report, message: warning_in(refusal) }
      return
    }

    done = if correcting_id is none { "Reported" } else { "Corrected" }
    toasts.show("{done}. Now it's up to your opponent.", kind: :success)
    router.push("/")
  }

  <title>{@title}</title>
  <main class="flow form-screen">
    <header>
      <hgroup><h1>{@title}</h1><p>"It counts once your opponent confirms it."</p></hgroup>
    </header>
    // allow(unchecked-edit): a report is never edited, and the server refuses to correct one twice.
    <form class="card" on.submit={await send(form)}>
      children()
      <ResultFields best_of={edit @length} initial={initial}/>
      <TimeField
        label={if @length == 1 { "Played at" } else { "Ended at" }}
        suggested={initial.played_at}
      />
      <DuplicateWarning is_given={@warning is not none} noun={@noun} key={@warning}>
        {@warning?.message else ""}
      </DuplicateWarning>
      <footer>
        <button class="primary">
          if correcting_id is none { "Send report" } else { "Send correction" }
        </button>
        <button type="button" on.click={router.push("/")}>"Cancel"</button>
      </footer>
    </form>
  </main>
}

// The field shows only the minute on the reader's clock, which can come twice as clocks go back.
fn reads_the_same(one: Moment?, other: Moment?) -> Bool {
  one.map(at => locale.date_time(at)) == other.map(at => locale.date_time(at))
}

view OpponentField(options: List<Option>, initial_id: Str) {
  var search = ""

  <div class="opponent">
    <label>
      "Opponent"
      <SearchableSelect
        name="opponent_id"
        options={options.filter(option => text_search.contains(option.label, @search))}
        initial={options.first_where(option => option.value == initial_id)}
        mode={:auto_highlight}
        on.search={@search = value}
        placeholder="Type a name"
        required
      />
    </label>
  </div>
}

// "Just now" goes by the server's clock, since the device's may be wrong.
view TimeField(label: Str, suggested: Moment?) {
  var is_just_now = suggested is none
  var minute = Moment.from_ms((suggested else Clock.now()).ms() / 60_000 * 60_000)

  <fieldset name="played_at">
    <label>
      <input type="checkbox" role="switch" checked={edit @is_just_now}/> "We played just now"
    </label>
    if not @is_just_now {
      <Field label={label} name="played_at" type="datetime-local" value={@minute} required/>
      <small class="muted">
        "Up to {days_to_report} days ago. Ratings follow the order that games were played in."
      </small>
    }
  </fieldset>
}
