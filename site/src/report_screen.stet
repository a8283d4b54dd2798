// The form for reporting a single game or a match, and for correcting a report.
import drafts
import editing { Draft }
import locale
import router
import text_search
import widgets/combobox { Option, SelectField }
import widgets/toasts
import ../../share/dated_warning { DatedWarning }
import ../../share/matches { BestOf }
import ../../share/reporting { days_to_report }
import ../../src/corrections
import ../../src/game { Tally }
import ../../src/players
import ../../src/reports { NewGame }
import ../../src/results { EnteredGame }
import ./entries { Entries, to_the_minute }
import ./layout { Field, Shell }
import ./parts { DuplicateWarning }
import ./result_fields { ResultFields }

// A report that looked like a duplicate, and what the server said of it.
data Suspect { report: NewGame, warning: Text }

// This is read from the named fields that are drawn, and not from the draft, so that just what
// belongs to the chosen length is checked and sent.
data DrawnResult { i_won: Bool?, my_score: Tally?, their_score: Tally?, games: List<EnteredGame> }

// A link can suggest an opponent, a length and a time.
view ReportScreen(
  against: Text = "",
  best_of: BestOf = 1,
  at: Moment? = none,
) at "/report" in Shell {
  live colleagues = await Server.players.colleagues()
  live options = @colleagues.map(colleague => Option { value: colleague.id, label: colleague.name })
  live opponent_id = if @options.any(option => option.value == against) { against } else { "" }

  <ReportForm
    initial={NewGame { opponent_id: @opponent_id, best_of, played_at: at }}
    opponents={@options}
  />
}

view CorrectionScreen(id: Text) at "/games/{id}/correct" in Shell {
  live reported = await Server.corrections.reported(id)
  live opponent = Option { value: @reported.entries.opponent_id, label: @reported.opponent }

  <ReportForm initial={@reported.entries} opponents={[@opponent]} correcting_id={id}/>
}

view ReportForm(initial: NewGame, opponents: List<Option>, correcting_id: Text? = none) {
  var draft = Draft<Entries>.blank().preset((edit start) => start.set(Entries(initial)))

  // This is a var so that the field keeps their name if they leave while the form is open.
  var suggested = opponents.first_where(option => option.value == initial.opponent_id)
  live length = @draft.best_of.value() else panic("one length is always chosen")
  live noun = matches.noun(@length)
  live title = if correcting_id is none { "Report a {@noun}" } else { "Correct your report" }
  var suspect: Suspect? = none

  fn save(report: NewGame) {
    _ = if correcting_id is some(id) {
      await Server.corrections.correct(
        id,
        report,
        reads_the_same(report.played_at, initial.played_at),
      )
    } else {
      await Server.reports.add(report)
    }
  }

  // Returns false if there's a warning to answer.
  fn send(entries: Entries, drawn: DrawnResult, is_another_game: Bool = false) -> Bool {
    report = NewGame {
      opponent_id: entries.opponent_id else panic("the field is required"),
      best_of: entries.best_of,
      i_won: drawn.i_won,
      my_score: drawn.my_score,
      their_score: drawn.their_score,
      // An unfinished match ends with a blank row, which isn't a game.
      games: drawn.games.filter(game => game != (EnteredGame {})),
      played_at: entries.played_at,
    }

    // The tick only answers the warning about this very report.
    is_ticked = is_another_game and @suspect?.report == report
    await save(NewGame { ..report, is_another_game: is_ticked }) catch refusal {
      if refusal.code != "duplicate" { fail refusal }
      @suspect = Suspect { report, warning: in_local_time(refusal.message) }
      return false
    }

    done = if correcting_id is none { "Reported" } else { "Corrected" }
    toasts.show("{done}. Now it's up to your opponent.", kind: :success)
    true
  }

  <title>{@title}</title>
  <main class="flow form-screen">
    <header>
      <hgroup><h1>{@title}</h1><p>"It counts once your opponent confirms it."</p></hgroup>
    </header>
    // allow(unchecked-edit): a report is never edited, and the server refuses to correct one twice.
    <form
      class="card"
      edits={edit @draft}
      key={1}
      on.submit={
        if await send(form) {
          form.reset()
          router.push("/")
        }
      }
    >
      <div class="unsent"><drafts.Autosave name="report"/></div>
      if correcting_id is none {
        <OpponentField id={edit @draft.opponent_id} options={opponents} suggested={@suggested}/>
      } else {
        <Field label="Opponent" value={@suggested?.label} readonly/>
      }
      <ResultFields best_of={@length} draft={edit @draft}/>
      <TimeField
        label={if @length == 1 { "Played at" } else { "Ended at" }}
        draft={edit @draft}
        suggested={initial.played_at}
      />
      <DuplicateWarning is_given={@suspect is not none} noun={@noun} key={@suspect}>
        {@suspect?.warning else ""}
      </DuplicateWarning>
      <footer>
        <button class="primary">
          if correcting_id is none { "Send report" } else { "Send correction" }
        </button>
        <button
          type="button"
          on.click={
            form.reset()
            router.push("/")
          }
        >
          "Cancel"
        </button>
      </footer>
    </form>
  </main>
}

fn in_local_time(message: Str) -> Text {
  warning = DatedWarning.from_message(message) else return message
  warning.with_time_as(locale.date_time(warning.played_at))
}

// The field shows only the minute on the reader's clock, which can come twice as clocks go back.
fn reads_the_same(one: Moment?, other: Moment?) -> Bool {
  one.map(at => locale.date_time(at)) == other.map(at => locale.date_time(at))
}

view OpponentField(edit id: Draft<Text?>, options: List<Option>, suggested: Option?) {
  var search = ""

  <div class="opponent">
    <label>
      "Opponent"
      <SelectField
        value={edit @id}
        options={options.filter(option => text_search.contains(option.label, @search))}
        saved={suggested}
        mode={:auto_highlight}
        on.search={@search = value}
        placeholder="Type a name"
        required
      />
    </label>
  </div>
}

// "Just now" goes by the server's clock, since the device's may be wrong.
view TimeField(label: Str, edit draft: Draft<Entries>, suggested: Moment?) {
  var minute = to_the_minute(suggested else Clock.now())

  <fieldset name="played_at">
    <label>
      <input
        type="checkbox"
        role="switch"
        checked={edit @draft.is_just_now}
        on.change={@draft.played_at.set(if checked { none } else { @minute })}
      />
      "We played just now"
    </label>
    if @draft.is_just_now.value() == false {
      <Field label={label} type="datetime-local" value={edit @draft.played_at} required/>
      <small class="muted">
        "Up to {days_to_report} days ago. Ratings follow the order that games were played in."
      </small>
    }
  </fieldset>
}
