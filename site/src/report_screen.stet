// The form for reporting a single game or a match, and for correcting a report.
import drafts
import editing { Draft }
import locale
import router
import text_search
import widgets/combobox { Option, SelectField }
import widgets/toasts
import ../../share/dated_warning { DatedWarning }
import ../../share/matches { BestOf }
import ../../share/reporting { days_to_report }
import ../../src/corrections
import ../../src/players
import ../../src/reports { NewGame }
import ./entries { FormEntries, to_new_game, to_the_minute }
import ./layout { Field, Shell }
import ./parts { DuplicateWarning }
import ./result_fields { ResultFields }

// A link can suggest an opponent, a length and a time.
view ReportScreen(
  against: Text = "",
  best_of: BestOf = 1,
  at: Moment? = none,
) at "/report" in Shell {
  live colleagues = await Server.players.colleagues()
  live options = @colleagues.map(colleague => Option { value: colleague.id, label: colleague.name })
  live opponent_id = if @options.any(option => option.value == against) { against } else { "" }

  <ReportForm
    initial={NewGame { opponent_id: @opponent_id, best_of, played_at: at }}
    opponents={@options}
    may_pick_opponent={true}
    title={noun => "Report a {noun}"}
    button="Send report"
    done="Reported"
    on.save={_ = await Server.reports.add(value)}
  />
}

view CorrectionScreen(id: Text) at "/games/{id}/correct" in Shell {
  live reported = await Server.corrections.reported(id)
  live opponent = Option { value: @reported.entries.opponent_id, label: @reported.opponent }

  fn save(correction: NewGame) {
    keeps_time = reads_the_same(correction.played_at, @reported.entries.played_at)
    _ = await Server.corrections.correct(id, correction, keeps_time)
  }

  <ReportForm
    initial={@reported.entries}
    opponents={[@opponent]}
    may_pick_opponent={false}
    title={_ => "Correct your report"}
    button="Send correction"
    done="Corrected"
    on.save={await save(value)}
  />
}

// The field shows only the minute on the reader's clock, which can come twice as clocks go back.
fn reads_the_same(one: Moment?, other: Moment?) -> Bool {
  one.map(at => locale.date_time(at)) == other.map(at => locale.date_time(at))
}

// A report that looked like a duplicate, and what the server said of it.
data Suspect { report: NewGame, warning: Text }

// `title` is given "game" or "match", and `done` begins the toast.
view ReportForm(
  initial: NewGame,
  opponents: List<Option>,
  may_pick_opponent: Bool,
  title: fn(Str) -> Text,
  button: Str,
  done: Str,
  on.save: NewGame,
) {
  var draft = Draft<FormEntries>.blank().preset((edit start) => start.set(FormEntries(initial)))

  // This is a var so that the field keeps their name if they leave while the form is open.
  var suggested = opponents.first_where(option => option.value == initial.opponent_id)
  live length = @draft.best_of.value() else panic("one length is always chosen")
  live noun = matches.noun(@length)
  var suspect: Suspect? = none

  // Returns false if there's a warning to answer.
  fn send(entered: NewGame) -> Bool {
    // The tick only answers the warning about this very report.
    report = NewGame { ..entered, is_another_game: false }
    is_ticked = entered.is_another_game and @suspect?.report == report
    await on.save(NewGame { ..report, is_another_game: is_ticked }) catch refusal {
      if refusal.code != "duplicate" { fail refusal }
      @suspect = Suspect { report, warning: in_local_time(refusal.message) }
      return false
    }

    toasts.show("{done}. Now it's up to your opponent.", kind: :success)
    true
  }

  <title>{title(@noun)}</title>
  <main class="flow form-screen">
    <header>
      <hgroup><h1>{title(@noun)}</h1><p>"It counts once your opponent confirms it."</p></hgroup>
    </header>
    // A form that edits a draft needs a key, but this one only ever shows one report. An unsent
    // form is stored under its key, so leave that as it is.
    // allow(unchecked-edit): a report is never edited, and the server refuses to correct one twice.
    <form
      class="card"
      edits={edit @draft}
      key={1}
      on.submit={
        if await send(to_new_game(form)) {
          form.reset()
          router.push("/")
        }
      }
    >
      <div class="unsent"><drafts.Autosave name="report"/></div>
      if may_pick_opponent {
        <OpponentField id={edit @draft.opponent_id} options={opponents} suggested={@suggested}/>
      } else {
        <Field label="Opponent" value={@suggested?.label} readonly/>
      }
      <ResultFields best_of={@length} draft={edit @draft}/>
      <TimeField
        label={if @length == 1 { "Played at" } else { "Ended at" }}
        draft={edit @draft}
        suggested={initial.played_at}
      />
      <DuplicateWarning is_given={@suspect is not none} noun={@noun} key={@suspect}>
        {@suspect?.warning else ""}
      </DuplicateWarning>
      <footer>
        <button class="primary">{button}</button>
        <button
          type="button"
          on.click={
            form.reset()
            router.push("/")
          }
        >
          "Cancel"
        </button>
      </footer>
    </form>
  </main>
}

fn in_local_time(message: Str) -> Text {
  warning = DatedWarning.from_message(message) else return message
  warning.with_time_as(locale.date_time(warning.played_at))
}

view OpponentField(edit id: Draft<Text?>, options: List<Option>, suggested: Option?) {
  var search = ""

  <div class="opponent">
    <label>
      "Opponent"
      <SelectField
        value={edit @id}
        options={options.filter(option => text_search.contains(option.label, @search))}
        saved={suggested}
        mode={:auto_highlight}
        on.search={@search = value}
        placeholder="Type a name"
        required
      />
    </label>
  </div>
}

// "Just now" goes by the server's clock, since the device's may be wrong.
view TimeField(label: Str, edit draft: Draft<FormEntries>, suggested: Moment?) {
  var minute = to_the_minute(suggested else Clock.now())

  <fieldset name="played_at">
    <label>
      <input
        type="checkbox"
        role="switch"
        checked={edit @draft.is_just_now}
        on.change={@draft.played_at.set(if checked { none } else { @minute })}
      />
      "We played just now"
    </label>
    if @draft.is_just_now.value() == false {
      <Field label={label} type="datetime-local" value={edit @draft.played_at} required/>
      <small class="muted">
        "Up to {days_to_report} days ago. Ratings follow the order that games were played in."
      </small>
    }
  </fieldset>
}
