// The form for reporting a game.
import router
import text_search
import widgets/combobox { Option, SearchableSelect }
import widgets/toasts
import ../../share/reporting { days_to_report }
import ../../src/players
import ../../src/reports { NewGame }
import ./layout { Field, Shell }
import ./parts { DuplicateWarning }

// What the server said about a report that looked like a duplicate.
data Warning { about: NewGame, message: Text }

view ReportScreen(against: Text = "") at "/report" in Shell {
  live colleagues = await Server.players.colleagues()
  live options = @colleagues.map(colleague => Option { value: colleague.id, label: colleague.name })
  var warning: Warning? = none

  fn send(entered: NewGame) {
    // The tick only answers the warning about this very report.
    report = NewGame { ..entered, is_another_game: false }
    is_another_game = entered.is_another_game and @warning?.about == report
    _ = await Server.reports.add(NewGame { ..report, is_another_game }) catch refusal {
      if refusal.code != "duplicate" { fail refusal }
      @warning = Warning { about: report, message: refusal.message }
      return
    }

    toasts.show("Reported. Now it's up to your opponent.", kind: :success)
    router.push("/")
  }

  <title>"Report a game"</title>
  <main class="flow form-screen">
    <header>
      <hgroup><h1>"Report a game"</h1><p>"It counts once your opponent confirms it."</p></hgroup>
    </header>
    // allow(unchecked-edit): it only suggests an opponent and a time, and replaces nothing.
    <form class="card" on.submit={await send(form)}>
      <OpponentField options={@options} initial_id={against}/>
      <ResultFields/>
      <TimeField/>
      <DuplicateWarning warning={@warning?.message} key={@warning}/>
      <footer>
        <button class="primary">"Send report"</button>
        <button type="button" on.click={router.push("/")}>"Cancel"</button>
      </footer>
    </form>
  </main>
}

view OpponentField(options: List<Option>, initial_id: Str) {
  var search = ""

  <div class="opponent">
    <label>
      "Opponent"
      <SearchableSelect
        name="opponent_id"
        options={options.filter(option => text_search.contains(option.label, @search))}
        initial={options.first_where(option => option.value == initial_id)}
        mode={:auto_highlight}
        on.search={@search = value}
        placeholder="Type a name"
        required
      />
    </label>
  </div>
}

view ResultFields() {
  <fieldset name="i_won">
    <legend>"Result"</legend>
    <div class="pair">
      <label class="result"><input type="radio" name="i_won" value="true" required/> "I won"</label>
      <label class="result">
        <input type="radio" name="i_won" value="false" required/> "I lost"
      </label>
    </div>
  </fieldset>
  <div class="pair">
    <Field label="Your score" name="my_score" inputmode="numeric" placeholder="Optional"/>
    <Field label="Their score" name="their_score" inputmode="numeric" placeholder="Optional"/>
  </div>
}

// "Just now" goes by the server's clock, since the device's may be wrong.
view TimeField() {
  var is_just_now = true
  var opened_at = Moment.from_ms(Clock.now().ms() / 60_000 * 60_000)  // to the minute

  <fieldset name="played_at">
    <label>
      <input type="checkbox" role="switch" checked={edit @is_just_now}/> "We played just now"
    </label>
    if not @is_just_now {
      <Field label="Played at" name="played_at" type="datetime-local" value={@opened_at} required/>
      <small class="muted">
        "Up to {days_to_report} days ago. Ratings follow the order that games were played in."
      </small>
    }
  </fieldset>
}
