// The buttons for deciding a game. The server says which of them someone gets.
import calls
import locale
import router
import widgets/dialog
import widgets/toasts
import ../../src/decisions { Case }
import ../../src/game { Action, Reason }
import ../../src/games { ShownGame }
import ../../src/warnings { Tick, Warning }
import ./game_words { headline, noun }
import ./match_games { MatchGames }
import ./parts { DuplicateWarning }

pub view GameActions(game: ShownGame, actions: List<Action>, may_correct: Bool) {
  live decision = calls.deciding_on(Case { id: game.id, status: game.status })
  var asking: Action? = none
  var warning: Warning? = none

  task warn_afresh_of_a_correction {
    restart on game.id

    if @warning is not none { @warning = await Server.warnings.for_organizer(game.id) }
  }

  fn decide(action: Action, reason: Reason = "", is_another_game: Bool = false) {
    tick = if is_another_game { @warning.map(tick_for) } else { none }
    await Server.decisions.decide(@decision.seen, action, reason, tick) catch refusal {
      if refusal.code != "duplicate" { fail refusal }
      @warning = await Server.warnings.for_organizer(game.id)
      @asking = action
      return
    }

    toasts.show(outcome(action, noun(game)))
    if @asking == action { @asking = none }
  }

  <div class="row">
    if may_correct {
      <button
        aria-label="Correct: {headline(game)}"
        on.click={router.push("/games/{game.id}/correct")}
      >
        "Correct"
      </button>
    }
    for action in actions key action {
      <button
        class.primary={action is :confirm and game.my_part is :opponent and game.status is :waiting}
        aria-label="{label(action)}: {headline(game)}"
        on.click={
          @warning = none
          if action is :confirm { await decide(action) } else { @asking = action }
        }
      >
        {label(action)}
      </button>
    }
  </div>
  if @asking is some(action) {
    <dialog.Dialog aria-label={label(action)} on.close={@asking = none}>
      // allow(unchecked-edit): its fields start empty, and replace nothing.
      <form on.submit={await decide(action, form)}>
        <h2>"{label(action)} “{headline(game)}”?"</h2>
        <p>"Played {locale.date_time(game.played_at)}."</p>
        <p class="muted">{consequence(action, game)}</p>
        if action is :confirm { <MatchGames game={game}/> }
        if action is not :confirm | :withdraw {
          <label>
            "Reason"
            <textarea
              name="reason"
              placeholder="Only the two players and the organizers can read this."
              required
              autofocus
            ></textarea>
          </label>
        }
        if actions.has(action) { <NearReports warning={@warning} noun={noun(game)} key={@warning}/> }
        <footer>
          <button class="danger">{label(action)}</button>
          <button type="button" on.click={@asking = none}>"Cancel"</button>
        </footer>
      </form>
    </dialog.Dialog>
  }
}

view NearReports(warning: Warning?, noun: Str) {
  others = warning?.others else []

  <DuplicateWarning is_given={not others.is_empty()} noun={noun}>
    if others.size == 1 {
      "These two have another report from about that time. If it's the same {noun}, throw one of them out."
    } else {
      "These two have {others.size} other reports from about that time. If one is the same {noun}, throw out that one or this."
    }
    <ul>
      for other in others {
        <li>"Reported by {other.reporter}: {other.result}, played {locale.date_time(other.played_at)}."</li>
      }
    </ul>
  </DuplicateWarning>
}

fn tick_for(warning: Warning) -> Tick {
  Tick { report_id: warning.report_id, listed_ids: warning.others.map(other => other.id) }
}

table label(action: Action) -> Str {
  :confirm   => "Confirm"
  :reject    => "Reject"
  :withdraw  => "Withdraw"
  :overturn  => "Overturn"
  :throw_out => "Throw out"
}

fn consequence(action: Action, game: ShownGame) -> Text {
  match action {
    :confirm => "It will count as it was reported."
    :reject => "It won't count for now, and an organizer will settle it."
    :overturn => "It will count as a win for {game.loser.name} instead."
    :withdraw | :throw_out => "It won't count for anyone. This can't be undone."
  }
}

fn outcome(action: Action, what: Str) -> Text {
  match action {
    :confirm => "Confirmed. The {what} now counts."
    :reject => "Rejected. An organizer will settle it."
    :withdraw => "Your report has been withdrawn."
    :overturn => "Overturned. The {what} now counts for the other player."
    :throw_out => "The {what} has been thrown out."
  }
}
