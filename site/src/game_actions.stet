// The buttons for deciding a game, and their dialog. The server says which of them someone gets.
import locale
import router
import widgets/dialog
import ../../share/actions { Action }
import ../../share/direction { isolated }
import ../../src/games { GameStory, ShownGame }
import ../../src/warnings { Warning }
import ./decider { OpenDialog, decider }
import ./game_words { headline, noun }
import ./match_games { MatchGames }
import ./parts { DuplicateWarning }

pub view GameActions(story: GameStory, deciding: decider) {
  game = story.game

  <div class="row">
    if story.may_correct {
      <button
        aria-label="Correct: {headline(game)}"
        on.click={router.push("/games/{game.id}/correct")}
      >
        "Correct"
      </button>
    }
    for action in story.actions key action {
      <button
        class.primary={action is :confirm and game.my_part is :opponent and game.status is :waiting}
        aria-label="{label(action)}: {headline(game)}"
        on.click={await deciding.press(story, action)}
      >
        {label(action)}
      </button>
    }
  </div>
}

// A screen draws this once, outside its lists.
pub view DecisionDialog(deciding: decider) {
  story = deciding.asked_about else return
  OpenDialog { question, warning } = deciding.dialog else return
  (game, action) = (story.game, question.action)

  <dialog.Dialog aria-label={label(action)} on.close={deciding.close()} key={question}>
    // allow(unchecked-edit): its fields start empty, and replace nothing.
    <form on.submit={await deciding.decide(story, action, form)}>
      <hgroup>
        // If the box had the focus, a long warning would open past its nearest reports.
        <h2 tabindex="-1" autofocus={action is :confirm}>"{label(action)} “{headline(game)}”?"</h2>
        <p>"Played {locale.date_time(game.played_at)}."</p>
      </hgroup>
      <p class="muted">{consequence(action, game)}</p>
      if action is :confirm { <MatchGames game={game}/> }
      if action.needs_reason() {
        <label>
          "Reason"
          <textarea
            name="reason"
            placeholder="Only the two players and the organizers can read this."
            required
            autofocus
          ></textarea>
        </label>
      }
      if game.status is not :replaced {
        <NearReports warning={warning} noun={noun(game)} key={warning}/>
      }
      <footer>
        <button class="danger">{label(action)}</button>
        <button type="button" on.click={deciding.close()}>"Cancel"</button>
      </footer>
    </form>
  </dialog.Dialog>
}

view NearReports(warning: Warning?, noun: Str) {
  others = warning?.others else []

  <DuplicateWarning is_given={not others.is_empty()} noun={noun}>
    if others.size == 1 {
      "These two have another report from about that time. If it's the same {noun}, throw one of them out."
    } else {
      "These two have {others.size} other reports from about that time. If one is the same {noun}, throw out that one or this."
    }
    <ul>
      for other in others {
        <li>
          "Reported by {isolated(other.reporter)}: {other.result}, played {locale.date_time(other.played_at)}."
        </li>
      }
    </ul>
  </DuplicateWarning>
}

table label(action: Action) -> Str {
  :confirm   => "Confirm"
  :reject    => "Reject"
  :withdraw  => "Withdraw"
  :overturn  => "Overturn"
  :throw_out => "Throw out"
}

fn consequence(action: Action, game: ShownGame) -> Text {
  match action {
    :confirm => "It will count as it was reported."
    :reject => "It won't count for now, and an organizer will settle it."
    :overturn => "It will count as a win for {isolated(game.loser.name)} instead."
    :withdraw | :throw_out => "It won't count for anyone. This can't be undone."
  }
}
