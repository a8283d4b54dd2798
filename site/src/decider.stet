// Sends a screen's decisions, and holds the state of its one dialog.
import calls { Seen }
import widgets/toasts
import ../../share/actions { Action }
import ../../src/decisions
import ../../src/game { Reason }
import ../../src/games { GameStory }
import ../../src/warnings { Tick, Warning }
import ./game_words { noun }
import ./reading { reading }

// What the dialog is open for. It goes by `first_id`, so that it stays open through a correction.
pub data Question { first_id: Text, action: Action }

fn Question.new(story: GameStory, action: Action) -> Question {
  Question { first_id: story.versions.first_id, action }
}

pub data OpenDialog { question: Question, warning: Warning? = none }

// What became of a decision. One that's `stopped` was about a report that has since changed.
type Answer = saved | stopped | needs_tick

const changed =
  "That wasn't saved, because this has changed since you opened it. Please check it and try again."

// `stories` are all the reports that the screen shows.
pub helper decider(stories: List<GameStory>) {
  live reader = reading(stories)
  pub var dialog: OpenDialog? = none

  pub live asked_about =
    stories.first_where(story => story.versions.first_id == @dialog?.question.first_id)

  task warn_afresh_of_a_correction {
    restart on @asked_about?.game.id

    id = @asked_about?.game.id else return
    if @dialog?.warning is some(given) and given.report_id != id { await warn(id) }
  }

  // Confirming needs no dialog, unless there's a warning.
  pub fn press(story: GameStory, action: Action) {
    if action is :confirm {
      await decide(story, action)
    } else {
      @dialog = OpenDialog { question: Question(story, action) }
    }
  }

  pub fn close() { @dialog = none }

  pub fn decide(
    story: GameStory,
    action: Action,
    reason: Reason = "",
    is_another_game: Bool = false,
  ) {
    (id, question) = (story.game.id, Question(story, action))
    tick = if is_another_game { @dialog?.warning.map(tick_for) } else { none }
    match await send(story, action, reason, tick) {
      :saved => {
        toasts.show(outcome(action, noun(story.game)))
        if @dialog?.question == question { close() }
      }
      :stopped => {
        // Other reports may have come or gone since the correction did.
        if @dialog?.warning?.report_id == id { await warn(id) }
        fail calls.invalid(changed)
      }
      :needs_tick => await warn(id, opening: question)
    }
  }

  fn send(story: GameStory, action: Action, reason: Reason, tick: Tick?) -> Answer {
    pressed = @reader.note_press(story, action)

    // A stale case is sent too, to be refused, since the page only drops the rest of a double click
    // after a mutation.
    // allow(unchecked-edit): this is what they had read before any refresh.
    await Server.decisions.decide(Seen.of(pressed.case), action, reason, tick) catch refusal {
      if pressed.is_stale and refusal.kind is :forbidden | :invalid { return :stopped }
      if refusal.code == "duplicate" { return :needs_tick }
      fail refusal
    }

    @reader.note_decision(story)
    :saved
  }

  // Puts a fresh warning in the dialog that it's `opening`, or else in the one that's still open.
  fn warn(report_id: Str, opening: Question? = none) {
    warning = await Server.warnings.for_organizer(report_id)
    question = opening else @dialog?.question else return
    @dialog = OpenDialog { question, warning }
  }
}

fn tick_for(warning: Warning) -> Tick {
  Tick { report_id: warning.report_id, listed_ids: warning.others.map(other => other.id) }
}

fn outcome(action: Action, what: Str) -> Text {
  match action {
    :confirm => "Confirmed. The {what} now counts."
    :reject => "Rejected. An organizer will settle it."
    :withdraw => "Your report has been withdrawn."
    :overturn => "Overturned. The {what} now counts for the other player."
    :throw_out => "The {what} has been thrown out."
  }
}
