// Sends a screen's decisions, and remembers what its reader has had the chance to read. A report's
// row can't do that, since it starts over when a correction or a rejection moves it to another
// list.
import calls { Seen }
import widgets/toasts
import ../../src/decisions { Case }
import ../../src/game { Action, Reason }
import ../../src/games { GameStory }
import ../../src/warnings { Tick, Warning }
import ./game_words { noun }

// A report as it was when it came onto the screen, or at the last press on it.
data Read { case: Case, actions: List<Action> }

fn Read.new(story: GameStory) -> Read {
  Read { case: Case { id: story.game.id, status: story.game.status }, actions: story.actions }
}

// A correction stops any press. A new status doesn't stop a button that it brought.
fn Read.case_for(self, action: Action, current: Case) -> Case {
  if @case.id != current.id or @actions.has(action) { @case } else { current }
}

const changed =
  "That wasn't saved, because this has changed since you opened it. Please check it and try again."

// What the dialog is open for. It goes by `first_id`, so that it stays open through a correction.
pub data Question { first_id: Text, action: Action }

// `stories` are all the reports that the screen shows.
pub helper decider(stories: List<GameStory>) {
  var read_by_first_id = Map.of(stories, story => (story.versions.first_id, Read(story)))
  pub var question: Question? = none
  pub var warning: Warning? = none

  pub live asked_about =
    stories.first_where(story => story.versions.first_id == @question?.first_id)

  task note_new_reports {
    restart on stories

    for story in stories {
      _ = @read_by_first_id.get_or_insert(story.versions.first_id, Read(story))
    }
  }

  task warn_afresh_of_a_correction {
    restart on @asked_about?.game.id

    id = @asked_about?.game.id else return
    if @warning is some(given) and given.report_id != id {
      @warning = await Server.warnings.for_organizer(id)
    }
  }

  // Confirming needs no dialog, unless there's a warning.
  pub fn press(story: GameStory, action: Action) {
    if action is :confirm { await decide(story, action) } else { ask(story, action) }
  }

  fn ask(story: GameStory, action: Action, warning: Warning? = none) {
    @question = Question { first_id: story.versions.first_id, action }
    @warning = warning
  }

  pub fn close() { @question = none }

  pub fn decide(
    story: GameStory,
    action: Action,
    reason: Reason = "",
    is_another_game: Bool = false,
  ) {
    (first_id, shown) = (story.versions.first_id, Read(story))
    earlier = replace(edit @read_by_first_id.get_or_insert(first_id, shown), shown)
    case = earlier.case_for(action, shown.case)
    tick = if is_another_game { @warning.map(tick_for) } else { none }

    // A stale case is sent too, to be refused, since the page only drops the rest of a double click
    // after a mutation.
    // allow(unchecked-edit): this is what they had read before any refresh.
    await Server.decisions.decide(Seen.of(case), action, reason, tick) catch refusal {
      if case != shown.case and refusal.kind is :forbidden | :invalid {
        // Other reports may have come or gone since the correction did.
        if @warning?.report_id == story.game.id {
          @warning = await Server.warnings.for_organizer(story.game.id)
        }

        fail calls.invalid(changed)
      }

      if refusal.code != "duplicate" { fail refusal }
      ask(story, action, await Server.warnings.for_organizer(story.game.id))
      return
    }

    // Any buttons that it has now were brought by their own decision.
    @read_by_first_id[first_id] = Read { ..shown, actions: [] }
    toasts.show(outcome(action, noun(story.game)))
    if @question == (Question { first_id, action }) { close() }
  }
}

fn tick_for(warning: Warning) -> Tick {
  Tick { report_id: warning.report_id, listed_ids: warning.others.map(other => other.id) }
}

fn outcome(action: Action, what: Str) -> Text {
  match action {
    :confirm => "Confirmed. The {what} now counts."
    :reject => "Rejected. An organizer will settle it."
    :withdraw => "Your report has been withdrawn."
    :overturn => "Overturned. The {what} now counts for the other player."
    :throw_out => "The {what} has been thrown out."
  }
}
