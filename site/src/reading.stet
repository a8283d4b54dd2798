// Remembers what a screen's reader has had the chance to read, so that a press is stopped if its
// report has changed since. A report's row can't do that, since it starts over when a correction or
// a rejection moves it to another list.
import ../../share/actions { Action }
import ../../src/decisions { Case }
import ../../src/games { GameStory }

// A report as it was when it came onto the screen, or at the last press on it.
data Read { case: Case, actions: List<Action>, was_decided_by_reader: Bool = false }

fn Read.new(story: GameStory) -> Read { Read { case: case_of(story), actions: story.actions } }

// A correction stops any press. A new status only does if someone else gave it, and it didn't bring
// the button.
fn Read.is_outdated_for(self, action: Action, current: Case) -> Bool {
  if @case.id != current.id { return true }
  @case.status != current.status and not @was_decided_by_reader and @actions.has(action)
}

fn case_of(story: GameStory) -> Case { Case { id: story.game.id, status: story.game.status } }

// What a press was meant for. It `is_stale` if that isn't what the screen now shows.
pub data Press { case: Case, is_stale: Bool }

// `stories` are all the reports that the screen shows.
pub helper reading(stories: List<GameStory>) {
  var read_by_first_id = Map.of(stories, story => (story.versions.first_id, Read(story)))

  task note_new_reports {
    restart on stories

    for story in stories {
      _ = @read_by_first_id.get_or_insert(story.versions.first_id, Read(story))
    }
  }

  // They'll be told of any change, so the report then counts as read.
  pub fn note_press(story: GameStory, action: Action) -> Press {
    shown = Read(story)
    earlier = replace(edit @read_by_first_id.get_or_insert(story.versions.first_id, shown), shown)
    is_stale = earlier.is_outdated_for(action, shown.case)
    Press { case: if is_stale { earlier.case } else { shown.case }, is_stale }
  }

  pub fn note_decision(story: GameStory) {
    @read_by_first_id[story.versions.first_id] = Read { ..Read(story), was_decided_by_reader: true }
  }
}
