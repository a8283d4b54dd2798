// A list of reports that are still to be confirmed or settled.
import locale
import ../../share/direction { isolated }
import ../../src/games { GameStory, ShownGame }
import ./decider { decider }
import ./game_actions { GameActions }
import ./game_words { headline }
import ./match_games { MatchGames }

// This draws nothing if there are none.
pub view OpenReports(
  title: Str,
  stories: List<GameStory>,
  deciding: decider,
  is_urgent: Bool = false,
  ...section,
) {
  if stories.is_empty() { return }
  <section ...>
    <h2>{title}</h2>
    <ul class.urgent={is_urgent}>
      // A correction takes over its report's row, and so keeps the focus.
      for story in stories key story.versions.first_id {
        <OpenReport story={story} deciding={deciding}/>
      }
    </ul>
  </section>
}

view OpenReport(story: GameStory, deciding: decider) {
  game = story.game
  reporter = if game.my_part is :reporter { "you" } else { isolated(game.reporter) }
  reported = if story.versions.previous_id is none { "reported" } else { "corrected" }

  <li tabindex="-1">
    <div class="summary">
      <a href="/games/{game.id}">{headline(game)}</a>
      <small class="muted">
        "{locale.date_time(game.played_at)} · worth {game.points.with_noun("point", "points")} · {reported} by {reporter}"
      </small>
      <MatchGames game={game}/>
      // The only decision that leaves a report open is its opponent's rejection.
      for decision in story.decisions key decision.status {
        decider = if game.my_part is :opponent { "You" } else { isolated(decision.decider) }
        <p><span class="danger">"{decider} rejected it: "</span>"“{decision.reason}”"</p>
      }
      if awaited(game) is some(whom) { <span class="status warning">"Waiting for {whom}"</span> }
    </div>
    <GameActions story={story} deciding={deciding}/>
  </li>
}

// Whom one of its players is waiting for, unless it's up to them.
fn awaited(game: ShownGame) -> Text? {
  match (game.my_part, game.status) {
    (:reporter, :waiting) => isolated(game.opponent)
    (:reporter | :opponent, :rejected) => "an organizer"
    else => none
  }
}
