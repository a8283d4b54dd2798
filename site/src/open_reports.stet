// A list of reports that are still to be confirmed or settled.
import locale
import ../../src/games { GameStory }
import ./game_actions { GameActions }
import ./game_words { headline }
import ./match_games { MatchGames }

// This draws nothing if there are none.
pub view OpenReports(title: Str, stories: List<GameStory>, is_urgent: Bool = false, ...section) {
  if stories.is_empty() { return }
  <section ...>
    <h2>{title}</h2>
    <ul class.urgent={is_urgent}>
      for story in stories key story.game.id { <OpenReport story={story}/> }
    </ul>
  </section>
}

view OpenReport(story: GameStory) {
  game = story.game

  <li tabindex="-1">
    <div class="summary">
      <a href="/games/{game.id}">{headline(game)}</a>
      <small class="muted">
        "{locale.date_time(game.played_at)} · worth {game.points.with_noun("point", "points")} · reported by {game.reporter}"
      </small>
      <MatchGames game={game}/>
      for decision in story.decisions key decision.status {
        <p><span class="danger">"{decision.decider} rejected it: "</span>"“{decision.reason}”"</p>
      }
    </div>
    <GameActions game={game} actions={story.actions}/>
  </li>
}
