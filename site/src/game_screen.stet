// One game: how its points were worked out, and what has been decided about it.
import locale
import ../../share/direction { isolated }
import ../../share/points
import ../../src/games { GameStory, ShownGame, Side }
import ./decider { decider }
import ./game_actions { DecisionDialog, GameActions }
import ./game_words { StatusBadge, headline, noun, status_label }
import ./layout { Shell }
import ./match_games { MatchGames }
import ./parts { Change, PlayerLink }

view GameScreen(id: Text) at "/games/{id}" in Shell {
  live story = await Server.games.one(id)
  live game = @story.game
  live deciding = decider([@story])

  <title>{headline(@game)}</title>
  <main class="flow narrow">
    <header>
      <hgroup><h1>{headline(@game)}</h1><p>{locale.date_time(@game.played_at, :full)}</p></hgroup>
      <StatusBadge status={@game.status}/>
    </header>
    <MatchGames game={@game}/>
    if @game.status is :withdrawn | :thrown_out {
      <p class="empty">"This {noun(@game)} doesn't count."</p>
    } else if @story.versions.latest_id is some(latest_id) {
      <p class="empty">
        <span>
          "This report has been replaced by " <a href="/games/{latest_id}">"a correction"</a> "."
        </span>
      </p>
    } else {
      <Working game={@game}/>
    }
    if @game.my_part is not :onlooker { <Record story={@story}/> }
    <GameActions story={@story} deciding={@deciding}/>
    <DecisionDialog deciding={@deciding}/>
  </main>
}

view Working(game: ShownGame) {
  <section id="working">
    <h2>
      if game.status is :waiting | :rejected { "If it's confirmed now" } else { "The points" }
    </h2>
    <ul class="list">
      <Movement side={game.winner} change={game.points}/>
      <Movement side={game.loser} change={-game.points}/>
    </ul>
    <p class="muted">{explanation(game)}</p>
  </section>
}

view Movement(side: Side, change: Int) {
  <li>
    <div><PlayerLink id={side.id} name={side.name}/></div>
    <span class="number">"{side.rating} → {side.rating + change}"</span>
    <Change points={change}/>
  </li>
}

fn explanation(game: ShownGame) -> Text {
  gap = game.loser.rating - game.winner.rating
  rated = if gap > 0 { "{gap} higher" } else if gap < 0 { "{-gap} lower" } else { "the same" }
  in_full =
    "Beating someone rated {rated} pays {Int(points.in_full(gap)).with_noun("point", "points")}."
  if game.rematches == 0 {
    return "{in_full} It's their first {noun(game)} that week, so it pays in full."
  }

  times = match game.rematches {
    1 => "once"
    2 => "twice"
    else => "{game.rematches} times"
  }

  "{in_full} They had already played {times} that week, so that's halved {times}, to {game.points}."
}

view Record(story: GameStory) {
  <section id="record">
    <h2>"What happened"</h2>
    <ol class="list">
      <Step what="Reported by {isolated(story.game.reporter)}" at={story.game.reported_at}/>
      for decision in story.decisions key decision.status {
        <Step
          what="{status_label(decision.status)} by {isolated(decision.decider)}"
          at={decision.at}
          reason={decision.reason}
        />
      }
    </ol>
    if story.versions.previous_id is some(previous_id) {
      <p class="muted">"It corrects " <a href="/games/{previous_id}">"an earlier report"</a> "."</p>
    }
  </section>
}

view Step(what: Str, at: Moment, reason: Str = "") {
  <li>
    <div>
      {what} if not reason.is_empty() { <small>"“{reason}”"</small> }
    </div>
    <small class="muted">{locale.date_time(at)}</small>
  </li>
}
