// A match's games in order, for whoever has to check them.
import ../../share/direction { isolated }
import ../../src/games { ShownGame }

// This draws nothing for a single game, or for a match that was overturned.
pub view MatchGames(game: ShownGame) {
  if game.games.is_empty() { return }
  <ol class="match-games" aria-label="The games">
    for i, played in game.games key i {
      winner = if played.went_to_winner { game.winner } else { game.loser }
      <li>
        <span class="muted">"Game {i + 1}"</span>
        <span>"{if winner.is_me { "You" } else { isolated(winner.name) }} won"</span>
        if played.points is some((first, second)) { <strong>"{first}–{second}"</strong> }
      </li>
    }
  </ol>
}
