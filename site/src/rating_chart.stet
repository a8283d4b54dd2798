// A line of someone's rating, game by game. It stretches to fit, so its labels are outside the SVG.
import ../../share/points { starting_rating }

// The line needs at least two ratings.
pub view RatingChart(ratings: List<Int>) {
  (lowest, highest) = (ratings.min() else return, ratings.max() else return)
  latest = ratings[ratings.size - 1]
  start = depth(starting_rating, lowest, highest)
  games = ratings.size - 1

  <figure class="chart">
    <div class="scale muted"><span>"{highest}"</span><span>"{lowest}"</span></div>
    <div class="plot">
      <svg
        viewBox="0 0 {games} 100"
        preserveAspectRatio="none"
        role="img"
        aria-label="The rating went from {starting_rating} to {latest}"
      >
        <line x1="0" x2="{games}" y1="{start}" y2="{start}"/>
        <polyline points={line_through(ratings, lowest, highest)}/>
      </svg>
      <span class="ball" style.top="{depth(latest, lowest, highest)}%"></span>
    </div>
    <figcaption class="muted">
      "Over {games.with_noun("result", "results")}. The dashed line is {starting_rating}, where everyone starts."
    </figcaption>
  </figure>
}

// How far down the chart a rating is, from 0 to 100.
fn depth(rating: Int, lowest: Int, highest: Int) -> Int {
  100 * (highest - rating) / max(1, highest - lowest)
}

fn line_through(ratings: [Int], lowest: Int, highest: Int) -> Text {
  List.filled_by(ratings.size, i => "{i},{depth(ratings[i], lowest, highest)}").join(" ")
}
