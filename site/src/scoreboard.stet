// A player's main figures, laid out on a table tennis table.
import ../../src/rankings { Standing }
import ./parts { signed }

pub view Scoreboard(standing: Standing) {
  <dl class="table-top scoreboard">
    <div><dt>"Rating"</dt><dd>"{standing.rating}"</dd></div>
    <div>
      <dt>"Rank"</dt>
      <dd>
        if standing.rank is some(rank) { "#{rank}" } else { "–" }
      </dd>
    </div>
    <div><dt>"Points this week"</dt><dd>{signed(standing.week_change)}</dd></div>
    <div><dt>"Opponents this week"</dt><dd>"{standing.week_opponents}"</dd></div>
  </dl>
}
