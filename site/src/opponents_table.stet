// What a game against each colleague would put at stake.
import extra/data_table { column }
import ../../src/opponents { Opponent }
import ./parts { Change, PlayerLink }

pub view OpponentsTable(opponents: List<Opponent>) {
  live columns = [
    column("name", "Opponent", cell_class: "card-top"),
    column("gain", "If you win"),
    column("loss", "If you lose"),
    column("rating", "Rating"),
    column("wins", "Your record", cell_class: "wide-only"),
    column("rematches", "This week"),
    data_table.actions_column("Report", width: 88),
  ]
  live table = data_table.table(opponents, opponent => opponent.id, @columns, default_sort: "-gain")

  <section id="opponents">
    <header>
      <h2>"Who to play next"</h2><div class="search"><data_table.Search table={@table}/></div>
    </header>
    <data_table.Table
      table={@table}
      label="Opponents"
      class="in-pane"
      empty="Nobody else is playing yet. Send your colleagues this page's address."
    >
      view cell(opponent, field) {
        match field {
          "name" => <PlayerLink id={opponent.id} name={opponent.name}/>
          "gain" => <Change points={opponent.gain}/>
          "loss" => <Change points={-opponent.loss}/>
          "rating" => "{opponent.rating}"
          "wins" => <Record opponent={opponent}/>
          "rematches" => <ThisWeek opponent={opponent}/>
          else => <ReportLink opponent={opponent}/>
        }
      }
    </data_table.Table>
    if @table.page_count > 1 { <data_table.Footer table={@table}/> }
    if opponents.any(opponent => opponent.unconfirmed > 0) {
      <small class="muted">
        "Each unconfirmed game will halve those stakes if it's confirmed."
      </small>
    }
  </section>
}

view ReportLink(opponent: Opponent) {
  <a
    class="button small"
    href="/report?against={opponent.id}"
    aria-label="Report a game against {opponent.name}"
  >
    "Report"
  </a>
}

view Record(opponent: Opponent) {
  if opponent.wins + opponent.losses == 0 {
    <span class="muted">"Never played"</span>
  } else {
    "{opponent.wins}–{opponent.losses}"
  }
}

view ThisWeek(opponent: Opponent) {
  <span class="badges">
    if opponent.unconfirmed > 0 {
      <span class="badge warning">"{opponent.unconfirmed} unconfirmed"</span>
    }
    <span class="badge" class.success={opponent.rematches == 0}>{stakes(opponent.rematches)}</span>
  </span>
}

fn stakes(rematches: Size) -> Text {
  match rematches {
    0 => "Full stakes"
    1..=4 => "1/{1 << rematches} stakes"
    else => "Just for fun"
  }
}
