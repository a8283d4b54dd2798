// The rankings, with the top three above them.
import avatar { Avatar }
import extra/data_table { column }
import ../../src/rankings { Standing }
import ./layout { Shell }
import ./parts { Change, Form, PlayerLink }
import ../../src/players

view RankingsScreen() at "/rankings" in Shell {
  live ranked = await Server.rankings.list()
  live me = await Server.players.me()
  live columns = [
    column("name", "Player"),
    column("rating", "Rating", cell_class: "card-top"),
    column("week_change", "This week", cell_class: "wide-only"),
    column("week_opponents", "Opponents this week", cell_class: "wide-only"),
    column("wins", "Won", cell_class: "wide-only"),
    column("losses", "Lost", cell_class: "wide-only"),
    column("form", "Last five", cell_class: "wide-only", has_data: false),
  ]
  live table = data_table.table(@ranked, standing => standing.id, @columns, default_sort: "-rating")

  <title>"Rankings"</title>
  <main class="flow">
    <header>
      <hgroup><h1>"Rankings"</h1><p>"One confirmed game gets you on the list."</p></hgroup>
      <div class="search"><data_table.Search table={@table}/></div>
    </header>
    if @ranked.size >= 3 { <Podium leaders={@ranked[..3]}/> }
    <data_table.Table
      table={@table}
      label="Rankings"
      empty="No game has been confirmed yet. The top spot is free."
    >
      view cell(standing, field) {
        match field {
          "name" => <Place standing={standing} is_me={standing.id == @me.id}/>
          "rating" => <strong>"{standing.rating}"</strong>
          "week_change" => <Change points={standing.week_change}/>
          "form" => <Form wins={standing.form}/>
          else => "{@table.cell_text(standing, field)}"
        }
      }
    </data_table.Table>
    if @table.page_count > 1 { <data_table.Footer table={@table}/> }
  </main>
}

view Place(standing: Standing, is_me: Bool) {
  <div class="place">
    if standing.rank is some(rank) { <b>"{rank}"</b> }
    <PlayerLink id={standing.id} name={standing.name}/>
    if is_me { <span class="badge primary">"You"</span> }
  </div>
}

view Podium(leaders: [Standing]) {
  <ol class="podium" aria-label="The top three">
    for leader in leaders {
      rank = leader.rank else continue
      <li class="rank-{rank}">
        <Avatar name={leader.name} aria-hidden="true"/>
        <strong>{leader.name}</strong>
        <div class="step"><b>"#{rank}"</b><span>"{leader.rating}"</span></div>
      </li>
    }
  </ol>
}
