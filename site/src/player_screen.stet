// One player: their figures, their rating over time, their rivals and their games.
import extra/data_table { Query, column }
import ../../src/careers { Rival }
import ../../src/players
import ./games_table { GamesTable }
import ./layout { Shell }
import ./parts { Change, PlayerLink }
import ./rating_chart { RatingChart }
import ./scoreboard { Scoreboard }

view PlayerScreen(id: Text) at "/players/{id}" in Shell {
  live career = await Server.careers.one(id)
  live me = await Server.players.me()
  live standing = @career.standing

  <title>{@standing.name}</title>
  <main class="flow">
    <header>
      <hgroup>
        <h1>{@standing.name}</h1>
        <p>"Won {@standing.wins}, lost {@standing.losses}"</p>
        <p>
          "Games, including those in matches: {@career.games_won} won, {@career.games_lost} lost"
        </p>
      </hgroup>
      if @standing.has_left {
        <span class="badge">"Has left"</span>
      } else if id != @me.id {
        <a class="button primary" href="/report?against={id}">"Report a game"</a>
      }
    </header>
    <Scoreboard standing={@standing}/>
    if not @career.rivals.is_empty() {
      <div class="columns">
        <section><h2>"Rating"</h2><RatingChart ratings={@career.ratings}/></section>
        <section><h2>"Head to head"</h2><RivalsTable rivals={@career.rivals}/></section>
      </div>
    }
    <section><h2>"Games"</h2><GamesTable player_id={id} is_me={id == @me.id}/></section>
  </main>
}

view RivalsTable(rivals: List<Rival>) {
  var query = Query { page_size: 10 }
  live columns = [
    column("name", "Against"),
    column("wins", "Won"),
    column("losses", "Lost"),
    column("games_won", "Games"),
    column("points", "Points", cell_class: "card-top"),
  ]
  live table =
    data_table.table(rivals, rival => rival.id, @columns, @query, on.query: @query = value)

  <data_table.Table table={@table} label="Head to head">
    view cell(rival, field) {
      match field {
        "name" => <PlayerLink id={rival.id} name={rival.name}/>
        "games_won" => "{rival.games_won}–{rival.games_lost}"
        "points" => <Change points={rival.points}/>
        else => "{@table.cell_text(rival, field)}"
      }
    }
  </data_table.Table>
  if rivals.size > 10 { <data_table.Footer table={@table}/> }
}
