// A table of games, which the server sends a page at a time.
import locale
import extra/data_table { Query, column }
import ../../src/games { ShownGame }
import ./game_words { StatusBadge, headline }
import ./parts { Change }

// With a `player_id`, it has only their games, and shows what each did to their rating.
pub view GamesTable(player_id: Text?, is_me: Bool) {
  var query = Query { page_size: 10 }
  live found = Server.games.list(player_id, @query)
  live points_label = if is_me {
    "Your points"
  } else if player_id is none {
    "Points"
  } else {
    "Their points"
  }

  live columns = [
    column("game", "Game", sortable: false, cell_class: "wrap", has_data: false),
    column("played_at", "Played", sortable: false),
    column("points", @points_label, sortable: false, cell_class: "card-top"),
  ]
  live table = data_table.table(
    @found?.rows,
    game => game.id,
    @columns,
    @query,
    server_total: @found?.total else 0,
    on.query: @query = value,
  )

  <data_table.Table table={@table} label="Games" empty="No games yet.">
    view cell(game, field) {
      match field {
        "game" => <a class="row-link" href="/games/{game.id}">{headline(game)}</a>
        "played_at" => <span class="muted">{locale.date_time(game.played_at)}</span>
        else => <Points game={game} player_id={player_id}/>
      }
    }
  </data_table.Table>
  if @found?.total != 0 { <data_table.Footer table={@table}/> }
}

view Points(game: ShownGame, player_id: Text?) {
  if game.status is not :confirmed | :overturned {
    <StatusBadge status={game.status}/>
  } else if player_id is none {
    <strong>"{game.points}"</strong>
  } else {
    <Change points={if player_id == game.winner.id { game.points } else { -game.points }}/>
  }
}
