// Every game that the user may see, newest first.
import ./games_table { GamesTable }
import ./layout { Shell }
import ../../src/players

view GamesScreen(edit mine: Bool = false) at "/games" in Shell {
  live me = await Server.players.me()

  <title>"Games"</title>
  <main class="flow">
    <header>
      <hgroup><h1>"Games"</h1><p>"Open one to see how its points were worked out."</p></hgroup>
      <label><input type="checkbox" role="switch" checked={edit @mine}/> "Only mine"</label>
    </header>
    <GamesTable player_id={if @mine { @me.id } else { none }} is_me={@mine} key={@mine}/>
  </main>
}
