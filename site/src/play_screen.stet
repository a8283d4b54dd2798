// The first screen.
import ./layout { Shell }
import ../../src/players

view PlayScreen() at "/" in Shell {
  live me = await Server.players.me()

  <main class="flow">
    <header><h1>"Your serve, {@me.name}"</h1></header>
  </main>
}
