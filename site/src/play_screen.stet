// The first screen: where you stand, and whom it would pay to play.
import icons { Icon }
import locale
import ../../src/opponents
import ./layout { Shell }
import ./opponents_table { OpponentsTable }
import ./scoreboard { Scoreboard }

view PlayScreen() at "/" in Shell {
  live outlook = await Server.opponents.outlook()

  <main class="flow">
    <header>
      <hgroup>
        <h1>"Your serve, {@outlook.me.name}"</h1>
        <p>
          "Week of {locale.date(@outlook.week, :month_and_day)}. Full stakes come back each Monday."
        </p>
      </hgroup>
      <a class="button primary" href="/report"><Icon name={icons.plus}/>"Report a game"</a>
    </header>
    <Scoreboard standing={@outlook.me}/>
    <OpponentsTable opponents={@outlook.opponents}/>
  </main>
}
