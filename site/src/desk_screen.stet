// Where organizers settle rejected reports, and decide those that nobody answers.
import ../../src/games
import ../../src/office
import ./decider { decider }
import ./game_actions { DecisionDialog }
import ./layout { Shell }
import ./open_reports { OpenReports }
import ./time_zone_form { TimeZoneForm }

view DeskScreen() at "/desk" in Shell {
  live open = await Server.games.to_referee()
  live time_zone = await Server.office.time_zone()
  live time_zones = await Server.office.time_zones()
  live rejected = @open.filter(story => story.game.status is :rejected)
  live waiting = @open.filter(story => story.game.status is :waiting)
  live deciding = decider(@open)

  <title>"Organizer's desk"</title>
  <main class="flow">
    <header>
      <hgroup>
        <h1>"Organizer's desk"</h1>
        <p>
          "Confirm a report as it stands, overturn it so that the other player wins, or throw it out. Your own games go to another organizer."
        </p>
      </hgroup>
      <a class="button" href="/people">"Manage people"</a>
    </header>
    if @rejected.is_empty() { <p class="empty">"There's nothing to settle."</p> }
    <OpenReports
      id="rejected"
      title="To settle"
      stories={@rejected}
      deciding={@deciding}
      is_urgent={true}
    />
    <OpenReports
      id="waiting"
      title="Waiting for the opponent"
      stories={@waiting}
      deciding={@deciding}
    />
    <section><h2>"The week"</h2><TimeZoneForm saved={@time_zone} choices={@time_zones}/></section>
    <DecisionDialog deciding={@deciding}/>
  </main>
}
