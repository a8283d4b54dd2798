// The first screen: where you stand, what's waiting for you, and whom it would pay to play.
import icons { Icon }
import locale
import ../../share/direction { isolated }
import ../../src/games { GameStory }
import ../../src/notices
import ../../src/opponents
import ../../src/players
import ./decider { decider }
import ./game_actions { DecisionDialog }
import ./layout { Shell }
import ./open_reports { OpenReports }
import ./opponents_table { OpponentsTable }
import ./scoreboard { Scoreboard }
import ./withdrawal_notices { WithdrawalNotices }

view PlayScreen() at "/" in Shell {
  live outlook = await Server.opponents.outlook()
  live profile = await Server.players.my_profile()
  live open = await Server.games.my_open()
  live withdrawn = await Server.notices.mine()
  live deciding = decider(@open)

  <main class="flow">
    <header>
      <hgroup>
        <h1>"Your serve, {isolated(@outlook.me.name)}"</h1>
        <p>
          "Week of {locale.date(@outlook.week, :month_and_day)}. Full stakes come back each Monday."
        </p>
      </hgroup>
      <a class="button primary" href="/report"><Icon name={icons.plus}/>"Report a game"</a>
    </header>
    if @profile.is_on_break {
      <p class="alert">
        <span>
          "You're taking a break, so nobody is offered you as an opponent. "
          <a href="/account">"Change that"</a>
        </span>
      </p>
    }
    <Scoreboard standing={@outlook.me}/>
    if not @open.is_empty() {
      <div class="columns">
        <OpenReports
          id="to-answer"
          title="Is this right?"
          stories={@open.filter(needs_my_answer)}
          deciding={@deciding}
          is_urgent={true}
        />
        <OpenReports
          id="pending"
          title="Waiting for someone else"
          stories={@open.filter(story => not needs_my_answer(story))}
          deciding={@deciding}
        />
      </div>
    }
    <OpponentsTable opponents={@outlook.opponents}/>
    <WithdrawalNotices notices={@withdrawn}/>
    <DecisionDialog deciding={@deciding}/>
  </main>
}

fn needs_my_answer(story: GameStory) -> Bool { story.actions.has(:reject) }
