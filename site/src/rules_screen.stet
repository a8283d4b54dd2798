// How the ratings work, for someone who has just joined.
import fields
import extra/data_table { column }
import ../../share/points { starting_rating }
import ../../share/reporting { days_to_report, days_to_withdraw }
import ../../src/office
import ./layout { Shell }

view RulesScreen() at "/rules" in Shell {
  live time_zone = await Server.office.time_zone()

  <title>"How it works"</title>
  <main class="flow">
    <header>
      <hgroup><h1>"How it works"</h1><p>"Climbing means finding new opponents."</p></hgroup>
    </header>
    <div class="columns">
      <Rule title="1. Play and report">
        "Either of you reports the game, within {days_to_report} days. It counts once the other confirms it. If they reject it, an organizer who didn't play settles it."
      </Rule>
      <Rule title="2. The winner takes points">
        "Everyone starts at {starting_rating}. The winner gains exactly what the loser gives up, and gains more for beating someone who's rated higher."
      </Rule>
      <Rule title="3. Rematches count for less">
        "Each rematch that week halves the points, whoever wins, and they're rounded down. Full stakes come back on Monday, in the time zone {@time_zone}."
      </Rule>
    </div>
    <section>
      <h2>"What a win pays, from your 1st game together that week to your 6th"</h2><PayTable/>
    </section>
    <section id="matches">
      <h2>"Matches"</h2>
      <p>
        "A best of 3, 5 or 7 ends when someone has won 2, 3 or 4 games. Report it once, with who won each game and any scores. It's confirmed, rejected or settled whole, and its time is when it ended."
      </p>
      <p>
        "A match pays just what a single game would, however its games went. It's one meeting for the halving, so matches and single games halve each other."
      </p>
      <p>
        "It's one win or loss on your record, and its games go toward your games won and lost. If an organizer overturns it, it counts for the other player, without its games."
      </p>
    </section>
    <section id="correcting">
      <h2>"Correcting a report"</h2>
      <p>
        "While your report is unanswered or rejected, choose Correct on your first screen or on the report's own. You can change the result, scores, length, games and time, but not the opponent."
      </p>
      <p>
        "A correction is checked like a new report, so its time has to be within {days_to_report} days. It replaces the old one, and your opponent confirms or rejects it as usual."
      </p>
      <p>
        "Once a report has been rejected, you can only withdraw it, or any correction of it, within {days_to_withdraw} days of the game."
      </p>
    </section>
    <section>
      <h2>"Why did an old game's points change?"</h2>
      <p>
        "Ratings follow the order that games were played in. When an earlier game is confirmed late, or thrown out, all the games after it are worked out again."
      </p>
    </section>
  </main>
}

view Rule(title: Str, children: view()) {
  <div class="card stack"><h2>{title}</h2><p>children()</p></div>
}

// `gap` is how much higher the opponent is rated.
data Example { opponent: Text, gap: Int }

Example is fields.Fields

const examples: List<Example> = [
  Example { opponent: "400 above you", gap: 400 },
  Example { opponent: "100 above you", gap: 100 },
  Example { opponent: "Level with you", gap: 0 },
  Example { opponent: "100 below you", gap: -100 },
  Example { opponent: "400 below you", gap: -400 },
]

const meetings: List<Text> = ["1st", "2nd", "3rd", "4th", "5th", "6th"]

view PayTable() {
  live columns = [column("opponent", "Your opponent is", sortable: false)]
    + meetings.map(nth => column(nth, nth, numeric: true, has_data: false))
  live table = data_table.table(examples, example => example.opponent, @columns)

  <data_table.Table table={@table} label="What a win pays" cards={false}>
    view cell(example, field) {
      if meetings.find(field) is some(rematches) {
        "{points.for_win(example.gap, rematches)}"
      } else {
        {example.opponent}
      }
    }
  </data_table.Table>
}
