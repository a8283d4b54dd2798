// Scenes run the real main on a simulated network, disk and clock.
import extra/data_table { Query }
import server/scenarios { kill, start, wait }
import ./account { joined, signed_in }  // `joined` is here so that stet eval has it.
import ./games
import ./helpers { Colleague, match_against }

// Starts the server and runs a scene.
pub fn play(scene: fn()) { play_on([], scene) }

fn play_on(files: [(Str, [u8])], scene: fn()) {
  settings: [Str] = [
    "ADMIN_EMAIL=admin@example.com",
    "ADMIN_PASSWORD=a-password",
    "SMTP={scenarios.mail_relay_address("smtp")}",
    "MAIL_FROM=app@example.com",
    "SITE_URL=https://app.example",
  ]

  scenarios.run(main, settings: settings, files: files, scene)
}

// The last build that had no matches saved these in a scene. Bo confirmed Ann's 11–7 win on
// 23 February, and Olga overturned the win that he reported for the 25th.
const old_journal_0: [u8] = embed "../test/before_matches/state.0"
const old_journal_1: [u8] = embed "../test/before_matches/state.1"

test "games from before there were matches stay single, and a new match outlasts a restart"
    with scenarios {
  play_on([("data/state.0", old_journal_0), ("data/state.1", old_journal_1)], () => {
    // Every scene draws the same idempotency keys, so the old ones have to expire first.
    wait(48h)
    (ann, bo) = (Colleague(signed_in("Ann")), Colleague(signed_in("Bo")))
    expect (ann.rating(), bo.rating()) == (1023, 977)
    expect (ann.career().games_won, ann.career().games_lost) == (2, 0)

    _ = ann.reports(match_against(bo, 5, "W 11-7, L 9-11, W, W 13-11"))
    kill()
    start([])
    listed = ann.client.send(Server.games.list(none, Query {})).rows
    expect listed.map(it => it.scoreline.in_words(it.winner.name, it.loser.name))
      == ["Ann beat Bo 3–1 in a best of 5", "Ann beat Bo", "Ann beat Bo 11–7"]
    expect listed[0].games.map(it => it.went_to_winner) == [true, false, true, true]
    expect listed[0].games.map(it => it.points) == [(11, 7), (9, 11), none, (13, 11)]
  })
}
