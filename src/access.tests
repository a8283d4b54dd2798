import calls { Seen }
import server/access_test { Customer }
import server/scenarios { TestClient, anonymous }
import server/two_worlds
import ./account { joined, signed_in }
import ./corrections
import ./decisions { Case }
import ./games
import ./helpers { Colleague, colleague, dropped_win, game_against, match_against, organizer, utc }
import ./main { play }
import ./people { invited }
import ./reports { NewGame }
import ./players
import ./warnings { Tick }

// This fails if a player can see or change what's another's, or use what's only for organizers. It
// finds each export by itself, and what's meant to be shared is listed here.
test "each route keeps users apart" with scenarios {
  set_time_limit(5m)
  access_test.run(play, set_up_users, [
    :shared("/_calls/account/join"),
    :shared("/_calls/reset/*"),
    :shared("/_calls/careers/one"),
    :shared("/_calls/office/time_zones"),
    :shared("/_calls/opponents/outlook"),
    :shared("/_calls/players/colleagues"),
    :shared("/_calls/rankings/list"),
    :shared_input("POST /_calls/games/list", "player_id"),
    :shared_input("POST /_calls/reports/add", "opponent_id"),

    // A tick's ids are only compared, and never looked up.
    :shared_input("POST /_calls/decisions/decide", "report_id"),
    :shared_input("POST /_calls/decisions/decide", "listed_ids"),
  ])
}

// The test above lets a `:shared` route send anything. This one plays a scene twice, changing only
// a secret, and fails if any route then sends an outsider something different.
test "only organizers can tell what a member's email address is" with scenarios {
  set_time_limit(5m)
  two_worlds.run(play, worlds => {
    (admin, (bo, _)) = (signed_in("admin"), invited("bo"))
    report_against(bo, admin.send(Server.players.me()).id)
    _ = worlds.secretly_either(
      owner: admin,
      outsiders: [bo, anonymous()],
      () => admin.post_call(Server.people.invite("Ann", "ann@example.com", :player)),
      () => admin.post_call(Server.people.invite("Ann", "amy@example.com", :player)),
    )
  })
}

// Signing in is left out because a game's id uses up simulated randomness, so the next session's
// token differs between the worlds.
test "an onlooker can't tell that a game has been reported" with scenarios {
  set_time_limit(5m)
  two_worlds.run(
    play,
    worlds => {
      (ann, bo, cy) = (colleague("ann"), colleague("bo"), colleague("cy"))
      _ = worlds.secretly(
        owner: ann.client,
        outsiders: [cy.client, anonymous()],
        () => ann.client.post_call(Server.reports.add(game_against(bo, "W"))),
      )
    },
    except: ["POST /_calls/account/sign_in"],
  )
}

test "an onlooker can't tell how an unconfirmed match went" with scenarios {
  set_time_limit(5m)
  two_worlds.run(play, worlds => {
    (ann, bo, cy) = (colleague("ann"), colleague("bo"), colleague("cy"))
    _ = ann.beats(bo, utc("02-28 12:00"))  // so that they're rivals
    _ = worlds.secretly_either(
      owner: ann.client,
      outsiders: [cy.client, anonymous()],
      () => ann.client.post_call(Server.reports.add(match_against(bo, 3, "W, L, W"))),
      () => ann.client.post_call(Server.reports.add(match_against(bo, 5, "L, L, L"))),
    )
  })
}

test "an onlooker can't tell how a report was corrected" with scenarios {
  set_time_limit(5m)
  two_worlds.run(play, worlds => {
    (ann, bo, cy) = (colleague("ann"), colleague("bo"), colleague("cy"))
    id = ann.reports_win(bo)
    _ = worlds.secretly_either(
      owner: ann.client,
      outsiders: [cy.client, anonymous()],
      () => ann.client.post_call(Server.corrections.correct(id, game_against(bo, "L"), true)),
      () => ann.client.post_call(Server.corrections.correct(id, game_against(bo, "W 11-9"), false)),
    )
  })
}

test "an onlooker can't tell why a game was rejected, even once it counts" with scenarios {
  set_time_limit(5m)
  two_worlds.run(play, worlds => {
    (ann, bo, cy, olga) = (colleague("ann"), colleague("bo"), colleague("cy"), organizer("olga"))
    id = ann.reports_win(bo)
    seen = Seen.of(Case { id, status: :waiting })
    _ = worlds.secretly_either(
      owner: bo.client,
      outsiders: [cy.client, anonymous()],
      () => bo.client.post_call(Server.decisions.decide(seen, :reject, "cheated")),
      () => bo.client.post_call(Server.decisions.decide(seen, :reject, "mistake")),
    )
    olga.decides(id, :confirm)
  })
}

test "an onlooker can't tell what became of a report that doesn't count" with scenarios {
  set_time_limit(5m)
  two_worlds.run(play, worlds => {
    (ann, bo, cy) = (colleague("ann"), colleague("bo"), colleague("cy"))
    _ = cy.beats(ann)  // so that the rankings and Ann's screen have something in them
    seen = Seen.of(Case { id: ann.reports_win(bo), status: :waiting })
    _ = worlds.secretly_either(
      owner: ann.client,
      outsiders: [cy.client, anonymous()],
      () => bo.client.post_call(Server.decisions.decide(seen, :reject, "mistake")),
      () => ann.client.post_call(Server.decisions.decide(seen, :withdraw, "mistake")),
    )
  })
}

// List what a lower role may use after `except`, so that a route that's added later is refused too.
const only_for_admins = """
  /_calls/people/* except /_calls/people/list /_calls/people/invite /_calls/people/withdraw
  /_calls/people/set_disabled
  """

// This is called for each of two users, on one server. If the test can't make an export work, it
// prints a line to add here, and a release waits for that.
fn set_up_users(name: Str) -> Customer {
  (user, signed_out, admin) = (joined(name), joined("old-{name}"), signed_in("admin"))
  expect signed_out.post("/_calls/sign_out", "").status() == 204
  ((organizer, organizer_id), (leaver, leaver_id)) =
    (invited("organizer-{name}", :organizer), invited("left-{name}", :organizer))
  report_against(user, leaver_id)
  _ = dropped_win(
    Colleague { client: organizer, id: organizer_id },
    Colleague(user),
    utc("02-28 12:00"),
  )

  Customer {
    people: [user],
    staff: [copy admin, copy organizer],  // They may see every user's data.
    staff_only: [
      "/_calls/people/*", "/_calls/office/set_time_zone", "/_calls/games/to_referee",
      "/_calls/warnings/*",
    ],
    refused: [(signed_out, "/_calls/players/me"), (organizer, only_for_admins)],
    leavers: [(leaver, admin.new_call(Server.people.set_disabled(leaver_id, true)))],
  }
}

// Leaves one report withdrawn, one replaced, and its correction waiting.
fn report_against(user: TestClient, opponent_id: Str) {
  win = NewGame { opponent_id, i_won: true, my_score: 11, their_score: 7 }
  id = user.send(Server.reports.add(win))

  // A withdrawal needs no tick, but this shows the test what one looks like.
  tick = Tick { report_id: id, listed_ids: [id, id] }
  user.send(Server.decisions.decide(Seen.of(Case { id, status: :waiting }), :withdraw, "", tick))
  slip = user.send(Server.reports.add(win))
  corrected = user.send(Server.corrections.correct(slip, NewGame { ..win, their_score: 9 }, true))
  _ = (user.send(Server.games.one(corrected)), user.send(Server.corrections.reported(corrected)))
}
