// These tests break each rule in `State.rules` on purpose. The mutations never do, so nothing else
// would notice if a rule were weakened or removed.

// Returns whether the rules let this person make an edit. Olga is an organizer.
fn is_allowed(user_id: Str, make_edit: fn(edit State)) -> Bool {
  before = State {}
  role = if user_id == "olga" { Role.organizer } else { Role.player }
  var after = copy before, tx = saved_state.fake_tx(user_id, Moment.epoch(), role.rank())
  make_edit(edit after)
  saved_state.run_rules(before, after, edit tx)
  tx.broken_rule is none
}

test "only an organizer can change someone else's profile" {
  user_id = each("ann", "bo", "olga")
  expect is_allowed(user_id, db => db.players.put("ann", Player { name: "Annie" }))
    == (user_id != "bo")
}
