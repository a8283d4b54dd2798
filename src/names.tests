import ./state { Player }

test "ordinary names from any language are allowed side by side" {
  var db = State {}
  for i, name in [
    "Zoe",
    "Zoë",
    "Ann Lee",
    "Annlee",
    "You Li",
    "O'Neil",
    "李明",
    "علی\u{200c}رضا",
    "Bo 🏓",
  ] {
    expect refusal(db, "{i}", name) is none
    db.players.insert("{i}", Player { name })
  }
}

test "a name has to show something" {
  expect refusal(State {}, "1", each("\u{ad}", "\u{3164}", "\u{2800}")) is not none
}

test "someone may respell their own name, or keep one that an earlier release let through" {
  var db = State {}
  db.players.insert("1", Player { name: "ann lee" })
  expect refusal(db, "1", "Ann Lee") is none

  db.players.insert("2", Player { name: "ann  lee" })
  expect refusal(db, "1", "ann lee") is none and refusal(db, "2", "ann  lee") is none
}
