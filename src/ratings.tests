const first_week = Date { year: 2027, month: 3, day: 1 }
const second_week = Date { year: 2027, month: 3, day: 8 }

fn beats(edit ratings: Ratings, winner_id: Str, loser_id: Str, week: Date = first_week) -> Int {
  ratings.record(Win { winner_id, loser_id, week }).points
}

test "beating one colleague dries up, until there's a new opponent or a new week" {
  var ratings = Ratings()

  // In full these would pay 16, 15, 14, 14, 14 and 14, as Ann pulls ahead.
  for expected in [16, 7, 3, 1, 0, 0] { expect beats(edit ratings, "ann", "bo") == expected }
  expect ratings.rating("ann") == 1027 and ratings.rating("bo") == 973
  expect beats(edit ratings, "ann", "cy") == 15
  expect beats(edit ratings, "ann", "bo", second_week) == 13
  expect ["ann", "bo", "cy", "di"].map(id => ratings.rating(id)) == [1055, 960, 985, 1000]
}

test "a rematch is halved whoever wins it" {
  var ratings = Ratings()
  expect beats(edit ratings, "ann", "bo") == 16
  expect beats(edit ratings, "bo", "ann") == 8  // half of 17
}
