// How a game is put into words.
import ../../share/matches
import ../../src/game { Status }
import ../../src/games { ShownGame }

// Such as "Ann beat you 11–7".
pub fn headline(game: ShownGame) -> Text {
  winner = if game.winner.is_me { "You" } else { game.winner.name }
  loser = if game.loser.is_me { "you" } else { game.loser.name }
  game.scoreline.in_words(winner, loser)
}

pub fn noun(game: ShownGame) -> Literal { matches.noun(game.scoreline.best_of) }

pub view StatusBadge(status: Status) {
  <span
    class="badge"
    class.success={status is :confirmed | :overturned}
    class.warning={status is :waiting}
    class.danger={status is :rejected}
  >
    {status_label(status)}
  </span>
}

pub table status_label(status: Status) -> Str {
  :waiting    => "Unconfirmed"
  :rejected   => "Rejected"
  :confirmed  => "Confirmed"
  :overturned => "Overturned"
  :withdrawn  => "Withdrawn"
  :thrown_out => "Thrown out"
  :replaced   => "Replaced"
}
