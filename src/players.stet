// The people on the list. Everyone who has an account is a player.
import extra/text_order
import server/backend { User }
import ./access
import ./state { Player, State }

pub data Me { id: Text, name: Text, is_organizer: Bool, is_admin: Bool }

export query me(user: User, db: State) -> Me {
  Me {
    id: user.id,
    name: name_of(db, user.id),
    is_organizer: access.is_organizer(user),
    is_admin: access.is_admin(user),
  }
}

pub data Named { id: Text, name: Text }

// Everyone whom the user can report a game against, by name.
export query colleagues(user: User, db: State) -> List<Named> {
  var others = List<Named>()
  for (id, player) in db.players.all().to_list() {
    if id != user.id and not player.has_left { others.push(Named { id, name: player.name }) }
  }

  text_order.sort_by(edit others, other => other.name)
  others
}

pub fn name_of(db: State, id: Str) -> Text { known(db, id).name }

// For an id that comes from an account or a saved game, and not from a caller.
fn known(db: State, id: Str) -> Player {
  db.players.get(id) else panic("every account has a player")
}
