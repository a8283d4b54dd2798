// The people on the list. Everyone who has an account is a player.
import server/backend { User }
import ./access
import ./state { Player, State }

pub data Me { id: Text, name: Text, is_organizer: Bool, is_admin: Bool }

export query me(user: User, db: State) -> Me {
  Me {
    id: user.id,
    name: name_of(db, user.id),
    is_organizer: access.is_organizer(user),
    is_admin: access.is_admin(user),
  }
}

pub fn name_of(db: State, id: Str) -> Text { known(db, id).name }

// For an id that comes from an account or a saved game, and not from a caller.
fn known(db: State, id: Str) -> Player {
  db.players.get(id) else panic("every account has a player")
}
