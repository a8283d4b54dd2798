// The people on the list. Everyone who has an account is a player.
import calls { Edit }
import extra/text_order
import server/backend { User }
import ./access
import ./names
import ./state { Player, State, UserName }

pub data Me { id: Text, name: Text, is_organizer: Bool, is_admin: Bool }

export query me(user: User, db: State) -> Me {
  Me {
    id: user.id,
    name: name_of(db, user.id),
    is_organizer: access.is_organizer(user),
    is_admin: access.is_admin(user),
  }
}

pub data Profile { name: UserName, is_on_break: Bool }

fn Profile.new(player: Player) -> Profile {
  Profile { name: player.name, is_on_break: player.is_on_break }
}

export query my_profile(user: User, db: State) -> Profile { Profile(known(db, user.id)) }

export mutation change_profile(user: User, edit db: State, change: Edit<Profile>) -> Profile {
  saved = known(db, user.id)
  profile = change.over(Profile(saved))
  check_name(db, user.id, profile.name)
  db.players.put(user.id, Player { ..saved, name: profile.name, is_on_break: profile.is_on_break })
  profile
}

pub fn check_name(db: State, own_id: Str, name: Str) {
  if names.refusal(db, own_id, name) is some(reason) { fail calls.invalid(reason, field: "name") }
}

pub data Named { id: Text, name: Text }

// Everyone whom the user can report a game against, by name.
export query colleagues(user: User, db: State) -> List<Named> {
  var others = List<Named>()
  for (id, player) in db.players.all().to_list() {
    if id != user.id and not player.has_left { others.push(Named { id, name: player.name }) }
  }

  text_order.sort_by(edit others, other => other.name)
  others
}

pub fn name_of(db: State, id: Str) -> Text { known(db, id).name }

// For an id that comes from an account or a saved game, and not from a caller.
fn known(db: State, id: Str) -> Player {
  db.players.get(id) else panic("every account has a player")
}
