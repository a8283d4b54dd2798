// The office's time zone, which says where one week ends and the next begins.
import calls { Edit }
import time { Date }
import tzdata
import zone { Zone }
import server/backend { Staff, User }
import ./state { State }

export query time_zone(_: User, db: State) -> Text { db.time_zone }

export query time_zones(_: User) -> List<Text> { tzdata.names() }

export mutation set_time_zone(_: Staff, edit db: State, name: Edit<Text>) -> Text {
  chosen = name.over(db.time_zone)
  if tzdata.load(chosen) is none { fail calls.invalid("Choose a time zone from the list.") }
  db.time_zone = chosen
  chosen
}

// Returns the Monday of the week that a moment is in.
pub fn week_of(db: State, at: Moment) -> Date { clocks(db).to_local(at).date.monday() }

fn clocks(db: State) -> Zone {
  tzdata.load(db.time_zone) else panic("the zone was checked when it was saved")
}
