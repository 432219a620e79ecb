// The station's name and time zone, which a manager sets.
import calls { Edit }
import tzdata
import server/backend { Staff, Tx }
import ../share/hours { hour_seconds, HourId, seconds }
import ./calendar { Calendar }
import ./state { State, UserName }

pub data Settings { name: UserName, zone: Text? }

export query settings(_: Staff, db: State) -> Settings { shown(db) }

export query zones(_: Staff, _db: State) -> List<Text> { tzdata.names() }

// The hours that are already scheduled keep their instants, and are shown at their new local times.
export mutation update(_: Staff, edit db: State, edit tx: Tx, change: Edit<Settings>) -> Settings {
  wanted = change.over(shown(db))
  zone = wanted.zone else ""
  if tzdata.load(zone) is none { fail calls.invalid("Choose a time zone from the list.") }

  local = Calendar(zone)
  to_come =
    db.hours.all().after(seconds(tx.now) - hour_seconds).keys().filter_map(key => HourId.of(key))
  if not to_come.all(id => local.is_on_the_hour(id)) {
    fail calls.invalid("In that zone, the shows that are scheduled wouldn't start on the hour.")
  }

  db.station = state.Station { name: wanted.name, zone }
  wanted
}

fn shown(db: State) -> Settings { Settings { name: db.station.name, zone: db.station.zone } }
