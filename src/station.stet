// The station's settings.
import calls { Edit }
import text_search
import tzdata
import server/backend { Tx, User }
import ./rows
import ./state { State }

pub type Station = rows.Station
pub type Pattern = rows.Pattern

export query settings(user: User, db: State) -> Station { db.settings(user) }

// A search is compared with every zone, and no zone's name is half this long.
pub type Search = Text where it.size <= 80

export query find_zones(_user: User, words: Search) -> List<Text> {
  var found = tzdata.names()
    .filter(name => text_search.contains(name.replace("_", " "), words.replace("_", " ")))
  found.truncate(20)
  found
}

// allow(mass-assignment): a supervisor may set every field
export mutation change(edit db: State, edit tx: Tx, station: Edit<Station>) -> Station {
  db.set_up_station(tx, station)
}
