// Setting the station's shifts.
part of state

pub fn State.set_up_station(edit self, tx: Tx, change: Edit<Station>) -> Station {
  // New shifts leave every workaround's clock alone.
  claim identical(self, State { ..old self, station: @station })
  claim if succeeds {
    change.over(old @station) returns wanted and @station == wanted
  }

  permit(tx, :set_up)
  station = change.over(@station)
  if station.zone is some(name) and tzdata.load(name) is none {
    fail calls.invalid("Choose a time zone from the list.", field: "zone")
  }

  @station = station
  station
}
