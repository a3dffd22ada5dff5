import server/scenarios
import ./fixtures { operator, supervisor }
import ./main { play }

test "only a supervisor sets the shifts, and only in a zone that exists" with scenarios {
  play(() => {
    (sue, ann) = (supervisor(), operator("ann"))
    in_oslo = Station { zone: "Europe/Oslo", pattern: :three }
    expect ann.send(Server.station.change(Edit.of(Station {}, in_oslo))) fails e
      and e.message == "Only a supervisor can change the station's settings."
    expect sue.send(Server.station.change(Edit.of(Station {}, Station { zone: "Mars" }))) fails e
      and e.message == "Choose a time zone from the list."

    _ = sue.send(Server.station.change(Edit.of(Station {}, in_oslo)))
    expect ann.send(Server.station.settings()) == in_oslo
  })
}
