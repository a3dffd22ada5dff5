import test_tabs { css, role }
import server/scenarios
import ./fixtures { figures, gauge, log, operator, record, supervisor, viewer }
import ./main { play }

test "only a supervisor sets the shifts, and only in a zone that exists" with scenarios {
  play(() => {
    (sue, ann) = (supervisor(), operator("ann"))
    in_oslo = Station { zone: "Europe/Oslo", pattern: :three }
    expect ann.send(Server.station.change(Edit.of(Station {}, in_oslo))) fails e
      and e.message == "Only a supervisor can change the station's settings."
    expect sue.send(Server.station.change(Edit.of(Station {}, Station { zone: "Mars" }))) fails e
      and e.message == "Choose a time zone from the list."

    _ = sue.send(Server.station.change(Edit.of(Station {}, in_oslo)))
    expect ann.send(Server.station.settings()) == in_oslo
  })
}

test "new shifts regroup the burden, and leave the clock alone" with scenarios, test_tabs {
  play(() => {
    _ = log(operator("ann"), record(gauge("LT-1", every: 2)), 1)
    tab = supervisor().open_tab("/")
    expect tab.texts(css(".when")) == ["11:00 in 2 h"]
    tab.click("set the station's time zone and shifts")
    tab.type("Station or unit", "Unit 2")
    tab.type("Time zone", "new york")
    tab.click(role(:option, "America/New York"))
    tab.type("Each day has", "Three shifts of 8 hours")
    tab.type("The first starts at", "15:00")
    tab.type("Operators on a shift", "1")
    tab.click("Save")
    expect tab.is_visible("The first shift has to start before noon.")
    tab.type("The first starts at", "07:00")
    tab.click("Save")

    // It's 04:00 in New York, so the night shift has the check just done and the one at 06:00.
    expect tab.texts(css("main hgroup")) == ["Night shift Unit 2 · Sun 28 Feb, 23:00 to 07:00"]
    expect tab.texts(css(".when")) == ["06:00 in 2 h"]
    expect figures(tab)[..2] == ["20 min", "4% of the time of 1 operator"]
    tab.click("Repairs")
    expect figures(tab)[0] == "40 min a shift"
  })
}

test "a search for a time zone can't be made costly by its length" with scenarios, test_tabs {
  play(() => {
    (vi, long) = (viewer("vi"), "é".repeat(5000))
    expect vi.post("/_calls/station/find_zones", `{"words":"oslo"}`).contains("Europe/Oslo")
    expect vi.post("/_calls/station/find_zones", `{"words":"` + long + `"}`).status() == 400

    // A long paste into the form just finds nothing.
    tab = supervisor().open_tab("/station")
    tab.type("Time zone", long)
    expect tab.count(role(:option, "Europe/Oslo")) == 0
    tab.type("Time zone", "oslo")
    expect tab.count(role(:option, "Europe/Oslo")) == 1
  })
}
