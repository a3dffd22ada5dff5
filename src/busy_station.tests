// A station with realistic defects and two days of checks, to look at:
//
//     echo 'busy_station().open_tab("/").screenshot("list")' | stet eval src/main.stet
import calls { Edit }
import time { Date }
import server/scenarios { TestClient, wait }
import ../share/timing { Timing, Unit }
import ./board { Due }
import ./checks
import ./fixtures { end_as_repaired, operator, record, set_plan, supervisor }
import ./rows { Details, Finding, Plan, Station }
import ./station
import ./people

fn timing(minutes: Int, every: Int, unit: Unit) -> Timing { Timing { every, unit, minutes } }

const defects: List<Details> = [
  Details {
    tag: "LT-2041",
    defect: "Deaerator level transmitter reads erratically",
    task: "Read the sight glass. Normal is 55 to 70%.",
    location: "Turbine hall, level 3",
    work_order: "WO-48211",
    timing: timing(12, 1, :hours),
  },
  Details {
    tag: "TE-3310",
    defect: "Feed pump 2B bearing thermocouple is open circuit",
    task: "Take the bearing's temperature. Report over 85 °C.",
    location: "Feed pump bay",
    work_order: "WO-48177",
    timing: timing(8, 2, :hours),
  },
  Details {
    tag: "LS-7702",
    defect: "Cable tunnel sump alarm doesn't sound",
    task: "Look at the sump, and run the pump if it's over half full.",
    location: "Cable tunnel east",
    timing: timing(25, 4, :hours),
  },
  Details {
    tag: "AT-1180",
    defect: "Hydrogen purity analyzer fails calibration",
    task: "Sample the generator gas with the portable analyzer.",
    location: "Seal oil skid",
    work_order: "WO-47950",
    timing: timing(20, 12, :hours),
  },
  Details {
    tag: "PDI-5120",
    defect: "Cooling water screen differential is stuck at zero",
    task: "Inspect the band screens for debris.",
    location: "Intake",
    work_order: "WO-48302",
    timing: timing(35, 1, :days),
  },
  Details {
    tag: "FD-0904",
    defect: "Oil store smoke detector is isolated",
    task: "Walk through the store as a fire watch.",
    location: "Oil store",
    timing: timing(6, 90, :minutes),
  },
  Details {
    tag: "VT-3312",
    defect: "Feed pump 2B vibration monitor has no supply",
    task: "Take a reading with the hand-held meter.",
    location: "Feed pump bay",
    work_order: "WO-48177",
    timing: timing(10, 1, :hours),
  },
]

// Returns the supervisor.
pub fn busy_station() -> TestClient {
  (sue, crew) = (supervisor(), [operator("Amara"), operator("Tomas"), operator("Priya")])
  settings = Station { name: "Kelbrook Unit 2", zone: "Europe/London" }
  _ = sue.send(Server.station.change(Edit.of(Station {}, settings)))
  _ = sue.send(
    Server.people.rename(sue.send(Server.people.list())[0].id, Edit.of("Supervisor", "Sue Okafor"))
  )
  for details in defects { _ = record(details) }
  set_plan(sue, "WO-48177", Plan { hours: 20 })
  set_plan(sue, "WO-48177", Plan { hours: 16, date: Date.parse("2027-03-12") })
  set_plan(sue, "WO-48211", Plan { hours: 6, date: Date.parse("2027-03-02") })
  for round in 0..150 {
    if round == 100 { end_as_repaired(sue, 6, defects[5]) }
    for check in sue.send(Server.board.current()).checks {
      if check.minutes_left > 19 or round > 138 and check.id == 3 { continue }
      _ = crew[(round / 36 + check.id) % 3].send(
        Server.checks.log(check.id, check.number, finding(check))
      )
    }

    wait(21m)
  }

  sue
}

fn finding(check: Due) -> Finding {
  match check.id {
    1 => Finding { note: "{58 + check.number % 9}%" }
    2 if check.number % 13 == 0 => Finding { note: "88 °C and rising", is_abnormal: true }
    2 => Finding { note: "{70 + check.number % 7} °C" }
    else => Finding {}
  }
}
