// A repair's plan, as the screens show it.
import time { Date }
import ./rows { Plan }
import ./shifts { Present }

pub data Planned { date: Date, text: Text, is_past: Bool }

pub fn planned(present: Present, plan: Plan) -> Planned? {
  date = try plan.date
  Planned { date, text: shifts.date_text(date), is_past: date < present.today() }
}
