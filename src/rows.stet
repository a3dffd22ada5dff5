// The rows that the server saves. A form shows the message that follows each `where`.
import json { Json }
import time { Date, TimeOfDay }
import unicode
import server/store
import ../share/timing { Count, longest_delay, Timing }

pub type UserName = Text
  where not it.is_blank() and it.char_count() <= 100, "Enter a name of up to 100 characters."

pub type Tag = Text
  where not it.is_blank() and it.char_count() <= 40, "Enter a tag of up to 40 characters."

pub type Sentence = Text
  where not it.is_blank() and it.char_count() <= 300, "Describe it in up to 300 characters."

pub type Label = Text where it.char_count() <= 80, "Keep this to 80 characters."
pub type Note = Text where it.char_count() <= 500, "Keep this to 500 characters."

// Who did something, and when.
pub data Signature { user_id: Text, at: Moment }

// ## The station

pub table Pattern | per_day: Int | title: Str {
  two             | 2            | "Two shifts of 12 hours"
  three           | 3            | "Three shifts of 8 hours"
}

pub type MorningTime = TimeOfDay
  where it.hour < 12 and it.second == 0 and it.ms == 0, "The first shift has to start before noon."

pub type CrewSize = Int where 1 <= it <= 99, "Enter a number from 1 to 99."

// Until a zone is chosen, times are in UTC. `crew` is how many operators share a shift's checks.
pub data Station {
  name: Label = "",
  zone: Text? = none,
  pattern: Pattern = :two,
  first_start: MorningTime = TimeOfDay { hour: 6, minute: 0, second: 0, ms: 0 },
  crew: CrewSize = 2,
}

// All of it is for the crew to see, and for a supervisor to set.
pub Station is Json

// ## Workarounds

// What the supervisor writes about a defect and its temporary check.
pub data Details {
  tag: Tag,
  defect: Sentence,
  task: Sentence,
  location: Label = "",
  work_order: Label = "",
  timing: Timing,
}

// Two workarounds with the same key are for the same check on the same equipment.
pub fn Details.check_key(self) -> (Text, Text) { (words_key(@tag), words_key(@task)) }

// Work orders are compared as tags are. A blank one has no key.
pub fn order_key(work_order: Str) -> Text? {
  key = words_key(work_order)
  if key.is_empty() { none } else { key }
}

pub fn Details.order_key(self) -> Text? { order_key(@work_order) }

pub fn words_key(text: Str) -> Text { unicode.name_key(unicode.words(text).join(" ")) }

// The timing that an edit replaced. It's kept so that earlier shifts still read as they did.
pub data Retiming { was: Timing, now: Timing, signed: Signature }

// An edit to anything but the timing, with the details as they stood on each side of it.
pub data Rewording { was: Details, now: Details, signed: Signature }

// A workaround is withdrawn if its check is no longer needed, though nothing was repaired.
pub table Reason | title: Str {
  repaired       | "Repaired"
  withdrawn      | "Withdrawn"
}

// A supervisor may get to a desk some time after a workaround has ended. `signed` is when they did.
pub data Ending { reason: Reason, note: Note, signed: Signature, minutes_ago: MinutesAgo = 0 }

pub fn Ending.at(self) -> Moment { @signed.at - 1m * @minutes_ago }

pub data Workaround {
  details: Details,
  recorded: Signature,
  retimings: List<Retiming> = [],  // oldest first
  ending: Ending? = none,
}

pub fn Workaround.was_in_force_before(self, until: Moment) -> Bool {
  @recorded.at < until and not (@ending is some(ending) and ending.at() < until)
}

pub fn Workaround.timing_before(self, until: Moment) -> Timing {
  @retimings.first_where(retiming => retiming.signed.at >= until)?.was else @details.timing
}

// ## Plans

pub type Estimate = Int where 1 <= it <= 9999, "Enter a whole number of hours from 1 to 9,999."

pub data Plan { hours: Estimate? = none, date: Date? = none }

// All of it is for the crew to see, and for a supervisor to set.
pub Plan is Json

// Only the changes are saved, so a plan is whatever its work order's last one made it.
pub data Replanning { was: Plan, now: Plan, signed: Signature }

// ## Checks

pub type CheckNumber = Int where it >= 1
pub type MinutesAgo = Int where 0 <= it <= longest_delay, "Enter a number of minutes from 0 to 720."

// `note` is a reading, or whatever else the operator saw.
pub data Finding { note: Note = "", is_abnormal: Bool = false }
  where not (is_abnormal and note.is_blank()), "Say what was abnormal."

// An operator may log a check some time after they did it, once they're back from the plant.
pub data Report { done_at: Moment, finding: Finding, logged: Signature }

// A check that counts. It keeps its minutes, so a later edit doesn't change what it cost. `number`
// counts all of its workaround's checks, including any that were struck out, so no two have the
// same one. It's 0 in a check that was saved before numbers were.
pub data Check { serial: Text, report: Report, minutes: Count, number: Int = 0 }

// When a check was due follows from the one that was done before it, which may be logged later.
pub Check is store.Row { removed = ["due_at"] }

// A report that's kept, but doesn't move the clock or add to the burden. A repeat is of a check
// that had been logged already. A check that was logged by mistake is struck out, by whoever signs.
pub data Remark { report: Report, kind: RemarkKind }
pub type RemarkKind = note | repeat | struck(Signature)
