// Lays the present shift out along a line. Every offset is in minutes from the shift's start.
import ./burden { Job }
import ./shifts { Present }
import ./workload { Workload }

pub data Mark { offset: Int, time: Text, is_done: Bool }
pub data Tick { offset: Int, time: Text }
pub data Axis { length: Int, now: Int, ticks: List<Tick> }

pub fn axis(present: Present) -> Axis {
  shift = present.shift
  var ticks = List<Tick>()
  for offset in 0..=shift.minutes() by 120 {
    ticks.push(Tick { offset, time: present.calendar.clock(shift.starts + 1m * offset) })
  }

  Axis { length: shift.minutes(), now: (present.now - shift.starts) / 1m, ticks }
}

// One workaround's checks in this shift, the earliest first.
pub fn marks(present: Present, work: Workload, id: Int) -> List<Mark> {
  marks_for(present, work.done, id, is_done: true)
    + marks_for(present, work.expected, id, is_done: false)
}

fn marks_for(present: Present, jobs: [Job], id: Int, is_done: Bool) -> List<Mark> {
  jobs.filter(job => job.id == id and present.shift.has(job.at)).map(job => Mark {
    offset: (job.at - present.shift.starts) / 1m,
    time: present.calendar.clock(job.at),
    is_done,
  })
}
