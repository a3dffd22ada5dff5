// One workaround's log, a page at a time, since an hourly check adds thousands of lines a year.
import extra/data_table { Query }
import server/backend { User }
import ./journal
import ./shifts { Calendar }
import ./state { State }

pub type Entry = journal.Entry

// `strikable` is the serial of the check that this user may strike out, if there is one.
pub data History { entries: List<Entry>, total: Int, strikable: Text? }

export query of(user: User, db: State, id: Int, query: Query) -> History {
  calendar = Calendar(db.settings(user))
  page = query.page_of(journal.of_workaround(db, user, id))
  History {
    entries: journal.entries(db, user, page.rows, at => calendar.stamp(at)),
    total: page.total,
    strikable: db.strikable_check(user, id),
  }
}
