// One workaround's log, a page at a time, since an hourly check adds thousands of lines a year.
import extra/data_table { Query }
import server/backend { Now, User }
import ./journal
import ./shifts { Calendar }
import ./state { State }

pub type Entry = journal.Entry

pub data History { entries: List<Entry>, total: Int }

export query of(user: User, db: State, id: Int, query: Query) -> History {
  calendar = Calendar(db.settings(user))
  page = query.page_of(journal.of_workaround(db, user, id))
  History {
    entries: journal.entries(db, user, page.rows, at => calendar.stamp(at)),
    total: page.total,
  }
}

// The serial of the check that this user may strike out, if there is one. A query that takes the
// time is run every few seconds, so this is kept apart from the log.
export query strikable(user: User, db: State, now: Now, id: Int) -> Text? {
  db.strikable_check(user, id, now)
}
