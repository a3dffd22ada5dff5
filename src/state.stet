// What the server saves, and the rules that every change has to follow. Rows are held in memory,
// and each change is synced to a log on disk before the reply is sent.
//
// The station's tables are private to this module. Other code reads them through access.stet, and
// writes them through changes.stet.
part access
part changes

import calls { Edit, Seen }
import unicode
import server/backend { User }
import server/members
import server/saved_state { Tx }
import server/store
import ./roles { Role }
import ./rows { Details, Ending, Note, Reason, Retiming, Signature, UserName, Workaround }

pub type State {
  // By user id. Others are shown these, and not email addresses.
  pub names: store.Table<Text, UserName> = store.Table(),

  // By number, from 1.
  workarounds: store.Table<Int, Workaround> = store.Table(),
}

pub State is store.Tables

pub const database = saved_state.Database<State>.new()

// Users sign in with an email address that they've shown is theirs. Their session is in a cookie.
pub const store_options: saved_state.Options = saved_state.Options {
  members: members.Options {
    token_transport: :cookie,
    names: :confirmed_emails,
    top_role: Role.supervisor.rank,  // so that a supervisor who leaves can be removed by another
  },
}

pub State is saved_state.Stored {
  keeps_members = true
  keeps_jobs = true
  staff_role = Role.supervisor.rank

  // This runs after every change, whichever mutation made it. If a rule is broken, nothing is
  // saved. Each `proved require` also has `stet prove` show that no mutation can break its rule.
  fn rules(before: State, after: State, edit tx: Tx) {
    State { names, workarounds } = after
    is_supervisor = tx.role >= Role.supervisor.rank

    only_own_name = names.all_changes(before.names, (member_id, _, _) => member_id == tx.user_id)
    tx.guard_rule("only a supervisor can set someone else's name", only_own_name or is_supervisor)

    supervised = workarounds.all_changes(before.workarounds, (_, _, _) => is_supervisor)
    kept_supervised =
      tx.keeps_rule("only a supervisor can record, edit or end a workaround", supervised)
    proved require kept_supervised

    stays_on_record = workarounds.all_changes(before.workarounds, (_, old_row, new_row) => {
      was = old_row else return true
      was.ending is none and new_row?.recorded == was.recorded
    })

    kept_on_record =
      tx.keeps_rule("a workaround stays on record, and is final once it ends", stays_on_record)
    proved require kept_on_record
  }
}
