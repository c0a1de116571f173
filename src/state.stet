// What the server saves, and the rules that it follows. Rows are held in memory, and each change is
// synced to a log on disk before the reply is sent.
import server/members
import server/private_rows { Private }
import server/saved_state
import server/store
import ../share/facts { Name }
import ./record { Record }
import ./roles { Role }

pub type State {
  pub names: store.Table<Text, Name> = store.Table(),  // by account id

  // The key is the employee's email address, and the owner is their account.
  pub records: store.Table<Text, Private<Record>, store.InMemory, RecordIndexes> = store.Table(),
}

pub State is store.Tables

pub data RecordIndexes { account: store.Index<Text> }

pub RecordIndexes is store.Indexes<Text, Private<Record>> {
  fn add_keys(edit self, _email: Text, record: Private<Record>) {
    @account.add_unique(record.owner)
  }
}

pub const database = saved_state.Database<State>.new()

// Users sign in with an email address that they've shown is theirs. Their session is in a cookie.
pub const store_options: saved_state.Options = saved_state.Options {
  members: members.Options {
    token_transport: :cookie,
    names: :confirmed_emails,
    top_role: Role.admin.rank(),  // so that an admin who leaves can be removed by another
  },
}

pub State is saved_state.Stored {
  keeps_members = true
  keeps_jobs = true
  staff_role = Role.clerk.rank()  // The lowest rank for an export that takes `Staff`.

  // This runs after every change, and nothing is saved if a rule is broken. Each `proved require`
  // has `stet prove` show that no mutation can break that rule.
  fn rules(before: State, after: State, edit tx: saved_state.Tx) {
    State { names, records } = after
    is_clerk = tx.role >= Role.clerk.rank()

    only_own_name = names.all_changes(before.names, (id, _, _) => id == tx.user_id)
    tx.guard_rule("only a clerk can set someone else's name", only_own_name or is_clerk)

    by_another_clerk = records.all_changes(before.records, (_, old_row, new_row) => {
      is_clerk and old_row?.owner != tx.user_id and new_row?.owner != tx.user_id
    })

    kept_facts =
      tx.keeps_rule("only a clerk can change the facts, and never their own", by_another_clerk)
    proved require kept_facts
  }
}
