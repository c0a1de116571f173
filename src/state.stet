// What the server saves, and the rules that it follows. Rows are held in memory, and each change is
// synced to a log on disk before the reply is sent.
import calls
import server/members
import server/private_rows { Private }
import server/saved_state
import server/store
import ../share/facts { Name }
import ./record { Record }
import ./request { Request, Status }
import ./roles { Role }

pub type State {
  pub names: store.Table<Text, Name> = store.Table(),  // by account id

  // The key is the employee's email address, and the owner is their account.
  pub records: store.Table<Text, Private<Record>, store.InMemory, RecordIndexes> = store.Table(),

  pub requests: store.Table<Text, Request, store.InMemory, RequestIndexes> = store.Table(),
}

pub State is store.Tables

pub data RecordIndexes { account: store.Index<Text> }

pub RecordIndexes is store.Indexes<Text, Private<Record>> {
  fn add_keys(edit self, _email: Text, record: Private<Record>) {
    @account.add_unique(record.owner)
  }
}

pub data RequestIndexes { asker: store.Index<Text> }

pub RequestIndexes is store.Indexes<Text, Request> {
  fn add_keys(edit self, _id: Text, request: Request) { @asker.add(request.asker_id) }
}

pub fn State.status(self, _id: Str, request: Request, now: Moment) -> Status {
  if request.is_withdrawn { return :withdrawn }
  if now < request.inquiry.expires_at { :open } else { :expired }
}

pub fn State.check_is_open(self, id: Str, request: Request, now: Moment) {
  match @status(id, request, now) {
    :open => {}
    :withdrawn => fail calls.invalid("This request has been withdrawn.")
    :expired => fail calls.invalid("This request has expired.")
  }
}

pub const database = saved_state.Database<State>.new()

// Users sign in with an email address that they've shown is theirs. Their session is in a cookie.
pub const store_options: saved_state.Options = saved_state.Options {
  members: members.Options {
    token_transport: :cookie,
    names: :confirmed_emails,
    top_role: Role.admin.rank(),  // so that an admin who leaves can be removed by another
  },
}

pub State is saved_state.Stored {
  keeps_members = true
  keeps_jobs = true
  staff_role = Role.clerk.rank()  // The lowest rank for an export that takes `Staff`.

  // This runs after every change, and nothing is saved if a rule is broken. Each `proved require`
  // has `stet prove` show that no mutation can break that rule.
  fn rules(before: State, after: State, edit tx: saved_state.Tx) {
    State { names, records, requests } = after
    is_clerk = tx.role >= Role.clerk.rank()

    only_own_name = names.all_changes(before.names, (id, _, _) => id == tx.user_id)
    tx.guard_rule("only a clerk can set someone else's name", only_own_name or is_clerk)

    by_another_clerk = records.all_changes(before.records, (_, old_row, new_row) => {
      is_clerk and old_row?.owner != tx.user_id and new_row?.owner != tx.user_id
    })

    kept_facts =
      tx.keeps_rule("only a clerk can change the facts, and never their own", by_another_clerk)
    proved require kept_facts

    only_withdrawn = requests.all_changes(before.requests, (_, old_request, new_request) => {
      request = new_request else return false
      request.asker_id == tx.user_id
        and (old_request is not some(earlier)
          or request == Request { ..earlier, is_withdrawn: true })
    })

    kept_requests =
      tx.keeps_rule("a request is never reworded, and only its sender withdraws it", only_withdrawn)
    proved require kept_requests
  }
}
