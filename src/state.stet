// What the server saves, and the rules that it follows. Rows are held in memory, and each change is
// synced to a log on disk before the reply is sent.
import calls
import server/backend
import server/members { Members }
import server/private_rows { Private }
import server/saved_state
import server/store
import ../share/facts { Name }
import ./mailbox
import ./record { Record }
import ./request { Request, Status }
import ./response { Letter }
import ./roles { Role }
import ./rules

pub type EmployerName = Text where it.char_count() <= 100, "Keep the name to 100 characters."

pub type State {
  pub employer: EmployerName = "",
  pub names: store.Table<Text, Name> = store.Table(),  // by account id

  // The key is the employee's email address, and the owner is their account.
  pub records: store.Table<Text, Private<Record>, store.InMemory, RecordIndexes> = store.Table(),

  pub requests: store.Table<Text, Request, store.InMemory, RequestIndexes> = store.Table(),

  // The key is the request's id, and the owner is the outsider who was told.
  pub letters: store.Table<Text, Private<Letter>> = store.Table(),

  // When each request's latest reminder was really mailed. That's a secret from its sender.
  pub reminder_mails: store.Table<Text, Moment> = store.Table(),
}

pub State is store.Tables

pub data RecordIndexes { account: store.Index<Text>, lapse: store.Due }

pub RecordIndexes is store.Indexes<Text, Private<Record>> {
  fn add_keys(edit self, _email: Text, record: Private<Record>) {
    @account.add_unique(record.owner)
    @lapse.add(record.read_for_index(@lapse).consent_lapses_at())
  }
}

pub data RequestIndexes {
  asker: store.Index<Text>,
  employee: store.Index<Text>,
  expiry: store.Index<Moment>,
  mailbox: store.Index<Text>,
}

pub RequestIndexes is store.Indexes<Text, Request> {
  fn add_keys(edit self, _id: Text, request: Request) {
    @asker.add(request.asker_id)
    @employee.add(request.inquiry.employee_email)
    @expiry.add(request.inquiry.expires_at)
    @mailbox.add(mailbox.key(request.inquiry.asker.email))
  }
}

// Counts the requests from every account that shares this address's mailbox, whatever became of
// them.
pub fn State.count_sent_after(self, address: Str, moment: Moment) -> Int {
  spec expected = @ids_sent_after(address, moment)
  claim result == expected.size

  sent = @requests.all_with_key(it => it.mailbox, mailbox.key(address)).keys()
  ids = sent.filter(id => @requests.get(id) is some(request) and request.inquiry.asked_at > moment)
  prove sent.all_distinct(id => id)
  prove ids.all_distinct(id => id)
  proof pigeonhole(ids, id => id, expected)
  proof pigeonhole(expected, id => id, ids)
  ids.size
}

// This looks at every request, so that a proof would notice one that the index left out.
pub spec fn State.ids_sent_after(self, address: Str, moment: Moment) -> [Text] {
  @requests.contents()
    .filter((_, request) => {
      mailbox.key(request.inquiry.asker.email) == mailbox.key(address)
        and request.inquiry.asked_at > moment
    })
    .keys()
}

pub fn State.status(self, id: Str, request: Request, now: Moment) -> Status {
  if @letters.has(id) { return :released }
  if request.is_withdrawn { return :withdrawn }
  if now < request.inquiry.expires_at { :open } else { :expired }
}

pub fn State.check_is_open(self, id: Str, request: Request, now: Moment) {
  match @status(id, request, now) {
    :open => {}
    :released => fail calls.invalid("The response to this request has already been released.")
    :withdrawn => fail calls.invalid("This request has been withdrawn.")
    :expired => fail calls.invalid("This request has expired.")
  }
}

pub const database = saved_state.Database<State>.new()

// A query that takes `db` can't see the accounts, so one that needs them calls this instead.
pub fn read_with_accounts<T: Copy + Owned>(
  call: backend.Request,
  reply: pure fn(State, Members) -> T fails calls.CallError,
) -> T {
  claim if fails { saved_state.Database.read failed }

  accounts = database.members()
  database.read(call, db => reply(db, accounts))
}

// For such a query's claims: these are the rows and the accounts that the store gave it.
pub spec fn were_read(db: State, accounts: Members) -> Bool {
  any saved_state.Store<State>.state returned saved { identical(saved.value, db) }
    and any saved_state.Store<State>.members returned saved { identical(saved.value, accounts) }
}

// Users sign in with an email address that they've shown is theirs. Their session is in a cookie.
pub const store_options: saved_state.Options = saved_state.Options {
  members: members.Options {
    token_transport: :cookie,
    names: :confirmed_emails,
    top_role: Role.admin.rank(),  // so that an admin who leaves can be removed by another
  },
}

pub State is saved_state.Stored {
  keeps_members = true
  keeps_jobs = true
  staff_role = Role.clerk.rank()  // The lowest rank for an export that takes `Staff`.

  // This runs after every change, and nothing is saved if a rule is broken. Each `proved require`
  // has `stet prove` show that no mutation can break that rule.
  fn rules(before: State, after: State, edit tx: saved_state.Tx) {
    State { employer, names, records, requests, letters, reminder_mails: _ } = after
    is_clerk = tx.role >= Role.clerk.rank()

    is_admin = tx.role >= Role.admin.rank()
    kept_employer =
      tx.keeps_rule("only an admin names the employer", is_admin or employer == before.employer)
    proved require kept_employer

    only_own_name = names.all_changes(before.names, (id, _, _) => id == tx.user_id)
    kept_own_name =
      tx.keeps_rule("only a clerk can set someone else's name", only_own_name or is_clerk)
    proved require kept_own_name

    by_another_clerk = records.all_changes(before.records, (_, old_row, new_row) => {
      (is_clerk and old_row?.owner != tx.user_id and new_row?.owner != tx.user_id)
        or (old_row?.owner == new_row?.owner
          and rules.are_facts_kept(inside(old_row), inside(new_row)))
    })

    kept_facts =
      tx.keeps_rule("only a clerk can change the facts, and never their own", by_another_clerk)
    proved require kept_facts

    // A record that an earlier build saved with such a date can still hold its employee's choices.
    has_likely_start = records.all_changes(before.records, (_, old_row, new_row) => {
      record = inside(new_row) else return true
      record.facts.start_date.year >= 1900 or rules.are_facts_kept(inside(old_row), record)
    })

    kept_start =
      tx.keeps_rule("no facts are entered with a start date before 1900", has_likely_start)
    proved require kept_start

    by_employee = records.all_changes(before.records, (_, old_row, new_row) => {
      new_row?.owner == tx.user_id or rules.has_no_new_decision(inside(old_row), inside(new_row))
    })

    kept_choices = tx.keeps_rule("only the employee can allow an answer", by_employee)
    proved require kept_choices

    is_fresh = records.all_changes(before.records, (_, old_row, new_row) => {
      rules.has_no_stale_consent(inside(old_row), inside(new_row), tx.now)
    })

    kept_fresh = tx.keeps_rule("changing a fact cancels the consent to answers about it", is_fresh)
    proved require kept_fresh

    same_owner = records.all_changes(before.records, (_, old_row, new_row) => {
      old_row is none or new_row is none or old_row?.owner == new_row?.owner
    })

    kept_owner = tx.keeps_rule("a record never passes to someone else", same_owner)
    proved require kept_owner

    by_sender = requests.all_changes(before.requests, (_, old_row, new_row) => {
      rules.is_sent_reminded_or_withdrawn_by(tx.user_id, old_row, new_row)
    })

    kept_requests =
      tx.keeps_rule("a request is never reworded, and only its sender withdraws it", by_sender)
    proved require kept_requests

    is_spaced = requests.all_changes(before.requests, (id, old_row, new_row) => {
      request = new_row else return false
      was = old_row else return request.reminders.is_empty()
      request.reminders == was.reminders
        or (before.status(id, was, tx.now) is :open
          and rules.adds_one_spaced_reminder(was, request, tx.now))
    })

    kept_reminders =
      tx.keeps_rule("an open request gets at most three reminders, 72 hours apart", is_spaced)
    proved require kept_reminders

    is_dated = requests.all_new_values(
      before.requests,
      request => request.inquiry,
      inquiry => rules.is_dated(inquiry, tx.now),
    )
    kept_dates = tx.keeps_rule("a request is dated when it's sent, and lasts 30 days", is_dated)
    proved require kept_dates

    is_asked_once = requests.all_new_values(
      before.requests,
      request => request.inquiry.questions,
      questions => rules.has_each_topic_once(questions),
    )
    kept_topics = tx.keeps_rule("a request never asks twice about one fact", is_asked_once)
    proved require kept_topics

    is_in_limit = requests.all_new_values(
      before.requests,
      request => request.inquiry.asker.email,
      address => after.count_sent_after(address, tx.now - 24h) <= 20,
    )
    kept_limit = tx.keeps_rule("a mailbox sends at most 20 requests in any 24 hours", is_in_limit)
    proved require kept_limit

    is_kept = letters.all_changes(before.letters, (_, old_row, new_row) => {
      old_row is none and inside(new_row)?.released_at == tx.now
    })

    kept_copies = tx.keeps_rule("a copy is dated, and never changed or removed", is_kept)
    proved require kept_copies

    is_proper = letters.all_changes(before.letters, (id, _, new_row) => {
      request = requests.get(id) else return false
      employee_id = records.get(request.inquiry.employee_email)?.owner
      is_clerk
        and tx.user_id != request.asker_id
        and employee_id != tx.user_id
        and tx.members.by_name(request.inquiry.employee_email)?.id != tx.user_id
        and not request.is_withdrawn
        and tx.now < request.inquiry.expires_at
        and new_row?.owner == request.asker_id
    })

    kept_release = tx.keeps_rule(
      "only an uninvolved clerk releases, to the sender of an open request",
      is_proper,
    )
    proved require kept_release

    is_only_former = letters.all_changes(before.letters, (id, _, new_row) => {
      request = requests.get(id) else return false
      letter = inside(new_row) else return false
      record = inside(records.get(request.inquiry.employee_email)) else return true
      not record.facts.has_left(tx.now) or rules.confirms_no_job(letter.lines)
    })

    kept_leavers = tx.keeps_rule("a leaver's title and pay are never confirmed", is_only_former)
    proved require kept_leavers

    is_not_early = letters.all_changes(before.letters, (id, _, new_row) => {
      request = requests.get(id) else return false
      letter = inside(new_row) else return false
      record = inside(records.get(request.inquiry.employee_email)) else return true
      tx.now >= record.facts.start_date.start_of_day()
        or rules.tells_of_job_only_with_start(letter.lines, record.facts.start_date)
    })

    kept_new_hires =
      tx.keeps_rule("a new hire's job is told of only with their start date", is_not_early)
    proved require kept_new_hires

    is_allowed = letters.all_changes(before.letters, (id, _, new_row) => {
      request = requests.get(id) else return false
      letter = inside(new_row) else return false
      record = inside(records.get(request.inquiry.employee_email))
      rules.is_allowed(letter.lines, id, request.inquiry.questions, record, tx.now)
    })

    kept_allowed = tx.keeps_rule("a response tells only what the employee allowed", is_allowed)
    proved require kept_allowed

    is_whole = letters.all_changes(before.letters, (id, _, new_row) => {
      request = requests.get(id) else return false
      letter = inside(new_row) else return false
      record = inside(records.get(request.inquiry.employee_email))
      rules.is_whole(letter.lines, id, request.inquiry.questions, record, tx.now)
    })

    kept_whole = tx.keeps_rule("a response waits for every choice, and leaves out none", is_whole)
    proved require kept_whole

    is_held_back = letters.all_changes(before.letters, (id, _, new_row) => {
      request = requests.get(id) else return false
      letter = inside(new_row) else return false
      if rules.says_nothing(letter.lines) { return true }
      record = records.get(request.inquiry.employee_email) else return false
      tx.members.get(record.owner)?.disabled != true
        and tx.members.get(request.asker_id)?.disabled != true
    })

    kept_holds = tx.keeps_rule("nothing is told while either party is disabled", is_held_back)
    proved require kept_holds

    // The outsider reads all of a letter, so a new field won't compile until it's listed here.
    is_signed = letters.all_changes(before.letters, (_, _, new_row) => {
      Letter { employer: heading, clerk_name, released_at: _, lines: _ } =
        inside(new_row) else return false
      heading == before.employer and clerk_name == (before.names.get(tx.user_id) else "")
    })

    kept_names = tx.keeps_rule("a response names just the employer and its clerk", is_signed)
    proved require kept_names
  }
}

// The claim in main.stet lets only the rules call this.
fn inside<T: Copy + Owned>(row: Private<T>?) -> T? {
  stored = try row
  stored.read(private_rows.read_as(stored.owner))
}
