// What the server saves, and the rules that it follows. Rows are held in memory, and each change is
// synced to a log on disk before the reply is sent.
import calls
import server/backend
import server/members { Members }
import server/private_rows { Private }
import server/saved_state
import server/store
import ../share/facts { Name }
import ./mailbox
import ./record { Record }
import ./request { Request, Status }
import ./response { Letter }
import ./roles { Role }
import ./rules

pub type EmployerName = Text where it.char_count() <= 100, "Keep the name to 100 characters."

pub type State {
  pub employer: EmployerName = "",
  pub names: store.Table<Text, Name> = store.Table(),  // by account id

  // The key is the employee's email address, and the owner is their account.
  pub records: store.Table<Text, Private<Record>, store.InMemory, RecordIndexes> = store.Table(),

  pub requests: store.Table<Text, Request, store.InMemory, RequestIndexes> = store.Table(),

  // The key is the request's id, and the owner is the outsider who was told.
  pub letters: store.Table<Text, Private<Letter>> = store.Table(),

  // When each request's latest reminder was really mailed. That's a secret from its sender.
  pub reminder_mails: store.Table<Text, Moment> = store.Table(),
}

pub State is store.Tables

pub data RecordIndexes { account: store.Index<Text>, lapse: store.Due }

pub RecordIndexes is store.Indexes<Text, Private<Record>> {
  fn add_keys(edit self, _email: Text, record: Private<Record>) {
    @account.add_unique(record.owner)
    @lapse.add(record.read_for_index(@lapse).next_lapse_to_save())
  }
}

pub data RequestIndexes {
  asker: store.Index<Text>,
  employee: store.Index<Text>,
  expiry: store.Index<Moment>,
  mailbox: store.Index<Text>,
}

pub RequestIndexes is store.Indexes<Text, Request> {
  fn add_keys(edit self, _id: Text, request: Request) {
    @asker.add(request.asker_id)
    @employee.add(request.inquiry.employee_email)
    @expiry.add(request.inquiry.expires_at)
    @mailbox.add(mailbox.key(request.inquiry.asker.email))
  }
}

// Counts the requests from every account that shares this address's mailbox, whatever became of
// them.
pub fn State.count_sent_after(self, address: Str, moment: Moment) -> Int {
  spec expected = @ids_sent_after(address, moment)
  claim result == expected.size

  sent = @requests.all_with_key(it => it.mailbox, mailbox.key(address)).keys()
  ids = sent.filter(id => @requests.get(id) is some(request) and request.inquiry.asked_at > moment)
  prove sent.all_distinct(id => id)
  prove ids.all_distinct(id => id)
  proof pigeonhole(ids, id => id, expected)
  proof pigeonhole(expected, id => id, ids)
  ids.size
}

// This looks at every request, so that a proof would notice one that the index left out.
pub spec fn State.ids_sent_after(self, address: Str, moment: Moment) -> [Text] {
  @requests.contents()
    .filter((_, request) => {
      mailbox.key(request.inquiry.asker.email) == mailbox.key(address)
        and request.inquiry.asked_at > moment
    })
    .keys()
}

pub fn State.status(self, id: Str, request: Request, now: Moment) -> Status {
  if @letters.has(id) { return :released }
  if request.is_withdrawn { return :withdrawn }
  if now < request.inquiry.expires_at { :open } else { :expired }
}

pub fn State.check_is_open(self, id: Str, request: Request, now: Moment) {
  match @status(id, request, now) {
    :open => {}
    :released => fail calls.invalid("The response to this request has already been released.")
    :withdrawn => fail calls.invalid("This request has been withdrawn.")
    :expired => fail calls.invalid("This request has expired.")
  }
}

pub const database = saved_state.Database<State>.new()

// A query that takes `db` can't see the accounts, so one that needs them calls this instead.
pub fn read_with_accounts<T: Copy + Owned>(
  call: backend.Request,
  reply: pure fn(State, Members) -> T fails calls.CallError,
) -> T {
  claim if fails { saved_state.Database.read failed }

  accounts = database.members()
  database.read(call, db => reply(db, accounts))
}

// For such a query's claims: these are the rows and the accounts that the store gave it.
pub spec fn were_read(db: State, accounts: Members) -> Bool {
  any saved_state.Store<State>.state returned saved { identical(saved.value, db) }
    and any saved_state.Store<State>.members returned saved { identical(saved.value, accounts) }
}

// Users sign in with an email address that they've shown is theirs. Their session is in a cookie.
pub const store_options: saved_state.Options = saved_state.Options {
  members: members.Options {
    token_transport: :cookie,
    names: :confirmed_emails,
    top_role: Role.admin.rank(),  // so that an admin who leaves can be removed by another
  },
}

pub State is saved_state.Stored {
  keeps_members = true
  keeps_jobs = true
  staff_role = Role.clerk.rank()  // The lowest rank for an export that takes `Staff`.

  // This runs after every change, and nothing is saved if a rule is broken. Each `proved require`
  // has `stet prove` show that no mutation can break that rule. rules.stet has what each asks.
  fn rules(before: State, after: State, edit tx: saved_state.Tx) {
    // A new table won't compile until it's listed here, so that its rules aren't forgotten.
    State { employer: _, names: _, records: _, requests: _, letters: _, reminder_mails: _ } = after

    // ## Names

    kept_employer = tx.keeps_rule(
      "only an admin names the employer",
      rules.admin_names_employer(before, after, tx),
    )
    proved require kept_employer

    kept_own_name = tx.keeps_rule(
      "only a clerk can set someone else's name",
      rules.clerk_names_others(before, after, tx),
    )
    proved require kept_own_name

    // ## Records

    kept_facts = tx.keeps_rule(
      "only a clerk can change the facts, and never their own",
      rules.another_clerk_changes_facts(before, after, tx),
    )
    proved require kept_facts

    kept_start = tx.keeps_rule(
      "no facts are entered with a start date before 1900",
      rules.no_start_before_1900(before, after),
    )
    proved require kept_start

    kept_choices = tx.keeps_rule(
      "only the employee can allow an answer",
      rules.employee_allows_answers(before, after, tx),
    )
    proved require kept_choices

    kept_fresh = tx.keeps_rule(
      "changing a fact cancels the consent to answers about it",
      rules.change_cancels_consent(before, after, tx.now),
    )
    proved require kept_fresh

    kept_owner = tx.keeps_rule(
      "a record never passes to someone else",
      rules.record_keeps_owner(before, after),
    )
    proved require kept_owner

    // ## Requests

    kept_requests = tx.keeps_rule(
      "a request is never reworded, and only its sender withdraws it",
      rules.sender_only_reminds_or_withdraws(before, after, tx),
    )
    proved require kept_requests

    kept_reminders = tx.keeps_rule(
      "an open request gets at most three reminders, 72 hours apart",
      rules.reminders_are_spaced(before, after, tx.now),
    )
    proved require kept_reminders

    kept_dates = tx.keeps_rule(
      "a request is dated when it's sent, and lasts 30 days",
      rules.request_lasts_30_days(before, after, tx.now),
    )
    proved require kept_dates

    kept_topics = tx.keeps_rule(
      "a request never asks twice about one fact",
      rules.no_fact_is_asked_twice(before, after),
    )
    proved require kept_topics

    kept_limit = tx.keeps_rule(
      "a mailbox sends at most 20 requests in any 24 hours",
      rules.mailbox_is_in_limit(before, after, tx.now),
    )
    proved require kept_limit

    // ## Letters

    kept_copies = tx.keeps_rule(
      "a copy is dated, and never changed or removed",
      rules.copy_is_dated_and_kept(before, after, tx.now),
    )
    proved require kept_copies

    kept_release = tx.keeps_rule(
      "only an uninvolved clerk releases, to the sender of an open request",
      rules.uninvolved_clerk_releases(before, after, tx),
    )
    proved require kept_release

    kept_leavers = tx.keeps_rule(
      "a leaver's title and pay are never confirmed",
      rules.leaver_is_not_confirmed(before, after, tx.now),
    )
    proved require kept_leavers

    kept_new_hires = tx.keeps_rule(
      "a new hire's job is told of only with their start date",
      rules.new_hire_is_told_with_start(before, after, tx.now),
    )
    proved require kept_new_hires

    kept_allowed = tx.keeps_rule(
      "a response tells only what the employee allowed",
      rules.response_is_allowed(before, after, tx.now),
    )
    proved require kept_allowed

    kept_whole = tx.keeps_rule(
      "a response waits for every choice, and leaves out none",
      rules.response_is_whole(before, after, tx.now),
    )
    proved require kept_whole

    kept_holds = tx.keeps_rule(
      "nothing is told while either party is disabled",
      rules.hold_lets_nothing_out(before, after, tx),
    )
    proved require kept_holds

    kept_names = tx.keeps_rule(
      "a response names just the employer and its clerk",
      rules.response_is_signed(before, after, tx),
    )
    proved require kept_names
  }
}
