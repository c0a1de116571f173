// These tests break each rule in `State.rules` on purpose. The mutations never do, so nothing else
// would notice if a rule were weakened or removed.
import ../share/dollars { usd }
import ../share/answers { Answer, Choice, Line }
import ../share/facts { Facts, Topic, day, starting_on }
import ../share/questions { Question, pay_of_at_least }
import ../share/spelling
import ./record { Decision, set_decisions }
import ./request { Asker, Inquiry }

const eves_address = "eve@example.com"

// These tests run at the first moment of 1970.
fn eves_facts() -> Facts { starting_on("1960-01-01") }

fn decision(topic: Topic, choice: Choice) -> Decision {
  Decision {
    request_id: "1",
    topic,
    choice,
    decided_at: Moment.epoch(),
    spelling_version: spelling.version,
  }
}

// Eve has allowed Lou her exact title, and a yes or no about her pay.
fn eves_record() -> Record {
  var record = Record("Eve", eves_facts(), Moment.epoch())
  record.decide(decision(:title, :exact))
  record.decide(decision(:pay, :yes_or_no))
  record
}

pub fn lous_request() -> Request {
  inquiry = Inquiry {
    asker: Asker { name: "Lou", email: "lou@example.com", organization: "Harbor", kind: :landlord },
    employee_name: "Eve",
    employee_email: eves_address,
    purpose: "A lease",
    questions: [:title(none), pay_of_at_least("50,000")],
    asked_at: Moment.epoch(),
    expires_at: Moment.epoch() + 24h * 30,
  }

  Request { asker_id: "lou", inquiry }
}

fn sample_state() -> State {
  var sample = State { employer: "Alder" }
  sample.names.insert("cal", "Cal")
  sample.records.insert(eves_address, Private("eve", eves_record()))
  sample.requests.insert("1", lous_request())
  sample
}

// Returns the name of the rule that this edit breaks, if any.
fn broken_rule(user_id: Str, role: Role, make_edit: fn(edit State)) -> Text? {
  broken_rule_from(sample_state(), user_id, role, make_edit)
}

fn broken_rule_from(before: State, user_id: Str, role: Role, make_edit: fn(edit State)) -> Text? {
  var tx = saved_state.fake_tx(user_id, Moment.epoch(), role.rank())
  broken_rule_in(edit tx, before, make_edit)
}

fn broken_rule_in(edit tx: saved_state.Tx, before: State, make_edit: fn(edit State)) -> Text? {
  var after = copy before
  make_edit(edit after)
  saved_state.run_rules(before, after, edit tx)
  tx.broken_rule.map(error => Text("{error.text()}"))
}

fn edit_record(edit db: State, make_edit: fn(edit Record)) {
  var record = eves_record()
  make_edit(edit record)
  db.records.put(eves_address, Private("eve", record))
}

test "only a clerk can set someone else's name" {
  expect broken_rule("eve", :member, db => db.names.put("eve", "Eve")) is none
  expect broken_rule("cal", :clerk, db => db.names.put("eve", "Eve")) is none
  expect broken_rule("lou", :member, db => db.names.put("eve", "Eve")) is not none
}

test "only an admin names the employer" {
  expect broken_rule("ada", :admin, db => { db.employer = "Birch" }) is none
  expect broken_rule("cal", :clerk, db => { db.employer = "Birch" }) is not none
}

fn give_raise(edit db: State) {
  edit_record(
    edit db,
    record => record.change_facts(Facts { ..eves_facts(), pay: usd("90,000") }, Moment.epoch()),
  )
}

test "only a clerk can change the facts, and never their own" {
  rule = "only a clerk can change the facts, and never their own"
  expect broken_rule("cal", :clerk, give_raise) is none
  expect broken_rule("eve", each(:member, :clerk), give_raise) == rule
  expect broken_rule("lou", :member, give_raise) == rule
  expect broken_rule("lou", :member, db => db.records.remove(eves_address)) == rule
}

test "no facts are entered with a start date before 1900" {
  rule: Text? = "no facts are entered with a start date before 1900"
  (first_day, broken) =
    each<(Text, Text?)>(("0021-06-14", rule), ("1899-12-31", rule), ("1900-01-01", none))
  record = Private("eve", Record("Eve", starting_on(first_day), Moment.epoch()))
  before = each(State {}, sample_state())
  expect broken_rule_from(before, "cal", :clerk, db => db.records.put(eves_address, record))
    == broken
}

test "a request is never reworded, and only its sender withdraws it" {
  rule = "a request is never reworded, and only its sender withdraws it"
  withdrawn = Request { ..lous_request(), is_withdrawn: true }
  expect broken_rule("lou", :member, db => db.requests.put("1", withdrawn)) is none
  expect broken_rule("cal", :clerk, db => db.requests.put(each("1", "2"), withdrawn)) == rule
  expect broken_rule("lou", :member, db => db.requests.remove("1")) == rule

  var reworded = lous_request()
  reworded.inquiry.questions[1] = pay_of_at_least("80,000")
  expect broken_rule("lou", :member, db => db.requests.put("1", reworded)) == rule
}

// Lou's request was sent 20 days ago, and has had reminders these times ago.
fn reminded(ago: [Duration]) -> Request {
  var request = Request { ..lous_request(), reminders: ago.map(it => Moment.epoch() - it) }
  request.inquiry.asked_at -= 480h
  request.inquiry.expires_at -= 480h
  request
}

fn broken_by_reminding(user_id: Str, was: Request, request: Request) -> Text? {
  var before = sample_state()
  before.requests.put("1", was)
  broken_rule_from(before, user_id, :clerk, db => db.requests.put("1", request))
}

const rule_on_reminders = "an open request gets at most three reminders, 72 hours apart"

test "a request gets at most three reminders, 72 hours apart" {
  (was, now, is_allowed) = each<(List<Duration>, List<Duration>, Bool)>(
    ([], [0s], true),
    ([144h, 72h], [144h, 72h, 0s], true),
    ([216h, 144h, 72h], [216h, 144h, 72h, 0s], false),
    ([72h - 1ms], [72h - 1ms, 0s], false),
    ([-100h], [-100h, 0s], false),  // The clock has been set back.
    ([], [1ms], false),
    ([], [72h, 0s], false),
    ([72h], [0s], false),
    ([72h], [], false),
  )
  expect broken_by_reminding("lou", reminded(was), reminded(now))
    == if is_allowed { none } else { some(Text(rule_on_reminders)) }
}

test "there's no reminder of a request that's new or closed" {
  var was = reminded([])
  match each(0..3) {
    0 => was.inquiry.asked_at = Moment.epoch() - 72h + 1ms
    1 => was.inquiry.expires_at = Moment.epoch()
    else => was.is_withdrawn = true
  }

  expect broken_by_reminding("lou", was, Request { ..was, reminders: [Moment.epoch()] })
    == rule_on_reminders

  already_reminded = Request { ..lous_request(), reminders: [Moment.epoch()] }
  expect broken_rule("lou", :member, db => db.requests.put("2", already_reminded))
    == rule_on_reminders
}

test "only its sender reminds of a request, and that changes nothing else in it" {
  rule = "a request is never reworded, and only its sender withdraws it"
  expect broken_by_reminding(each("eve", "cal"), reminded([]), reminded([0s])) == rule

  var extended = reminded([0s])
  extended.inquiry.expires_at += 72h
  expect broken_by_reminding("lou", reminded([]), extended) == rule
  expect broken_by_reminding("lou", Request { ..reminded([]), is_withdrawn: true }, reminded([]))
    == rule
}

// Returns the rule that Lou breaks by sending his usual request again with this edit, if any.
fn broken_by_asking(make_edit: fn(edit Inquiry)) -> Text? {
  var request = lous_request()
  make_edit(edit request.inquiry)
  broken_rule("lou", :member, db => db.requests.put("2", request))
}

test "a request is dated when it's sent, and lasts 30 days" {
  (rule, shift) = ("a request is dated when it's sent, and lasts 30 days", each(-1ms, 1ms))
  expect broken_by_asking(_ => {}) is none
  expect broken_by_asking(inquiry => { inquiry.asked_at += shift }) == rule
  expect broken_by_asking(inquiry => { inquiry.expires_at += shift }) == rule
  expect broken_by_asking(inquiry => {
    inquiry.asked_at += shift
    inquiry.expires_at += shift
  }) == rule
}

test "a request never asks twice about one fact" {
  expect broken_by_asking(inquiry => inquiry.questions.push(:start_date(none))) is none
  again = pay_of_at_least(each("50,000", "80,000"))
  expect broken_by_asking(inquiry => inquiry.questions.push(again))
    == "a request never asks twice about one fact"
}

// Lou's mailbox has sent this many requests, each from an account of its own, and withdrawn them.
fn sent_by_lous_mailbox(count: Int, ago: Duration) -> State {
  var db = State {}
  for tag in 0..count {
    var request = Request { ..lous_request(), asker_id: "lou+{tag}", is_withdrawn: true }
    request.inquiry.asker.email = "lou+{tag}@example.com"
    request.inquiry.asked_at -= ago
    db.requests.insert("earlier {tag}", request)
  }

  db
}

test "a mailbox sends at most 20 requests in any 24 hours" {
  rule = "a mailbox sends at most 20 requests in any 24 hours"
  (count, ago, broken) = each<(Int, Duration, Text?)>(
    (19, 0s, none),
    (20, 0s, rule),
    (20, 24h - 1ms, rule),
    (20, 24h, none),
    (20, -1h, rule),  // The clock has been set back.
  )
  before = sent_by_lous_mailbox(count, ago)
  expect broken_rule_from(before, "lou", :member, db => db.requests.put("1", lous_request()))
    == broken
}

test "a mailbox that an earlier build let over the limit can still withdraw" {
  var before = sent_by_lous_mailbox(60, 0s)
  before.requests.insert("1", lous_request())
  withdrawn = Request { ..lous_request(), is_withdrawn: true }
  expect broken_rule_from(before, "lou", :member, db => db.requests.put("1", withdrawn)) is none
}

fn allow_exact_pay(edit db: State) {
  edit_record(edit db, record => record.decide(decision(:pay, :exact)))
}

test "only the employee can allow an answer" {
  expect broken_rule("eve", :member, allow_exact_pay) is none
  expect broken_rule("cal", each(:member, :clerk, :admin), allow_exact_pay)
    == "only the employee can allow an answer"
}

test "changing a fact cancels the consent to answers about it" {
  facts =
    each(Facts { ..eves_facts(), pay: usd("90,000") }, Facts { ..eves_facts(), title: "Chief" })
  expect broken_rule("cal", :clerk, db => edit_record(edit db, record => { record.facts = facts }))
    == "changing a fact cancels the consent to answers about it"
}

test "changing the end date cancels the consent to answers about it" {
  var before = sample_state(), record = eves_record()
  record.decide(decision(:end_date, :yes_or_no))
  before.records.put(eves_address, Private("eve", record))
  record.facts = Facts { ..eves_facts(), end_date: day("2027-06-30") }
  expect broken_rule_from(
    before,
    "cal",
    :clerk,
    db => db.records.put(eves_address, Private("eve", record)),
  ) == "changing a fact cancels the consent to answers about it"
}

fn just_left() -> Facts { Facts { ..eves_facts(), end_date: day("1969-12-31") } }

test "leaving cancels the consent to title and pay, and so does becoming current again" {
  current = Facts { ..just_left(), end_date: day("1970-01-01") }
  (old_facts, new_facts) = each((current, just_left()), (just_left(), current))
  rule: Text? = "changing a fact cancels the consent to answers about it"
  (topic, broken) = each<(Topic, Text?)>((:title, rule), (:pay, rule), (:start_date, none))

  var before = sample_state(), record = Record("Eve", old_facts, Moment.epoch())
  record.decide(Decision { ..decision(topic, :exact), had_left: each(false, true) })
  before.records.put(eves_address, Private("eve", record))
  record.facts = new_facts
  changed = Private("eve", record)
  expect broken_rule_from(before, "cal", :clerk, db => db.records.put(eves_address, changed))
    == broken
}

test "a record never passes to someone else" {
  expect broken_rule(
    "cal",
    :clerk,
    db => db.records.put(eves_address, Private("fay", eves_record())),
  ) == "a record never passes to someone else"
}

// ## Letters

// This gives Eve's title, and `answer` about her pay.
fn letter_saying(answer: Answer) -> Letter {
  lines = [
    Line(:title(none), Answer { value: "Site Engineer" }),
    Line(pay_of_at_least("50,000"), answer),
  ]
  Letter { employer: "Alder", released_at: Moment.epoch(), clerk_name: "Cal", lines }
}

fn tell_yes(edit db: State) { tell(edit db, Answer { is_met: true }) }

fn tell(edit db: State, answer: Answer) {
  db.letters.put("1", Private("lou", letter_saying(answer)))
}

test "a copy is dated, and never changed or removed" {
  rule = "a copy is dated, and never changed or removed"
  misdated = Letter { ..letter_saying(Answer {}), released_at: Moment.epoch() + 1s }
  expect broken_rule("cal", :clerk, db => db.letters.put("1", Private("lou", misdated))) == rule

  var sent = sample_state()
  tell_yes(edit sent)
  expect broken_rule_from(sent, "cal", :admin, db => db.letters.remove("1")) == rule
  expect broken_rule_from(sent, "cal", :admin, db => tell(edit db, Answer {})) == rule
}

test "only an uninvolved clerk releases, to the sender of an open request" {
  rule = "only an uninvolved clerk releases, to the sender of an open request"
  expect broken_rule("cal", :clerk, tell_yes) is none
  expect broken_rule("cal", :member, tell_yes) == rule
  expect broken_rule(each("eve", "lou"), :clerk, tell_yes) == rule
  expect broken_rule(
    "cal",
    :clerk,
    db => db.letters.put("1", Private("mal", letter_saying(Answer {}))),
  ) == rule

  var closed = sample_state(), request = lous_request()
  if each(true, false) {
    request.is_withdrawn = true
  } else {
    request.inquiry.expires_at = Moment.epoch()
  }

  closed.requests.put("1", request)
  expect broken_rule_from(closed, "cal", :clerk, tell_yes) == rule
}

test "a response tells only what the employee allowed" {
  rule = "a response tells only what the employee allowed"
  wrong = each(Answer { is_met: false }, Answer { value: "$84,000 a year", is_met: true })
  expect broken_rule("cal", :clerk, db => tell(edit db, wrong)) == rule

  no_consent = each(
    decision(:pay, :nothing),
    decision(:title, :yes_or_no),
    Decision { ..decision(:pay, :yes_or_no), is_canceled: true },
    Decision { ..decision(:pay, :yes_or_no), request_id: "2" },
  )
  var before = sample_state()
  edit_record(edit before, record => set_decisions(edit record, [no_consent]))
  expect broken_rule_from(before, "cal", :clerk, tell_yes) == rule
}

test "a consent from before the last day ran out allows nothing, even if it's saved as standing" {
  var before = sample_state(), letter = letter_saying(Answer {})
  edit_record(edit before, record => { record.facts = just_left() })
  for at, choice in [Choice.exact, Choice.yes_or_no] {
    letter.lines[at].answer =
      answers.answer(lous_request().inquiry.questions[at], just_left(), choice, Moment.epoch())
  }

  expect broken_rule_from(before, "cal", :clerk, db => db.letters.put("1", Private("lou", letter)))
    == "a response tells only what the employee allowed"
}

test "a consent to a title allows nothing once titles are compared differently" {
  (topic, broken) =
    each<(Topic, Text?)>((:title, "a response tells only what the employee allowed"), (:pay, none))
  var before = sample_state()
  edit_record(edit before, record => set_decisions(edit record, eves_record().decisions.map(it => {
    if it.topic == topic { Decision { ..it, spelling_version: 1 } } else { it }
  })))

  expect broken_rule_from(before, "cal", :clerk, tell_yes) == broken
}

// Returns the rule that Cal breaks by releasing the proper letter with this edit, if any.
fn broken_by_letter(make_edit: fn(edit Letter)) -> Text? {
  var letter = letter_saying(Answer { is_met: true })
  make_edit(edit letter)
  broken_rule("cal", :clerk, db => db.letters.put("1", Private("lou", letter)))
}

test "a response repeats each question once and as it was asked, even if it's silent" {
  (title, pay) = (Line(:title(none), Answer {}), Line(pay_of_at_least("50,000"), Answer {}))
  expect broken_by_letter(letter => { letter.lines = [title, pay] }) is none

  miscopied: List<List<Line>> = [
    [title, Line { ..pay, question: "Is their pay $84,000 a year?" }],
    [title, Line { ..pay, topic: :start_date }],
    [],
    [title],
    [title, title],
    [pay, title],
    [title, pay, pay],
  ]
  for lines in miscopied {
    expect broken_by_letter(letter => { letter.lines = lines })
      == "a response tells only what the employee allowed"
  }
}

test "a response waits for every choice, and leaves out none" {
  rule = "a response waits for every choice, and leaves out none"
  expect broken_by_letter(letter => { letter.lines[each(0, 1)].answer = Answer {} }) == rule

  (about_pay, broken) = each<(Decision, Text?)>(
    (decision(:pay, :nothing), none),
    (Decision { ..decision(:pay, :nothing), request_id: "2" }, rule),
    (Decision { ..decision(:pay, :yes_or_no), is_canceled: true }, rule),
  )
  var before = sample_state()
  edit_record(edit before, record => set_decisions(edit record, [
    decision(:title, :exact),
    about_pay,
  ]))
  expect broken_rule_from(before, "cal", :clerk, db => tell(edit db, Answer {})) == broken
}

test "a leaver's title and pay are never confirmed" {
  (title, pay) = (Answer { value: "Formerly Site Engineer" }, Answer { is_met: false })
  rule: Text? = "a leaver's title and pay are never confirmed"
  (about_title, about_pay, broken) = each<(Answer, Answer, Text?)>(
    (title, pay, none),
    (Answer { value: "Site Engineer" }, pay, rule),
    (Answer { ..title, is_met: true }, pay, rule),
    (title, Answer { is_met: true }, rule),
    (title, Answer { ..pay, value: "$84,000 a year" }, rule),
  )
  var before = sample_state(), letter = letter_saying(about_pay)
  letter.lines[0].answer = about_title
  edit_record(edit before, record => {
    record.facts = just_left()
    set_decisions(edit record, eves_record().decisions.map(it => Decision { ..it, had_left: true }))
  })

  expect broken_rule_from(before, "cal", :clerk, db => db.letters.put("1", Private("lou", letter)))
    == broken
}

test "a new hire's job is told of only with their start date" {
  job = each<Question>(:title("Chief"), pay_of_at_least("50,000"), :end_date(day("1970-01-01")))
  (about_job, about_start, has_started) = (each(Choice.all), each(Choice.all), each(false, true))
  facts = starting_on(if has_started { "1970-01-01" } else { "1970-01-02" })

  var before = sample_state(), request = lous_request(), letter = letter_saying(Answer {})
  var record = Record("Eve", facts, Moment.epoch())
  (request.inquiry.questions, letter.lines) = ([], [])
  for (question, choice) in [
    (job, about_job),
    (Question.start_date(day("1971-01-01")), about_start),
  ] {
    request.inquiry.questions.push(question)
    record.decide(decision(question.topic(), choice))
    letter.lines.push(Line(question, answers.answer(question, facts, choice, Moment.epoch())))
  }

  before.requests.put("1", request)
  before.records.put(eves_address, Private("eve", record))
  rule: Text? = "a new hire's job is told of only with their start date"
  expect broken_rule_from(before, "cal", :clerk, db => db.letters.put("1", Private("lou", letter)))
    == if has_started or about_job is :nothing or about_start is :exact { none } else { rule }
}

// Returns the new account's id.
fn add_account(edit tx: saved_state.Tx, email: Str, is_disabled: Bool) -> Text {
  id = copy members.add_account(edit tx, email, members.no_password(), database).id
  if is_disabled {
    members.disable(edit tx, id, members.allowed_by_app(), database)
  }

  id
}

test "nothing is told while either party is disabled" {
  rule: Text? = "nothing is told while either party is disabled"
  (is_eve_disabled, is_lou_disabled) = (each(false, true), each(false, true))
  var tx = saved_state.fake_tx("cal", Moment.epoch(), Role.clerk.rank()), before = sample_state()
  eve = add_account(edit tx, eves_address, is_eve_disabled)
  lou = add_account(edit tx, "lou@example.com", is_lou_disabled)
  before.records.put(eves_address, Private(eve, eves_record()))
  before.requests.put("1", Request { ..lous_request(), asker_id: lou })

  var letter = letter_saying(Answer { is_met: true })
  is_turned_down = each(false, true)
  if is_turned_down {
    for edit line in letter.lines { line.answer = Answer {} }
  }

  expect broken_rule_in(edit tx, before, db => db.letters.put("1", Private(lou, letter)))
    == if (is_eve_disabled or is_lou_disabled) and not is_turned_down { rule } else { none }
}

test "a response names just the employer and its clerk" {
  rule = "a response names just the employer and its clerk"
  expect broken_by_letter(letter => { letter.employer = "Alder, which pays $84,000" }) == rule
  expect broken_by_letter(letter => { letter.clerk_name = "Eve" }) == rule
}
