// The steps that scenes share. A scene starts with `play`, from main.tests. A helper that returns
// an ExportCall only builds the call, so that a test can send it late, twice or in a race.
import calls { Edit, ExportCall, Seen }
import email { Email }
import test_tabs { BrowserTab }
import server/scenarios {
  Checkpoint, Reply, TestClient, anonymous, as_user, becomes_true, checkpoint, last_as_reply, wait,
}
import ../share/answers { Answer, Choice }
import ../share/dollars { usd }
import ../share/facts { Facts, Topic, day, ending_on, moment, starting_on, usual_facts }
import ./account
import ./asking { RequestForm }
import ./consent { Preview }
import ./desk
import ./employees { Details }
import ./people
import ./reset
import ./roles { Role }

// ## Time

// Takes a time in UTC, such as "2027-03-02T23:59".
pub fn wait_until(time: Str) { wait(moment("{time}:00Z") - Moment.from_ms(checkpoint().at)) }

// ## Accounts

// Someone is at example.com, unless their name is a whole address.
fn email_of(name: Str) -> Text {
  if name.has('@') { name } else { "{name}@example.com" }
}

// The settings in `play` add an admin, who is `signed_in("admin")`.
pub fn signed_in(name: Str) -> TestClient {
  signing_in = Server.account.sign_in(email_of(name), "a-password")
  as_user(name).with_login(anonymous().post_call(signing_in))
}

pub fn sign_in_by_form(tab: BrowserTab, name: Str, password: Str) {
  tab.type("Email", "{name}@example.com")
  tab.type("Password", password)
  tab.click("Sign in")
}

// Creates an account, as an outsider does.
pub fn joined(name: Str) -> TestClient {
  since = checkpoint()
  _ = post_join(name, none)
  as_user(name).with_login(post_join(name, mailed_code(name, since)))
}

pub fn post_join(name: Str, code: Text?) -> Reply {
  anonymous().post_call(Server.account.join(name, email_of(name), "a-password", code))
}

// Returns the code in the newest mail to them, which starts with that or with a link that ends in
// it.
pub fn mailed_code(name: Str, since: Checkpoint) -> Text {
  to_them: Text = "MAIL {email_of(name).lower_ascii()}"
  expect becomes_true(20s, () => not since.outgoing_calls(to_them).is_empty())
  line = copy last_as_reply(since.outgoing_calls(to_them)).body.lines()[0]
  Text(line.cut('#').1 else line)
}

// Returns the code in their link.
pub fn send_invitation(staff: TestClient, name: Str, role: Role) -> Text {
  since = checkpoint()
  staff.send(Server.people.invite(name, "{name}@example.com", role))
  mailed_code(name, since)
}

pub fn accept(name: Str, code: Str) -> TestClient {
  anonymous().send(Server.reset.set_password(code, "a-password"))
  signed_in(name)
}

// Returns someone whom the admin has invited, and their account's id.
pub fn invited(name: Str, role: Role = :member) -> (TestClient, Text) {
  admin = signed_in("admin")
  (accept(name, send_invitation(admin, name, role)), id_of(admin, name))
}

pub fn id_of(staff: TestClient, name: Str) -> Text {
  everyone = staff.send(Server.people.list())
  copy (everyone.first_where(it => it.email == "{name}@example.com") else panic("not listed")).id
}

pub fn disable(staff: TestClient, name: Str) {
  staff.send(Server.people.set_disabled(id_of(staff, name), true))
}

// Being disabled signed them out, so this returns a new client.
pub fn enable(staff: TestClient, name: Str) -> TestClient {
  staff.send(Server.people.set_disabled(id_of(staff, name), false))
  signed_in(name)
}

// ## Records

pub fn address(name: Str) -> Email {
  Email.read("{name}@example.com") else panic("that isn't an address")
}

pub fn with_pay(pay: Str) -> Facts { Facts { ..usual_facts(), pay: usd(pay) } }

// Adds a record, and has the employee accept their invitation.
pub fn hired(clerk: TestClient, name: Str, facts: Facts = usual_facts()) -> TestClient {
  since = checkpoint()
  _ = clerk.send(Server.employees.add(name, address(name), facts))
  accept(name, mailed_code(name, since))
}

// For when she already has an account.
pub fn adding_eves_record(facts: Facts = usual_facts()) -> ExportCall<Text> {
  Server.employees.add("Eve", address("eve"), facts, is_same_person: true)
}

pub fn changing_eves_facts(clerk: TestClient, facts: Facts) -> ExportCall<Details> {
  folder = clerk.send(Server.employees.one(id_of(clerk, "eve")))
  Server.employees.update(folder.id, Edit.of(folder.details, Details { ..folder.details, facts }))
}

pub fn change_eves_facts(clerk: TestClient, facts: Facts) {
  _ = clerk.send(changing_eves_facts(clerk, facts))
}

pub fn remove_eves_record(clerk: TestClient) {
  folder = clerk.send(Server.employees.one(id_of(clerk, "eve")))
  clerk.send(Server.employees.remove(folder.id, Seen.of(folder.details)))
}

// ## Asking, choosing and releasing

// Asks about all but the end date. The usual facts just meet both minimums.
pub fn form_about(name: Str) -> RequestForm {
  RequestForm {
    kind: :landlord,
    organization: "Harbor Lettings",
    employee_name: name,
    employee_email: address(name),
    purpose: "Lease of 12 Quay Street",
    topics: [:title, :start_date, :pay],
    latest_start: day("2021-06-14"),
    least_pay: usd("7,000"),
    period: :month,
  }
}

// Only the pay has a minimum.
pub fn all_four() -> RequestForm {
  RequestForm { ..form_about("eve"), topics: Topic.all, latest_start: none }
}

pub fn title_and_pay() -> RequestForm {
  RequestForm { ..form_about("eve"), topics: [:title, :pay] }
}

pub fn ask_about(outsider: TestClient, name: Str) -> Text {
  outsider.send(Server.asking.ask(form_about(name)))
}

pub fn preview_of(employee: TestClient, id: Str, topic: Topic) -> Preview {
  previews = employee.send(Server.consent.review(id)).previews
  previews.first_where(it => it.topic == topic) else panic("that wasn't asked")
}

pub fn allow(employee: TestClient, id: Str, topic: Topic, choice: Choice) {
  employee.send(Server.consent.choose(Seen.of(preview_of(employee, id, topic)), choice))
}

pub fn canceled_topics(employee: TestClient, id: Str) -> List<Topic> {
  previews = employee.send(Server.consent.review(id)).previews
  previews.filter(it => it.decision?.is_canceled == true).map(it => it.topic)
}

pub fn releasing(clerk: TestClient, id: Str) -> ExportCall<()> {
  Server.desk.release(Seen.of(clerk.send(Server.desk.one(id))))
}

pub fn turning_down(clerk: TestClient, id: Str) -> ExportCall<()> {
  Server.desk.turn_down(Seen.of(clerk.send(Server.desk.one(id))))
}

pub fn told(outsider: TestClient, id: Str) -> List<Answer>? {
  outsider.send(Server.asking.one(id)).letter.map(letter => letter.lines.map(it => it.answer))
}

pub fn words_told(outsider: TestClient, id: Str) -> List<Text>? {
  (try told(outsider, id)).map(answer => answer.written())
}

// ## Mail

// Returns the request that each mail to Eve links to. They all have to ask her to choose again.
pub fn told_to_choose_again(since: Checkpoint) -> List<Text> {
  sent = since.outgoing_calls("MAIL eve@example.com")
  expect sent.all(mail => mail.contains("Your consent was canceled, so please choose again."))
  sent.map(mail => mail.body.lines()[0].replace("https://app.example/about-me/", "")).sorted()
}

// Counts the reminders that have been mailed to anyone, once any that's due has had time to go.
pub fn count_reminders_mailed() -> Int {
  subject = "A request about your employment is still waiting for you"
  wait(10s)
  Checkpoint {}.outgoing_calls("MAIL").count(mail => mail.contains(subject))
}

// ## Scenes to start from

// Lou, a landlord, has asked about Eve, and `id` is his request's. The clerk is the first admin.
pub type Cast { pub clerk: TestClient, pub eve: TestClient, pub lou: TestClient, pub id: Text }

// It's a few seconds past 09:00 on March 1, and Eve has chosen nothing.
pub fn asked_about_eve(
  form: RequestForm = form_about("eve"),
  facts: Facts = usual_facts(),
) -> Cast {
  (clerk, lou) = (signed_in("admin"), joined("lou"))
  eve = hired(clerk, "eve", facts: facts)
  id = lou.send(Server.asking.ask(form))
  Cast { clerk, eve, lou, id }
}

// Eve allows her exact title, nothing about her start date, and a yes or no about her pay.
pub fn ready_for_release() -> Cast {
  cast = asked_about_eve()
  allow(cast.eve, cast.id, :title, :exact)
  allow(cast.eve, cast.id, :start_date, :nothing)
  allow(cast.eve, cast.id, :pay, :yes_or_no)
  cast
}

// Eve allows nothing about her title, a yes or no about her pay, and both exact dates.
pub fn leaving_on_march_2() -> Cast {
  cast = asked_about_eve(form: all_four(), facts: ending_on("2027-03-02"))
  allow(cast.eve, cast.id, :title, :nothing)
  allow(cast.eve, cast.id, :start_date, :exact)
  allow(cast.eve, cast.id, :pay, :yes_or_no)
  allow(cast.eve, cast.id, :end_date, :exact)
  cast
}

// Lou has asked only for Eve's pay, and she has allowed the exact value.
pub fn pay_allowed() -> Cast {
  cast = asked_about_eve(form: RequestForm { ..form_about("eve"), topics: [:pay], least_pay: none })
  allow(cast.eve, cast.id, :pay, :exact)
  cast
}

// Eve starts on March 10, and has allowed a yes or no to each question. She meets every minimum.
pub fn new_hire_asked(topics: List<Topic>) -> Cast {
  form = RequestForm {
    ..form_about("eve"),
    topics,
    expected_title: "Site Engineer",
    latest_start: day("2027-04-01"),
    least_pay: usd("80,000"),
    period: :year,
    earliest_end: day("2027-03-01"),
  }

  cast = asked_about_eve(form: form, facts: starting_on("2027-03-10"))
  for topic in topics { allow(cast.eve, cast.id, topic, :yes_or_no) }
  cast
}
