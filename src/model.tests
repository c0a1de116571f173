// Plays generated histories on the server and on a plain model of NOTES.md. Two outsiders have
// requests about Eve at once, so a choice or a change that reaches the wrong one is noticed.
import time { Date }
import server/scenarios { TestClient, kill, start, wait }
import ../share/answers { Choice }
import ../share/facts { Facts, Topic, day }
import ./asking { RequestForm }
import ./helpers {
  allow, change_eves_facts, count_reminders_mailed, disable, enable, form_about, hired, joined,
  releasing, signed_in, turning_down, with_pay, words_told,
}
import ./main { play }
import ./reminders

type Outsider = lou | mal
type Party = eve | sender(Outsider)

table Fact   | topic: Topic {
  title      | :title
  start_date | :start_date
  pay        | :pay
  end_date   | :end_date
}

table FirstDay | days_ahead: Int? {
  long_ago     | none
  today        | 0
  tomorrow     | 1
  in_two_days  | 2
}

table LastDay | days_ahead: Int? {
  cleared     | none
  yesterday   | -1
  today       | 0
  tomorrow    | 1
}

type Step =
  | ask(Outsider)
  | choose(Outsider, Fact, Choice)
  | change_title
  | change_pay
  | set_start_date(FirstDay)
  | set_end_date(LastDay)
  | next_day
  | three_days
  | remind(Outsider)
  | release(Outsider)
  | turn_down(Outsider)
  | withdraw(Outsider)
  | disable_or_enable(Party)
  | restart

// The model has only March, so no request expires.
type Steps = List<Step> where it.size <= 14 and it.count(step => step is :three_days) <= 6

// ## The model

// An outsider's latest request. A choice is kept as the words that Eve saw when she made it.
data Asked {
  is_open: Bool = false,
  allowed: List<Text?> = [none, none, none, none],
  told: List<Text>? = none,
  reminders: Int = 0,
  asked_or_reminded_on: Int = 0,
}

// The title and the pay each go back and forth between two values, and the first just meets what's
// asked. A date is a day of March, so February 28 is 0. With no first day, Eve started in 2021.
data Model {
  is_title_met: Bool = true,
  is_pay_met: Bool = true,
  first_day: Int? = none,
  last_day: Int? = none,
  today: Int = 1,
  requests: List<Asked> = [Asked {}, Asked {}],
  disabled: List<Party> = [],
  reminders_mailed: Int = 0,
}

fn Model.has_left(self) -> Bool { @last_day is some(last_day) and @today > last_day }

fn Model.expected_answer(self, fact: Fact, choice: Choice) -> Text {
  (is_met, value): (Bool, Text) = match (fact, @last_day) {
    (:title, _) => (@is_title_met, if @is_title_met { "Site Engineer" } else { "Engineer" })
    (:start_date, _) if @first_day is some(first_day) => (first_day <= 2, "March {first_day}, 2027")
    (:start_date, _) => (true, "June 14, 2021")
    (:pay, _) => (@is_pay_met, if @is_pay_met { "$84,000 a year" } else { "$83,999.99 a year" })
    (:end_date, none) => (true, "Open-ended")
    (:end_date, some(0)) => (false, "February 28, 2027")
    (:end_date, some(last_day)) => (last_day >= 2, "March {last_day}, 2027")
  }

  is_former = fact is :title | :pay and @has_left()
  word = if is_met and not is_former { "Yes" } else { "No" }
  match choice {
    :nothing => "No answer"
    :yes_or_no => word
    :exact if is_former => "No: Formerly {value}"
    :exact => "{word}: {value}"
  }
}

fn Model.cancel(edit self, fact: Fact) {
  for edit asked in @requests {
    if asked.allowed[Int(fact)] != "No answer" { asked.allowed[Int(fact)] = none }
  }
}

fn Model.set_dates(edit self, first_day: Int?, last_day: Int?) {
  if first_day != @first_day { @cancel(:start_date) }
  if last_day != @last_day { @cancel(:end_date) }
  (@first_day, @last_day) = (first_day, last_day)
}

// Nobody can save a last day that's before the first, so a step that would also resets the other.
fn are_in_order(first_day: Int?, last_day: Int?) -> Bool {
  first_day is not some(first) or last_day is not some(last) or first <= last
}

fn Model.is_signed_out(self, step: Step) -> Bool {
  match step {
    :ask(who) | :remind(who) | :withdraw(who) => @disabled.has(:sender(who))
    :choose(_, _, _) => @disabled.has(:eve)
    else => false
  }
}

// Returns false if the step should be refused.
fn Model.apply(edit self, step: Step) -> Bool {
  had_left = @has_left()
  match step {
    :ask(who) => {
      if @requests[Int(who)].is_open { return false }
      @requests[Int(who)] = Asked { is_open: true, asked_or_reminded_on: @today }
    }
    :choose(who, fact, choice) => {
      if not @requests[Int(who)].is_open { return false }
      @requests[Int(who)].allowed[Int(fact)] = @expected_answer(fact, choice)
    }
    :change_title => {
      @is_title_met = not @is_title_met
      @cancel(:title)
    }
    :change_pay => {
      @is_pay_met = not @is_pay_met
      @cancel(:pay)
    }
    :set_start_date(entered) => {
      first_day = entered.days_ahead.map(days => @today + days)
      @set_dates(first_day, if are_in_order(first_day, @last_day) { @last_day } else { none })
    }
    :set_end_date(entered) => {
      last_day = entered.days_ahead.map(days => @today + days)
      @set_dates(if are_in_order(@first_day, last_day) { @first_day } else { none }, last_day)
    }
    :next_day => @today += 1
    :three_days => @today += 3
    :remind(who) => {
      edit asked = @requests[Int(who)]
      if not asked.is_open or asked.reminders == 3 { return false }
      if @today - asked.asked_or_reminded_on < 3 { return false }
      asked.reminders += 1
      asked.asked_or_reminded_on = @today
      if asked.allowed.has(none) and not @disabled.has(:eve) { @reminders_mailed += 1 }
    }
    :release(who) => {
      if @disabled.has(:eve) or @disabled.has(:sender(who)) { return false }
      is_new_hire = @first_day is some(first_day) and @today < first_day
      edit asked = @requests[Int(who)]
      [some(title), some(start), some(pay), some(end)] = copy asked.allowed else return false
      tells_of_job = [title, pay, end].any(words => words != "No answer")
      if is_new_hire and tells_of_job and not start.contains("March") { return false }
      return asked.close([title, start, pay, end])
    }
    :turn_down(who) => return @requests[Int(who)].close(List.filled(4, Text("No answer")))
    :withdraw(who) => return @requests[Int(who)].close(none)
    :disable_or_enable(party) if @disabled.has(party) => @disabled.retain(it => it != party)
    :disable_or_enable(party) => @disabled.push(party)
    :restart => {}
  }

  if @has_left() != had_left {
    @cancel(:title)
    @cancel(:pay)
  }

  true
}

fn Asked.close(edit self, take response: List<Text>?) -> Bool {
  if not @is_open { return false }
  self = Asked { told: response }
  true
}

// ## The server

type Office {
  clerk: TestClient,
  eve: TestClient,
  outsiders: List<TestClient>,
  ids: List<Text> = ["", ""],
}

fn of_march(number: Int) -> Date {
  day("2027-02-28").plus_days(number) else panic("it's in 2027")
}

// `after` says which value each fact should have after this step, and who should be disabled.
fn Office.apply(edit self, step: Step, after: Model) {
  Model { is_title_met, is_pay_met, first_day, last_day, disabled, .. } = after
  match step {
    :ask(who) => {
      form = RequestForm {
        ..form_about("eve"),
        topics: Topic.all,
        expected_title: "site engineer",
        latest_start: day("2027-03-02"),
        earliest_end: day("2027-03-02"),
      }

      @ids[Int(who)] = @outsiders[Int(who)].send(Server.asking.ask(form))
    }
    :choose(who, fact, choice) => allow(@eve, @ids[Int(who)], fact.topic, choice)
    :change_title | :change_pay | :set_start_date(_) | :set_end_date(_) => change_eves_facts(
      @clerk,
      Facts {
        ..with_pay(if is_pay_met { "84,000" } else { "83,999.99" }),
        title: if is_title_met { "Site Engineer" } else { "Engineer" },
        start_date: first_day.map(of_march) else day("2021-06-14"),
        end_date: last_day.map(of_march),
      },
    )
    :next_day => wait(24h)
    :three_days => wait(72h)
    :remind(who) => @outsiders[Int(who)].send(Server.reminders.send(@ids[Int(who)]))
    :release(who) => @clerk.send(releasing(@clerk, @ids[Int(who)]))
    :turn_down(who) => @clerk.send(turning_down(@clerk, @ids[Int(who)]))
    :withdraw(who) => @outsiders[Int(who)].send(Server.asking.withdraw(@ids[Int(who)]))
    :disable_or_enable(:eve) if disabled.has(:eve) => disable(@clerk, "eve")
    :disable_or_enable(:eve) => @eve = enable(@clerk, "eve")
    :disable_or_enable(:sender(who)) if disabled.has(:sender(who)) => disable(@clerk, who.name)
    :disable_or_enable(:sender(who)) => @outsiders[Int(who)] = enable(@clerk, who.name)
    :restart => {
      kill()
      start([])
    }
  }
}

// Takes a step on both, and compares them.
fn Office.check(edit self, edit model: Model, step: Step) {
  if model.is_signed_out(step) {
    expect @apply(step, model) fails e and e.kind is :signed_out
  } else if model.apply(step) {
    @apply(step, model)
  } else {
    expect @apply(step, model) fails e and e.kind is :invalid
  }

  if step is :remind(_) { expect count_reminders_mailed() == model.reminders_mailed }
  for at, who in Outsider.all {
    if @ids[at].is_empty() or model.disabled.has(:sender(who)) { continue }
    expect words_told(@outsiders[at], @ids[at]) == model.requests[at].told
  }
}

test "outsiders are told what a plain model says" (
  first: Choice,
  second: Choice,
  first_day: FirstDay,
  last_day: LastDay,
  steps: Steps,
) with scenarios {
  set_time_limit(5m)

  // Every answer starts out chosen, and a release is tried at the end, or few runs would have one.
  opening: List<Step> = [
    :set_start_date(first_day), :set_end_date(last_day),
    :ask(:lou), :choose(:lou, :title, first), :choose(:lou, :pay, :yes_or_no),
    :ask(:mal), :choose(:mal, :title, :exact), :choose(:mal, :pay, second),
    :choose(:lou, :end_date, :nothing), :choose(:mal, :end_date, first),
    :choose(:lou, :start_date, second), :choose(:mal, :start_date, :exact),
  ]
  ending: List<Step> = [:release(:lou), :release(:mal)]

  play(() => {
    clerk = signed_in("admin")
    var office = Office {
      eve: hired(clerk, "eve"),
      clerk,
      outsiders: [joined("lou"), joined("mal")],
    }

    var model = Model {}
    for step in opening + steps + ending { office.check(edit model, step) }

    enabling = model.disabled.map(party => Step.disable_or_enable(party))
    for step in enabling + ending { office.check(edit model, step) }

    // Whatever is still open is waiting for Eve to choose or to start.
    for step in [Step.three_days, :remind(:lou), :remind(:mal)] { office.check(edit model, step) }
  })
}
