// Plays generated histories on the server and on a plain model of NOTES.md. Two outsiders have
// requests about Eve at once, so a choice or a change that reaches the wrong one is noticed.
import server/scenarios { TestClient, kill, start }
import ../share/answers { Choice }
import ../share/facts { Facts, Topic }
import ./account { joined, signed_in }
import ./asking { RequestForm, form_about }
import ./consent { allow }
import ./desk { releasing, told, turning_down }
import ./employees { change_eves_facts, hired, with_pay }
import ./main { play }
import ./people { disable, enable }

type Outsider = lou | mal
type Party = eve | sender(Outsider)

table Fact | topic: Topic {
  title    | :title
  pay      | :pay
}

type Step =
  | ask(Outsider)
  | choose(Outsider, Fact, Choice)
  | change(Fact)
  | release(Outsider)
  | turn_down(Outsider)
  | withdraw(Outsider)
  | disable_or_enable(Party)
  | restart

type Steps = List<Step> where it.size <= 14

// ## The model

// Each fact goes back and forth between two values. The first just meets what's asked.
table expected_answer(choice: Choice, fact: Fact, is_met: Bool) -> Str {
  :nothing   | _      | _     => "No answer"
  :yes_or_no | _      | true  => "Yes"
  :yes_or_no | _      | false => "No"
  :exact     | :title | true  => "Yes: Site Engineer"
  :exact     | :title | false => "No: Engineer"
  :exact     | :pay   | true  => "Yes: $84,000 a year"
  :exact     | :pay   | false => "No: $83,999.99 a year"
}

// An outsider's latest request. A choice is kept as the words that Eve saw when she made it.
data Asked { is_open: Bool = false, allowed: List<Text?> = [none, none], told: List<Text>? = none }

data Model {
  is_met: List<Bool> = [true, true],
  requests: List<Asked> = [Asked {}, Asked {}],
  disabled: List<Party> = [],
}

fn Model.is_signed_out(self, step: Step) -> Bool {
  match step {
    :ask(who) | :withdraw(who) => @disabled.has(:sender(who))
    :choose(_, _, _) => @disabled.has(:eve)
    else => false
  }
}

// Returns false if the step should be refused.
fn Model.apply(edit self, step: Step) -> Bool {
  match step {
    :ask(who) => {
      if @requests[Int(who)].is_open { return false }
      @requests[Int(who)] = Asked { is_open: true }
    }
    :choose(who, fact, choice) => {
      edit asked = @requests[Int(who)]
      if not asked.is_open { return false }
      asked.allowed[Int(fact)] = Text(expected_answer(choice, fact, @is_met[Int(fact)]))
    }
    :change(fact) => {
      @is_met[Int(fact)] = not @is_met[Int(fact)]
      for edit asked in @requests {
        if asked.allowed[Int(fact)] != "No answer" { asked.allowed[Int(fact)] = none }
      }
    }
    :release(who) => {
      if @disabled.has(:eve) or @disabled.has(:sender(who)) { return false }
      edit asked = @requests[Int(who)]
      [some(title), some(pay)] = copy asked.allowed else return false
      return asked.close([title, pay])
    }
    :turn_down(who) => return @requests[Int(who)].close(["No answer", "No answer"])
    :withdraw(who) => return @requests[Int(who)].close(none)
    :disable_or_enable(party) if @disabled.has(party) => @disabled.retain(it => it != party)
    :disable_or_enable(party) => @disabled.push(party)
    :restart => {}
  }

  true
}

fn Asked.close(edit self, take response: List<Text>?) -> Bool {
  if not @is_open { return false }
  self = Asked { told: response }
  true
}

// ## The server

type Office {
  clerk: TestClient,
  eve: TestClient,
  outsiders: List<TestClient>,
  ids: List<Text> = ["", ""],
}

// `after` says which value each fact should have after this step, and who should be disabled.
fn Office.apply(edit self, step: Step, after: Model) {
  Model { is_met, disabled, .. } = after
  match step {
    :ask(who) => {
      form = RequestForm {
        ..form_about("eve"),
        topics: [:title, :pay],
        expected_title: "site engineer",
      }

      @ids[Int(who)] = @outsiders[Int(who)].send(Server.asking.ask(form))
    }
    :choose(who, fact, choice) => allow(@eve, @ids[Int(who)], fact.topic, choice)
    :change(_) => change_eves_facts(@clerk, Facts {
      ..with_pay(if is_met[Int(Fact.pay)] { "84,000" } else { "83,999.99" }),
      title: if is_met[Int(Fact.title)] { "Site Engineer" } else { "Engineer" },
    })
    :release(who) => @clerk.send(releasing(@clerk, @ids[Int(who)]))
    :turn_down(who) => @clerk.send(turning_down(@clerk, @ids[Int(who)]))
    :withdraw(who) => @outsiders[Int(who)].send(Server.asking.withdraw(@ids[Int(who)]))
    :disable_or_enable(:eve) if disabled.has(:eve) => disable(@clerk, "eve")
    :disable_or_enable(:eve) => @eve = enable(@clerk, "eve")
    :disable_or_enable(:sender(who)) if disabled.has(:sender(who)) => disable(@clerk, who.name)
    :disable_or_enable(:sender(who)) => @outsiders[Int(who)] = enable(@clerk, who.name)
    :restart => {
      kill()
      start([])
    }
  }
}

// Takes a step on both, and compares them.
fn Office.check(edit self, edit model: Model, step: Step) {
  if model.is_signed_out(step) {
    expect @apply(step, model) fails e and e.kind is :signed_out
  } else if model.apply(step) {
    @apply(step, model)
  } else {
    expect @apply(step, model) fails e and e.kind is :invalid
  }

  for at, who in Outsider.all {
    if @ids[at].is_empty() or model.disabled.has(:sender(who)) { continue }
    response = told(@outsiders[at], @ids[at]).map(all => all.map(answer => answer.written()))
    expect response == model.requests[at].told
  }
}

test "outsiders are told what a plain model says" (first: Choice, second: Choice, steps: Steps)
    with scenarios {
  set_time_limit(5m)

  // Both responses start out ready, and a release is tried at the end, or few runs would have one.
  opening: List<Step> = [
    :ask(:lou), :choose(:lou, :title, first), :choose(:lou, :pay, :yes_or_no),
    :ask(:mal), :choose(:mal, :title, :exact), :choose(:mal, :pay, second),
  ]
  ending: List<Step> = [:release(:lou), :release(:mal)]

  play(() => {
    clerk = signed_in("admin")
    var office = Office {
      eve: hired(clerk, "eve"),
      clerk,
      outsiders: [joined("lou"), joined("mal")],
    }

    var model = Model {}
    for step in opening + steps + ending { office.check(edit model, step) }

    enabling = model.disabled.map(party => Step.disable_or_enable(party))
    for step in enabling + ending { office.check(edit model, step) }
  })
}
