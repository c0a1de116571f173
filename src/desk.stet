// The clerks' side of the desk, where they check each response and release it.
import calls { Seen }
import time { Date }
import server/backend { Now, Staff, Tx, User }
import server/members { Members }
import server/private_rows { Private }
import ../share/answers { Line }
import ../share/questions { Question }
import ../share/spelling
import ./access
import ./account
import ./holds { Hold }
import ./notices
import ./record { Record }
import ./request { Inquiry, Request, Status }
import ./response { DraftLine, Letter }
import ./rules
import ./state { State, read_with_accounts, were_read }
import ./waits { Awaited, Stage }

// The employee whose address a request names. If the request gives another name, an applicant may
// be passing off a friend's job as their own.
pub data Match { id: Text, name: Text, has_same_name: Bool, has_left: Bool }

fn Match.new(employee: access.Employee, inquiry: Inquiry, now: Moment) -> Match {
  name = employee.record.name
  has_same_name = spelling.key(name) == spelling.key(inquiry.employee_name)
  Match { id: employee.id, name, has_same_name, has_left: employee.record.facts.has_left(now) }
}

// `stage`, `waits_for` and `waits_until` come from waits.stet, and count only while it's open.
// `refusal` says why this clerk may not release it, if they may not.
pub data Case {
  key id: Text,
  inquiry: Inquiry,
  status: Status,
  stage: Stage,
  hold: Hold?,
  employee: Match?,
  draft: List<DraftLine>,
  waits_for: Awaited,
  waits_until: Date?,
  refusal: Text?,
}

fn Case.new(
  db: State,
  accounts: Members,
  staff: Staff,
  id: Str,
  request: Request,
  now: Moment,
) -> Case {
  employee = access.employee_asked_about(db, User.of_staff(staff), request)
  draft = response.draft(id, request.inquiry.questions, employee?.record, now)
  hold = holds.find(accounts, employee?.id, request)
  wait = waits.find(draft, employee?.record, hold, now)
  Case {
    id,
    inquiry: request.inquiry,
    status: db.status(id, request, now),
    stage: wait.first.stage(),
    hold,
    employee: employee.map(it => Match(it, request.inquiry, now)),
    draft,
    waits_for: wait.first,
    waits_until: wait.until,
    refusal: access.release_refusal(db, accounts, staff.id, request),
  }
}

// The open requests, oldest first.
export query queue(staff: Staff, call: backend.Request, now: Now) -> List<Case> {
  read_with_accounts(call, (db, accounts) => {
    access.open_requests(db, User.of_staff(staff), now)
      .map(((id, request)) => Case(db, accounts, staff, id, request, now))
  })
}

// Every request about one employee, newest first.
export query about(staff: Staff, call: backend.Request, now: Now, employee_id: Text) -> List<Case> {
  read_with_accounts(call, (db, accounts) => {
    access.requests_about(db, access.employee(db, staff, employee_id))
      .map(((id, request)) => Case(db, accounts, staff, id, request, now))
  })
}

export query one(staff: Staff, call: backend.Request, now: Now, id: Text) -> Case {
  // It sends just what `case_for` gives this clerk, so accepted.stet's proof of that covers it.
  claim before case_for(db, accounts, clerk, asked_id, at) {
    were_read(db, accounts) and identical(clerk, staff) and asked_id == id and at == now
  }

  claim if succeeds {
    any case_for returned reply { identical(reply, result) }
  }

  claim if fails calls.CallError(sent) {
    any case_for failed refusal { identical(refusal, sent) }
  }

  claim if fails sent {
    any read_with_accounts<Case> failed failure { identical(failure, sent) }
  }

  read_with_accounts(call, (db, accounts) => case_for(db, accounts, staff, id, now))
}

pub fn case_for(db: State, accounts: Members, staff: Staff, id: Str, now: Moment) -> Case {
  Case(db, accounts, staff, id, access.any_request(db, staff, id), now)
}

export query sent_letter(staff: Staff, db: State, id: Text) -> Letter? {
  access.letter(db, User.of_staff(staff), id)
}

// This isn't part of the Case, or a reminder would stop a release as if the response had changed.
export query last_reminder(staff: Staff, db: State, id: Text) -> Moment? {
  access.any_request(db, staff, id).last_reminder()
}

export mutation release(staff: Staff, edit db: State, edit tx: Tx, seen: Seen<Case>) {
  // It sends the draft that the clerk saw. The rules alone would also let it send silence.
  claim if succeeds {
    saved_lines(db, seen.value.id) is some(lines) and lines == seen.value.draft.map(it => it.line)
  }

  // That draft has the employee's choice for every question, even if each of them is silence.
  claim if succeeds {
    db.requests.row(seen.value.id) is some(asked)
      and saved_lines(db, seen.value.id) is some(lines)
      and rules.has_every_choice(
        lines,
        seen.value.id,
        asked.inquiry.questions,
        access.employee_asked_about(db, User.of_staff(staff), asked)?.record,
        tx.now,
      )
  }

  // The rules let silence through a hold, but that's only for turning a request down.
  claim if succeeds {
    db.requests.row(seen.value.id) is some(asked)
      and db.records.row(asked.inquiry.employee_email) is some(record)
      and (old tx).members.get(record.owner)?.disabled != true
      and (old tx).members.get(asked.asker_id)?.disabled != true
  }

  (request, case) = checked_case(db, staff, tx, seen)
  match case.waits_for {
    :enabled_accounts => fail calls.invalid("This request is on hold while an account is disabled.")
    :record | :choices(_) => fail calls.invalid("The employee hasn't chosen every answer yet.")
    :start_date => fail calls.invalid(
      "The employee hasn't started yet, and this response doesn't give their exact start date."
    )
    :clerk => {}
  }

  // These steps show that the draft meets the store's rules, which open the record for themselves.
  spec record = access.employee_asked_about(db, User.of_staff(staff), request)?.record
  prove db.records.row(request.inquiry.employee_email) is some(stored)
    and identical(stored.read(private_rows.read_as(stored.owner)), record)
  spec drafted = case.draft.map(it => it.line)
  prove rules.is_allowed(drafted, case.id, request.inquiry.questions, record, tx.now)
  prove rules.has_every_choice(drafted, case.id, request.inquiry.questions, record, tx.now)
  proof ready_draft_gives_start(case.id, request.inquiry.questions, record, tx.now)
  send(edit db, edit tx, case.id, request, case.draft.map(it => it.line))
}

proof fn ready_draft_gives_start(id: Str, questions: [Question], found: Record?, now: Moment) {
  spec draft = response.draft(id, questions, found, now)

  require waits.start_date_awaited(draft, found, now) is none

  claim if found is some(record) and now < record.facts.start_date.start_of_day() {
    rules.tells_of_job_only_with_start(draft.map(it => it.line), record.facts.start_date)
  }
}

// To the outsider, this looks just as if the employee had allowed nothing.
export mutation turn_down(staff: Staff, edit db: State, edit tx: Tx, seen: Seen<Case>) {
  claim if succeeds {
    saved_lines(db, seen.value.id) is some(lines)
      and every line in lines { line.answer.value is none and line.answer.is_met is none }
  }

  (request, case) = checked_case(db, staff, tx, seen)
  send(edit db, edit tx, case.id, request, request.inquiry.questions.map(response.silent_line))
}

spec fn saved_lines(db: State, id: Str) -> List<Line>? {
  stored = try db.letters.row(id)
  stored.read(private_rows.read_as(stored.owner))?.lines
}

// Refuses unless the request is open, this clerk may answer it, and it's still as they saw it.
fn checked_case(db: State, staff: Staff, tx: Tx, seen: Seen<Case>) -> (Request, Case) {
  claim if succeeds { result.1 == seen.value }

  id = seen.value.id
  request = access.any_request(db, staff, id)
  access.check_may_release(db, tx, request)
  db.check_is_open(id, request, tx.now)

  case = Case(db, tx.members, staff, id, request, tx.now)
  seen.check_unchanged(case, "This response has changed since you saw it, so it wasn't sent.")
  (request, case)
}

fn send(edit db: State, edit tx: Tx, id: Str, request: Request, take lines: List<Line>) {
  claim identical(saved_lines(db, id), some(old lines))
  claim identical(db.records, old db.records) and identical(db.requests, old db.requests)
  claim db.letters.differs_only_at(old db.letters, id) and tx.now == old tx.now

  letter = Letter {
    employer: db.employer,
    released_at: tx.now,
    clerk_name: account.name_of(db, tx.user_id),
    lines,
  }

  db.letters.insert(id, Private(request.asker_id, letter))
  notices.add(edit tx, :released, id)
}
