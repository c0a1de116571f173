// What an open request is waiting for. The desk's tabs, the counts, the release and the screens all
// take the answer from here.
import time { Date }
import ./holds { Hold }
import ./record { Record }
import ./response { DraftLine }

// If a request waits for several of these, the earliest in this list is the one that counts.
pub type Awaited = enabled_accounts | record | choices(left: Int) | start_date | clerk

// `until` is a new hire's start date, if the draft has to wait for it. That's worth saying even
// while something else comes first.
pub data Wait { first: Awaited, until: Date? }

// `record` is none if the request is about someone who doesn't work here.
pub fn find(draft: [DraftLine], record: Record?, hold: Hold?, now: Moment) -> Wait {
  (left, until) = (answers_left(draft), start_date_awaited(draft, record, now))
  if hold is not none { return Wait { first: :enabled_accounts, until } }
  if record is none { return Wait { first: :record, until } }
  if left > 0 { return Wait { first: :choices(left), until } }
  Wait { first: if until is none { :clerk } else { :start_date }, until }
}

// An answer whose consent was canceled is left to choose again.
pub fn answers_left(draft: [DraftLine]) -> Int {
  claim (result == 0) == draft.all(it => it.progress is :chosen)

  draft.count(it => it.progress is not :chosen)
}

// Until a new hire's first day begins in UTC, any other answer would pass for one about a job that
// they have, unless it comes with that date.
pub fn start_date_awaited(draft: [DraftLine], record: Record?, now: Moment) -> Date? {
  start_date = (try record).facts.start_date
  if now >= start_date.start_of_day() { return none }

  tells_of_job =
    draft.any(it => it.line.topic is not :start_date and not it.line.answer.is_silent())
  gives_start = draft.any(it => it.line.topic is :start_date and it.line.answer.value is not none)
  if tells_of_job and not gives_start { start_date } else { none }
}

// The desk's tabs.
pub type Stage = ready | with_employee | no_record | on_hold

pub table Awaited.stage(self) -> Stage {
  :enabled_accounts          => :on_hold
  :record                    => :no_record
  :choices(_) or :start_date => :with_employee
  :clerk                     => :ready
}
