// The badge that says where a request stands. Once it's closed, everyone reads the same word. While
// it's open, each reader has their own.
import ../../src/consent { Review }
import ../../src/desk { Case }
import ../../src/request { Status }
import ../../src/waits { Stage }

// Its children are the badge for an open request.
view StatusBadge(status: Status, children: view()) {
  match status {
    :open => children()
    :released => <span class="badge success">"Released"</span>
    :withdrawn => <span class="badge">"Withdrawn"</span>
    :expired => <span class="badge">"Expired"</span>
  }
}

pub view OutsiderBadge(status: Status) {
  <StatusBadge status={status}><span class="badge warning">"Waiting"</span></StatusBadge>
}

pub view EmployeeBadge(review: Review) {
  <StatusBadge status={review.status}>
    match review.waits_for {
      :choices(left) => <span class="badge warning">
        "{left.with_noun("answer", "answers")} to choose"
      </span>
      :start_date => <span class="badge warning">"Waiting until you start"</span>
      else => <span class="badge primary">"With the clerk"</span>
    }
  </StatusBadge>
}

pub view ClerkBadge(case: Case) {
  <StatusBadge status={case.status}>
    <span class="badge" class.primary={case.stage is :ready}>{title_of(case.stage)}</span>
  </StatusBadge>
}

pub table title_of(stage: Stage) -> Str {
  :ready         => "Ready to release"
  :with_employee => "With the employee"
  :no_record     => "No record"
  :on_hold       => "On hold"
}
