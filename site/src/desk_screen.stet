// The clerks' queue of open requests.
import fields
import locale
import extra/data_table { DataTable, column }
import widgets/tabs
import ../../src/account
import ../../src/desk { Case }
import ../../src/waits { Stage }
import ./inquiry { topics_of }
import ./letterhead_button { LetterheadButton }
import ./shell { Shell }

table title_of(stage: Stage) -> Str {
  :ready         => "Ready to release"
  :with_employee => "With the employee"
  :no_record     => "No record"
  :on_hold       => "On hold"
}

table when_empty(stage: Stage) -> Str {
  :ready         => "There's nothing to release."
  :with_employee => "No request is waiting for an employee."
  :no_record     => "No request is waiting for a record."
  :on_hold       => "No open request has a disabled employee or sender."
}

view DeskScreen(edit stage: Stage = :ready) at "/desk" in Shell {
  live queue = await Server.desk.queue()
  live is_admin = await Server.account.is_admin()
  live shown = @queue.filter(case => case.stage == @stage)

  <title>"Desk"</title>
  <header>
    <hgroup><h1>"Desk"</h1><p>"Open requests, with the oldest first."</p></hgroup>
    if @is_admin { <LetterheadButton/> }
  </header>
  <tabs.Tabs
    id="stages"
    aria-label="Stages"
    items={Stage.all}
    selected={@stage}
    on.select={@stage = value}
  >
    view label(each_stage) {
      "{title_of(each_stage)} ({@queue.count(case => case.stage == each_stage)})"
    }
  </tabs.Tabs>
  <tabs.Panel id="stages">
    if @shown.is_empty() {
      <p class="empty">{when_empty(@stage)}</p>
    } else {
      <CaseTable key={@stage} cases={@shown}/>
    }
  </tabs.Panel>
}

data Row {
  id: Text,
  name: Text,
  email: Text,
  company: Text,
  asker: Text,
  topics: Text,
  asked_at: Moment,
}

Row is fields.Fields

fn Row.new(case: Case) -> Row {
  inquiry = case.inquiry
  Row {
    id: case.id,
    name: inquiry.employee_name,
    email: inquiry.employee_email,
    company: inquiry.asker.organization,
    asker: inquiry.asker.email,
    topics: topics_of(inquiry),
    asked_at: inquiry.asked_at,
  }
}

view CaseTable(cases: List<Case>) {
  live columns = [
    column("name", "About", also_shows: ["email", "id"]),
    column("company", "Asked by", also_shows: ["asker"]),
    column("topics", "Questions", sortable: false, cell_class: "wide-only"),
    column("asked_at", "Asked"),
  ]
  live table = data_table.table(cases.map(case => Row(case)), row => row.id, @columns)

  <DataTable table={@table} label="Open requests">
    view cell(row, field) {
      match field {
        "name" => {
          <a class="row-link" href="/desk/{row.id}">{row.name}</a>
          <small class="under">{row.email}</small>
        }
        "company" => {
          "{row.company}"
          <small class="under">{row.asker}</small>
        }
        "asked_at" => "{locale.moment_date(row.asked_at)}"
        else => "{@table.cell_text(row, field)}"
      }
    }
  </DataTable>
}

pub view CaseBadge(case: Case) {
  match case.status {
    :open => <span class="badge" class.primary={case.stage is :ready}>{title_of(case.stage)}</span>
    :released => <span class="badge success">"Released"</span>
    :withdrawn => <span class="badge">"Withdrawn"</span>
    :expired => <span class="badge">"Expired"</span>
  }
}
