// The clerks' queue of open requests.
import extra/data_table { column }
import widgets/tabs
import ../../src/account
import ../../src/desk
import ../../src/waits { Stage }
import ./badges { title_of }
import ./letterhead_button { LetterheadButton }
import ./request_table { RequestTable, Row }
import ./shell { Shell }

table when_empty(stage: Stage) -> Str {
  :ready         => "There's nothing to release."
  :with_employee => "No request is waiting for an employee."
  :no_record     => "No request is waiting for a record."
  :on_hold       => "No open request has a disabled employee or sender."
}

view DeskScreen(edit stage: Stage = :ready) at "/desk" in Shell {
  live queue = await Server.desk.queue()
  live is_admin = await Server.account.is_admin()
  live shown = @queue.filter(case => case.stage == @stage)
  live columns = [
    column("name", "About", also_shows: ["email", "id"]),
    column("company", "Asked by", also_shows: ["asker"]),
    column("topics", "Questions", sortable: false, cell_class: "wide-only"),
    column("asked_at", "Asked"),
  ]

  <title>"Desk"</title>
  <header>
    <hgroup><h1>"Desk"</h1><p>"Open requests, with the oldest first."</p></hgroup>
    if @is_admin { <LetterheadButton/> }
  </header>
  <tabs.Tabs
    id="stages"
    aria-label="Stages"
    items={Stage.all}
    selected={@stage}
    on.select={@stage = value}
  >
    view label(each_stage) {
      "{title_of(each_stage)} ({@queue.count(case => case.stage == each_stage)})"
    }
  </tabs.Tabs>
  <tabs.Panel id="stages">
    if @shown.is_empty() {
      <p class="empty">{when_empty(@stage)}</p>
    } else {
      <RequestTable
        key={@stage}
        rows={@shown.map(case => Row(case.id, case.inquiry, case.status))}
        columns={@columns}
        section="desk"
        label="Open requests"
      />
    }
  </tabs.Panel>
}
