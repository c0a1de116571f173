// An outsider's own requests, as a list and one at a time.
import fields
import icons { Icon }
import locale
import extra/data_table { DataTable, column }
import widgets/dialog
import ../../src/asking { OwnRequest }
import ../../src/reminders
import ../../src/request { Status }
import ./inquiry { InquiryDetails, topics_of }
import ./paper { LetterCopy, PrintButton }
import ./shell { Shell }
import ./welcome { HowItWorks }

data Row { id: Text, name: Text, email: Text, topics: Text, asked_at: Moment, status: Status }

Row is fields.Fields

fn Row.new(request: OwnRequest) -> Row {
  OwnRequest { id, inquiry, status, .. } = request
  Row {
    id,
    name: inquiry.employee_name,
    email: inquiry.employee_email,
    topics: topics_of(inquiry),
    asked_at: inquiry.asked_at,
    status,
  }
}

view RequestsScreen() at "/requests" in Shell {
  live requests = await Server.asking.list()

  <title>"My requests"</title>
  <header>
    <hgroup><h1>"My requests"</h1><p>"What you've asked, and what you were told."</p></hgroup>
    <a class="button primary" href="/ask"><Icon name={icons.plus}/>"Ask about an employee"</a>
  </header>
  if @requests.is_empty() {
    <HowItWorks/>
  } else {
    <RequestTable rows={@requests.map(it => Row(it))}/>
  }
}

view RequestTable(rows: List<Row>) {
  live columns = [
    column("name", "About", also_shows: ["email", "id"]),
    column("topics", "Questions", sortable: false),
    column("asked_at", "Asked"),
    column("status", "Status"),
  ]
  live table = data_table.table(rows, row => row.id, @columns)

  <DataTable table={@table} label="My requests">
    view cell(row, field) {
      match field {
        "name" => {
          <a class="row-link" href="/requests/{row.id}">{row.name}</a>
          <small class="under">{row.email}</small>
        }
        "asked_at" => "{locale.moment_date(row.asked_at)}"
        "status" => <StatusBadge status={row.status}/>
        else => "{@table.cell_text(row, field)}"
      }
    }
  </DataTable>
}

view StatusBadge(status: Status) {
  match status {
    :open => <span class="badge warning">"Waiting"</span>
    :released => <span class="badge success">"Released"</span>
    :withdrawn => <span class="badge">"Withdrawn"</span>
    :expired => <span class="badge">"Expired"</span>
  }
}

view RequestScreen(id: Text) at "/requests/{id}" in Shell {
  live request = await Server.asking.one(id)
  live asked = @request.inquiry

  <title>"About {@asked.employee_name}"</title>
  <header class="screen-only">
    <hgroup><h1>"About {@asked.employee_name}"</h1><p>{@asked.purpose}</p></hgroup>
    if @request.letter is none { <StatusBadge status={@request.status}/> } else { <PrintButton/> }
  </header>
  <InquiryDetails
    id={id}
    inquiry={@asked}
    is_open={@request.status is :open}
    last_reminder={@request.last_reminder}
  />
  if @request.letter is some(letter) {
    <LetterCopy id={id} inquiry={@asked} letter={letter}/>
  } else {
    <Unanswered request={@request}/>
  }
}

view Unanswered(request: OwnRequest) {
  <h2>"You asked"</h2>
  <ul class="list">
    for question in request.inquiry.questions key question.topic() { <li>{question.written()}</li> }
  </ul>
  if request.status is :open {
    <p class="muted">
      "The employee chooses what each answer says, and then a clerk releases the response. We'll email you when it's here."
    </p>
    <Reminding request={request}/>
    <div>
      <button
        on.click={
          if await dialog.confirm(
            "Withdraw this request?",
            detail: "You won't get a response to it.",
            accept: "Withdraw",
            is_destructive: true,
          ) {
            await Server.asking.withdraw(request.id)
          }
        }
      >
        "Withdraw the request"
      </button>
    </div>
  } else {
    <p class="muted">
      "This request closed without a response. You can " <a href="/ask">"ask again"</a> "."
    </p>
  }
}

view Reminding(request: OwnRequest) {
  hint: Text = match request.next_reminder {
    :ready => "It's mailed only if they have an answer left to choose."
    :not_before(due) if due < request.inquiry.expires_at =>
      "You can send one from {locale.date_time(due)}."
    :not_before(_) => "This request expires before you can send another."
    :used_up => return
  }

  <div class="row">
    <button
      disabled={request.next_reminder is not :ready}
      aria-description={hint}
      on.click={await Server.reminders.send(request.id)}
    >
      <Icon name={icons.bell}/>"Send a reminder"
    </button>
    <small class="muted">{hint}</small>
  </div>
}
