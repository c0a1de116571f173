// An outsider's own requests, as a list and one at a time.
import icons { Icon }
import locale
import extra/data_table { column }
import widgets/dialog
import ../../src/asking { OwnRequest }
import ../../src/reminders
import ./badges { OutsiderBadge }
import ./inquiry { InquiryDetails }
import ./paper { LetterCopy, PrintButton }
import ./request_table { RequestTable, Row }
import ./shell { Shell }
import ./welcome { HowItWorks }

view RequestsScreen() at "/requests" in Shell {
  live requests = await Server.asking.list()
  live columns = [
    column("name", "About", also_shows: ["email", "id"]),
    column("topics", "Questions", sortable: false),
    column("asked_at", "Asked"),
    column("status", "Status"),
  ]

  <title>"My requests"</title>
  <header>
    <hgroup><h1>"My requests"</h1><p>"What you've asked, and what you were told."</p></hgroup>
    <a class="button primary" href="/ask"><Icon name={icons.plus}/>"Ask about an employee"</a>
  </header>
  if @requests.is_empty() {
    <HowItWorks/>
  } else {
    <RequestTable
      rows={@requests.map(it => Row(it.id, it.inquiry, it.status))}
      columns={@columns}
      section="requests"
      label="My requests"
    />
  }
}

view RequestScreen(id: Text) at "/requests/{id}" in Shell {
  live request = await Server.asking.one(id)
  live asked = @request.inquiry

  <title>"About {@asked.employee_name}"</title>
  <header class="screen-only">
    <hgroup><h1>"About {@asked.employee_name}"</h1><p>{@asked.purpose}</p></hgroup>
    if @request.letter is none { <OutsiderBadge status={@request.status}/> } else { <PrintButton/> }
  </header>
  <InquiryDetails
    id={id}
    inquiry={@asked}
    is_open={@request.status is :open}
    last_reminder={@request.last_reminder}
  />
  if @request.letter is some(letter) {
    <LetterCopy id={id} inquiry={@asked} letter={letter}/>
  } else {
    <Unanswered request={@request}/>
  }
}

view Unanswered(request: OwnRequest) {
  <h2>"You asked"</h2>
  <ul class="list">
    for question in request.inquiry.questions key question.topic() { <li>{question.written()}</li> }
  </ul>
  if request.status is :open {
    <p class="muted">
      "The employee chooses what each answer says, and then a clerk releases the response. We'll email you when it's here."
    </p>
    <Reminding request={request}/>
    <div>
      <button
        on.click={
          if await dialog.confirm(
            "Withdraw this request?",
            detail: "You won't get a response to it.",
            accept: "Withdraw",
            is_destructive: true,
          ) {
            await Server.asking.withdraw(request.id)
          }
        }
      >
        "Withdraw the request"
      </button>
    </div>
  } else {
    <p class="muted">
      "This request closed without a response. You can " <a href="/ask">"ask again"</a> "."
    </p>
  }
}

view Reminding(request: OwnRequest) {
  hint: Text = match request.next_reminder {
    :ready => "It's mailed only if they have an answer left to choose."
    :not_before(due) if due < request.inquiry.expires_at =>
      "You can send one from {locale.date_time(due)}."
    :not_before(_) => "This request expires before you can send another."
    :used_up => return
  }

  <div class="row">
    <button
      disabled={request.next_reminder is not :ready}
      aria-description={hint}
      on.click={await Server.reminders.send(request.id)}
    >
      <Icon name={icons.bell}/>"Send a reminder"
    </button>
    <small class="muted">{hint}</small>
  </div>
}
