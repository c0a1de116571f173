// Where a clerk checks one response, and releases it or turns the request down.
import calls
import icons { Icon }
import widgets/dialog
import ../../share/facts { written_date }
import ../../src/desk { Case }
import ./badges { ClerkBadge }
import ./inquiry { InquiryDetails, LookAlikeWarning }
import ./paper { DraftCopy, LetterCopy, PrintButton }
import ./shell { Shell }

view CaseScreen(id: Text) at "/desk/{id}" in Shell {
  live case = await Server.desk.one(id)
  live sent = await Server.desk.sent_letter(id)
  live last_reminder = await Server.desk.last_reminder(id)
  live asked = @case.inquiry
  live heading = "{@asked.asker.organization} asked about {@asked.employee_name}"

  <title>{@heading}</title>
  <header class="screen-only">
    <hgroup><h1>{@heading}</h1><p>{@asked.purpose}</p></hgroup>
    if @sent is none { <ClerkBadge case={@case}/> } else { <PrintButton/> }
  </header>
  <InquiryDetails
    id={id}
    inquiry={@asked}
    is_open={@case.status is :open}
    last_reminder={@last_reminder}
  />
  if @case.employee is some(employee) and employee.has_left {
    <div class="alert screen-only">"{employee.name} has left, and no longer works here."</div>
  }
  if @sent is some(letter) {
    <LetterCopy id={id} inquiry={@asked} letter={letter}/>
  } else if @case.status is :open {
    <div class="beside-paper">
      <DraftCopy id={id} inquiry={@asked} lines={@case.draft}/>
      <aside class="stack">
        <h2>"Before you release"</h2>
        <Checks case={@case}/>
        if @case.refusal is some(reason) {
          <p class="alert">{reason}</p>
        } else {
          <Buttons case={@case}/>
        }
      </aside>
    </div>
  } else if @case.status is not :released {
    <p class="empty">"This request closed without a response, so they were told nothing."</p>
  }
}

view Checks(case: Case) {
  inquiry = case.inquiry

  if case.hold?.is_sender_disabled == true {
    <HoldNotice name={inquiry.asker.name} party="sender"/>
  }
  <LookAlikeWarning email={inquiry.asker.email}/>
  if case.employee is some(employee) {
    if case.hold?.is_employee_disabled == true {
      <HoldNotice name={employee.name} party="employee"/>
    }
    if not employee.has_same_name {
      <p class="alert warning">
        "They asked about {inquiry.employee_name}, but that address belongs to {employee.name}. Make sure that it's the same person."
      </p>
    }
    <p>
      "The answers come from "
      <a href="/employees/{employee.id}">"{employee.name}'s record"</a>
      ". Check that it's current, and that {inquiry.asker.email} belongs to {inquiry.asker.organization}."
    </p>
    if case.waits_until is some(start_date) {
      <p class="alert warning">
        "{employee.name} doesn't start until {written_date(start_date)}. Before then, an answer about their job title, pay or end date can be released only with their exact start date, and this response doesn't give it."
      </p>
    }
    if case.waits_for is :choices(_) {
      <p class="muted">"You can release this once they've chosen every answer."</p>
    }
  } else {
    <p>
      "No record has the address {inquiry.employee_email}."
      if case.refusal is none {
        " If they work here, "
        <a href="/employees">"add their record"</a>
        ", and the request will reach them. If not, turn it down."
      }
    </p>
  }
}

view HoldNotice(name: Str, party: Str) {
  <p class="alert warning">
    "{name}'s account is disabled. They're the {party}, so this is on hold until they're enabled."
  </p>
}

view Buttons(case: Case) {
  live deciding = calls.deciding_on(case)

  <div class="row">
    <button
      class="primary"
      disabled={case.stage is not :ready}
      on.click={
        if await dialog.confirm(
          "Release this to {case.inquiry.asker.email}?",
          detail: "It can't be changed or taken back.",
          accept: "Release",
        ) {
          await Server.desk.release(@deciding.seen)
        }
      }
    >
      <Icon name={icons.stamp}/>"Release the response"
    </button>
    <button
      on.click={
        if await dialog.confirm(
          "Turn this request down?",
          detail: "They'll read “No answer” for every question, and won't be told why.",
          accept: "Send no answers",
          is_destructive: true,
        ) {
          await Server.desk.turn_down(@deciding.seen)
        }
      }
    >
      "Turn it down"
    </button>
  </div>
}
