// Where a clerk keeps one employee's facts current.
import calls
import editing { Draft }
import locale
import router
import widgets/dialog
import widgets/toasts
import ../../share/facts { Facts }
import ../../src/desk { Case }
import ../../src/employees { Folder }
import ./badges { ClerkBadge }
import ./inquiry { InquiryTile }
import ./layout { Field }
import ./shell { Shell }

view RecordScreen(id: Text) at "/employees/{id}" in Shell {
  live folder = await Server.employees.one(id)
  live cases = await Server.desk.about(id)

  <title>{@folder.details.name}</title>
  <header>
    <hgroup>
      <h1>{@folder.details.name}</h1>
      <p>"{@folder.email} · Updated {locale.moment_date(@folder.updated_at)}"</p>
    </hgroup>
    if @folder.may_edit { <RemoveButton folder={@folder}/> }
  </header>
  <div class="columns">
    <section>
      <h2>"The facts"</h2>
      <RecordForm folder={@folder} cases={@cases}/>
    </section>
    <section>
      <h2>"Requests about them"</h2>
      if @cases.is_empty() { <p class="empty">"Nobody has asked about them."</p> }
      <ul class="tiles">
        for case in @cases {
          <InquiryTile inquiry={case.inquiry} href="/desk/{case.id}">
            <ClerkBadge case={case}/>
          </InquiryTile>
        }
      </ul>
    </section>
  </div>
}

view RecordForm(folder: Folder, cases: List<Case>) {
  var draft = Draft.of(folder.details)
  live is_locked = not folder.may_edit
  live at_stake = consents_affected(cases, folder, @draft.facts.value() else folder.details.facts)

  <form
    edits={edit @draft}
    key={folder.id}
    data-never-store=""
    on.submit={
      await Server.employees.update(folder.id, form)
      toasts.show("The record has been saved.", kind: :success)
    }
  >
    <Field label="Full name" value={edit @draft.name} required readonly={@is_locked}/>
    <Field label="Job title" value={edit @draft.facts.title} required readonly={@is_locked}/>
    <Field
      label="Start date"
      type="date"
      value={edit @draft.facts.start_date}
      required
      readonly={@is_locked}
    />
    <Field
      label="Pay per year"
      hint="In dollars, before tax."
      value={edit @draft.facts.pay}
      inputmode="decimal"
      required
      readonly={@is_locked}
    />
    <Field
      label="End date"
      hint="Their last day of employment. Leave it blank if there's none."
      type="date"
      value={edit @draft.facts.end_date}
      readonly={@is_locked}
    />
    if @at_stake > 0 {
      <p class="alert warning" role="status">
        "Saving this cancels their consent to {@at_stake.with_noun("answer", "answers")}, and they'll have to choose again."
      </p>
    }
    if @is_locked {
      <p class="alert">"Your own record has to be kept by another clerk."</p>
    } else {
      <footer><button class="primary">"Save"</button></footer>
    }
  </form>
}

// Counts the allowed answers, not yet released, that saving these facts would cancel.
fn consents_affected(cases: [Case], folder: Folder, typed: Facts) -> Int {
  (saved, now) = (folder.details.facts, folder.today.start_of_day())
  cases
    .filter(case => case.status is :open)
    .flat_map(case => case.draft.map(it => it.line))
    .count(line => not line.answer.is_silent() and not saved.agrees_with(typed, line.topic, now))
}

view RemoveButton(folder: Folder) {
  live deciding = calls.deciding_on(folder.details)

  <button
    class="ghost"
    on.click={
      if await dialog.confirm(
        "Remove {folder.details.name}'s record?",
        detail: "Their facts and their choices are deleted. The copies of released responses are kept.",
        accept: "Remove",
        is_destructive: true,
      ) {
        await Server.employees.remove(folder.id, @deciding.seen)
        router.replace("/employees")
      }
    }
  >
    "Remove the record"
  </button>
}
