// Lets an admin set the name that heads each response.
import editing { Draft }
import widgets/dialog
import ../../src/letterhead
import ../../src/state { EmployerName }
import ./layout { Field }

pub view LetterheadButton() {
  live saved = Server.letterhead.employer()
  var is_editing = false

  employer = @saved else return

  <button
    class={if employer.is_empty() { "primary" } else { "ghost" }}
    on.click={@is_editing = true}
  >
    "Set the letterhead"
  </button>
  if @is_editing {
    <LetterheadDialog employer={employer} on.close={@is_editing = false}/>
  }
}

view LetterheadDialog(employer: EmployerName, on.close) {
  var draft = Draft.of(employer)

  <dialog.Dialog aria-label="Letterhead" on.close={on.close()}>
    <form
      edits={edit @draft}
      key={1}
      on.submit={
        await Server.letterhead.set_employer(form)
        await on.close()
      }
    >
      <h2>"Letterhead"</h2>
      <Field
        label="Employer's name"
        hint="It heads each response from now on."
        value={edit @draft}
      />
      <footer>
        <button type="button" on.click={on.close()}>"Cancel"</button>
        <button class="primary">"Save"</button>
      </footer>
    </form>
  </dialog.Dialog>
}
