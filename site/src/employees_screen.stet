// The clerks' list of employees, where they add a record.
import icons { Icon }
import locale
import extra/data_table { DataTable, column }
import widgets/dialog
import widgets/toasts
import ../../src/employees { Listed }
import ./layout { Field }
import ./shell { Shell }

view EmployeesScreen() at "/employees" in Shell {
  live everyone = await Server.employees.list()
  live current = @everyone.filter(employee => employee.left_on is none)
  live leavers = @everyone.filter(employee => employee.left_on is not none)
  var is_adding = false

  <title>"Employees"</title>
  <header>
    <hgroup><h1>"Employees"</h1><p>"Every answer is worked out from these records."</p></hgroup>
    <button class="primary" on.click={@is_adding = true}>
      <Icon name={icons.plus}/>"Add an employee"
    </button>
  </header>
  <EmployeeTable
    listed={@current}
    label="Employees"
    empty={if @leavers.is_empty() { "There are no records yet." } else { "Everyone has left." }}
  />
  if not @leavers.is_empty() {
    <section class="stack">
      <h2>"Left"</h2>
      <EmployeeTable listed={@leavers} label="Employees who have left"/>
    </section>
  }
  if @is_adding { <NewEmployeeDialog on.close={@is_adding = false}/> }
}

view EmployeeTable(listed: List<Listed>, label: Str, empty: Str = "") {
  live columns = [
    column("name", "Name"),
    column("email", "Email"),
    column("title", "Job title"),
    column("start_date", "Start date"),
    column("left_on", "End date"),
    column("updated_at", "Updated"),
  ].filter(it => it.field != "left_on" or listed.any(employee => employee.left_on is not none))
  live table = data_table.table(listed, employee => employee.id, @columns, default_sort: "name")

  <DataTable table={@table} label={label} empty={empty}>
    view cell(employee, field) {
      match field {
        "name" => <a class="row-link" href="/employees/{employee.id}">{employee.name}</a>
        "start_date" => "{locale.date(employee.start_date)}"
        "left_on" if employee.left_on is some(last_day) => "{locale.date(last_day)}"
        "updated_at" => "{locale.moment_date(employee.updated_at)}"
        else => "{@table.cell_text(employee, field)}"
      }
    }
  </DataTable>
}

view NewEmployeeDialog(on.close) {
  var has_account = false

  <dialog.Dialog aria-label="New employee" on.close={on.close()}>
    <form
      data-never-store=""
      on.submit={
        _ = await Server.employees.add(form) catch error {
          if error.code == "has_account" { @has_account = true }
          fail error
        }

        toasts.show("The record has been added.", kind: :success)
        await on.close()
      }
    >
      <h2>"New employee"</h2>
      <Field label="Full name" name="name" required autocomplete="off"/>
      <Field
        label="Email"
        hint="Outsiders ask by this address. If it has no account, we send an invitation."
        name="email"
        type="email"
        required
        autocomplete="off"
        on.input={@has_account = false}
      />
      <fieldset name="is_same_person">
        if @has_account { <SamePersonBox/> }
      </fieldset>
      <Field label="Job title" name="title" required/>
      <Field label="Start date" name="start_date" type="date" required/>
      <Field
        label="Pay per year"
        hint="In dollars, before tax."
        name="pay"
        inputmode="decimal"
        required
        autocomplete="off"
      />
      <Field
        label="End date"
        hint="Their last day of employment. Leave it blank if there's none."
        name="end_date"
        type="date"
      />
      <footer>
        <button type="button" on.click={on.close()}>"Cancel"</button>
        <button class="primary">"Add"</button>
      </footer>
    </form>
  </dialog.Dialog>
}

view SamePersonBox() {
  <p class="alert warning">
    "Whoever has that account will see this record, and every past response about the address. If it was someone else's, use another address."
  </p>
  <label><input type="checkbox" name="is_same_person"/>"That account is this employee's"</label>
}
