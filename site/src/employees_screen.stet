// The clerks' list of employees, where they add a record.
import icons { Icon }
import locale
import extra/data_table { DataTable, column }
import widgets/dialog
import widgets/toasts
import ../../src/employees
import ./layout { Field }
import ./shell { Shell }

view EmployeesScreen() at "/employees" in Shell {
  live everyone = await Server.employees.list()
  live columns = [
    column("name", "Name"),
    column("email", "Email"),
    column("title", "Job title"),
    column("start_date", "Start date"),
    column("updated_at", "Updated"),
  ]
  live table = data_table.table(@everyone, employee => employee.id, @columns, default_sort: "name")
  var is_adding = false

  <title>"Employees"</title>
  <header>
    <hgroup><h1>"Employees"</h1><p>"Every answer is worked out from these records."</p></hgroup>
    <button class="primary" on.click={@is_adding = true}>
      <Icon name={icons.plus}/>"Add an employee"
    </button>
  </header>
  <DataTable table={@table} label="Employees" empty="There are no records yet.">
    view cell(employee, field) {
      match field {
        "name" => <a class="row-link" href="/employees/{employee.id}">{employee.name}</a>
        "start_date" => "{locale.date(employee.start_date)}"
        "updated_at" => "{locale.moment_date(employee.updated_at)}"
        else => "{@table.cell_text(employee, field)}"
      }
    }
  </DataTable>
  if @is_adding { <NewEmployeeDialog on.close={@is_adding = false}/> }
}

view NewEmployeeDialog(on.close) {
  var has_account = false

  <dialog.Dialog aria-label="New employee" on.close={on.close()}>
    <form
      data-never-store=""
      on.submit={
        _ = await Server.employees.add(form) catch error {
          if error.code == "has_account" { @has_account = true }
          fail error
        }

        toasts.show("The record has been added.", kind: :success)
        await on.close()
      }
    >
      <h2>"New employee"</h2>
      <Field label="Full name" name="name" required autocomplete="off"/>
      <Field
        label="Email"
        hint="Outsiders ask by this address. If it has no account, we send an invitation."
        name="email"
        type="email"
        required
        autocomplete="off"
        on.input={@has_account = false}
      />
      <fieldset name="is_same_person">
        if @has_account { <SamePersonBox/> }
      </fieldset>
      <Field label="Job title" name="title" required/>
      <Field label="Start date" name="start_date" type="date" required/>
      <Field
        label="Pay per year"
        hint="In dollars, before tax."
        name="pay"
        inputmode="decimal"
        required
        autocomplete="off"
      />
      <Field
        label="End date"
        hint="Their last day of employment. Leave it blank if there's none."
        name="end_date"
        type="date"
      />
      <footer>
        <button type="button" on.click={on.close()}>"Cancel"</button>
        <button class="primary">"Add"</button>
      </footer>
    </form>
  </dialog.Dialog>
}

view SamePersonBox() {
  <p class="alert warning">
    "Whoever has that account will see this record, and every past response about the address. If it was someone else's, use another address."
  </p>
  <label><input type="checkbox" name="is_same_person"/>"That account is this employee's"</label>
}
