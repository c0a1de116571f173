// The clerks' file of what each outsider was told.
import locale
import extra/data_table { DataTable, Query, column }
import ../../src/copies { Entry }
import ./shell { Shell }

view CopiesScreen(
  edit search: Text = "",
  edit page: Int = 1,
  edit page_size: Int = 25,
) at "/copies" in Shell {
  live found =
    await Server.copies.list(Query { search: @search, page: @page, page_size: @page_size })
  live query = Query { search: @search, page: @page, page_size: @page_size }
  live columns = [
    column("employee_name", "About", sortable: false),
    column("company", "Told to", sortable: false),
    column("topics_answered", "Answered", sortable: false, cell_class: "wide-only"),
    column("released_at", "Released", sortable: false),
    column("id", "Reference", sortable: false, cell_class: "wide-only"),
  ]
  live table = data_table.table(
    @found.rows,
    entry => entry.id,
    @columns,
    @query,
    server_total: @found.total,
    is_loading: @found.query != @query,
    on.query: (@search, @page, @page_size) = (value.search, value.page, value.page_size),
  )

  <title>"Copies"</title>
  <header>
    <hgroup>
      <h1>"Copies"</h1><p>"What each outsider was told. Nobody can change or remove these."</p>
    </hgroup>
  </header>
  <DataTable table={@table} label="Copies" empty="Nothing has been released yet.">
    view cell(entry, field) { <Cell entry={entry} field={field}/> }
  </DataTable>
}

view Cell(entry: Entry, field: Str) {
  match field {
    "employee_name" => {
      <a class="row-link" href="/desk/{entry.id}">{entry.employee_name}</a>
      <small class="under">{entry.employee_email}</small>
    }
    "company" => {
      "{entry.company}"
      <small class="under">{entry.asker_email}</small>
    }
    "topics_answered" if entry.topics_answered.is_empty() => <span class="muted">"Nothing"</span>
    "topics_answered" => "{entry.topics_answered}"
    "released_at" => {
      "{locale.moment_date(entry.released_at)}"
      <small class="under">"by {entry.clerk_name}"</small>
    }
    else => "{entry.id}"
  }
}
