// A table of requests, for the clerks' desk and for an outsider's own list.
import fields
import locale
import extra/data_table { Column, DataTable }
import ../../src/request { Inquiry, Status }
import ./badges { OutsiderBadge }
import ./inquiry { topics_of }

// A table shows, sorts and searches only the fields that its columns name.
pub data Row {
  id: Text,
  name: Text,
  email: Text,
  company: Text,
  asker: Text,
  topics: Text,
  asked_at: Moment,
  status: Status,
}

pub Row is fields.Fields

pub fn Row.new(id: Str, inquiry: Inquiry, status: Status) -> Row {
  Row {
    id,
    name: inquiry.employee_name,
    email: inquiry.employee_email,
    company: inquiry.asker.organization,
    asker: inquiry.asker.email,
    topics: topics_of(inquiry),
    asked_at: inquiry.asked_at,
    status,
  }
}

// Each row links to its request's screen in `section`.
pub view RequestTable(rows: List<Row>, columns: List<Column>, section: Str, label: Str) {
  live table = data_table.table(rows, row => row.id, columns)

  <DataTable table={@table} label={label}>
    view cell(row, field) {
      match field {
        "name" => {
          <a class="row-link" href="/{section}/{row.id}">{row.name}</a>
          <small class="under">{row.email}</small>
        }
        "company" => {
          "{row.company}"
          <small class="under">{row.asker}</small>
        }
        "asked_at" => "{locale.moment_date(row.asked_at)}"
        "status" => <OutsiderBadge status={row.status}/>
        else => "{@table.cell_text(row, field)}"
      }
    }
  </DataTable>
}
