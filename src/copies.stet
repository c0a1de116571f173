// The clerks' file of every response that has been released. It only grows, so it's sent in pages.
import fields
import text_search
import extra/data_table { Query, ServerPage }
import server/backend { Staff, User }
import ./access
import ./state { State }

pub data Entry {
  key id: Text,
  released_at: Moment,
  employee_name: Text,
  employee_email: Text,
  company: Text,
  asker_email: Text,
  topics_answered: Text,
  clerk_name: Text,
}

pub Entry is fields.Fields

// The newest come first.
export query list(staff: Staff, db: State, query: Query) -> ServerPage<Entry> {
  words = query.search_words()
  var entries = db.letters.all().keys().filter_map(id => entry_for(db, staff, id))
  entries.retain(entry => words.all(word => text_search.contains(entry.searched_text(), word)))
  query.page_of(entries.sorted_by(entry => entry.released_at).reversed())
}

fn entry_for(db: State, staff: Staff, id: Str) -> Entry? {
  letter = try access.letter(db, User.of_staff(staff), id)
  inquiry = access.any_request(db, staff, id).inquiry
  answered = letter.lines.filter(line => not line.answer.is_silent())
  Entry {
    id,
    released_at: letter.released_at,
    employee_name: inquiry.employee_name,
    employee_email: inquiry.employee_email,
    company: inquiry.asker.organization,
    asker_email: inquiry.asker.email,
    topics_answered: answered.map(line => Text(line.topic.label)).join(", "),
    clerk_name: letter.clerk_name,
  }
}

fn Entry.searched_text(self) -> Text {
  "{@id} {@employee_name} {@employee_email} {@company} {@asker_email} {@clerk_name}"
}
