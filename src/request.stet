// An outsider's request, as it's saved.
import ../share/facts { Name }
import ../share/questions { Question }

pub type Organization = Text
  where not it.is_blank() and it.char_count() <= 100,
    "Say who you're asking for, in up to 100 characters."

pub type Purpose = Text
  where not it.is_blank() and it.char_count() <= 300, "Say what it's for, in up to 300 characters."

pub type AskerKind = landlord | lender

// Only the email address has been confirmed. The rest is what they say of themselves.
pub data Asker { name: Text, email: Text, organization: Organization, kind: AskerKind }

// All that was asked. The employee is named as the outsider typed it, and may not work here at all.
pub data Inquiry {
  asker: Asker,
  employee_name: Name,
  employee_email: Text,
  purpose: Purpose,
  questions: List<Question>,
  asked_at: Moment,
  expires_at: Moment,
}

// `reminders` has the time of each one that was accepted, whether or not anyone was mailed.
pub data Request {
  asker_id: Text,
  inquiry: Inquiry,
  is_withdrawn: Bool = false,
  reminders: List<Moment> = [],
}

pub fn Request.last_reminder(self) -> Moment? {
  claim (result is none) == @reminders.is_empty()
  claim if result is some(last) { @reminders.has(last) and @reminders.all(it => it <= last) }

  @reminders.max()
}

pub type Status = open | released | withdrawn | expired
