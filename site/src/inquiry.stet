// How a request is described, to the outsider, the employee and the clerks alike.
import locale
import ../../src/request { Inquiry }

pub fn topics_of(inquiry: Inquiry) -> Text {
  inquiry.questions.map(question => Text(question.topic().label)).join(", ")
}

pub view InquiryDetails(id: Str, inquiry: Inquiry, is_open: Bool, last_reminder: Moment?) {
  asker = inquiry.asker

  <dl class="details screen-only">
    <div>
      <dt>"Asked by"</dt><dd>"{asker.name}, {asker.kind.name}"<small>{asker.email}</small></dd>
    </div>
    <div>
      <dt>"About"</dt><dd>{inquiry.employee_name}<small>{inquiry.employee_email}</small></dd>
    </div>
    <div>
      <dt>"Asked on"</dt>
      <dd>
        {locale.moment_date(inquiry.asked_at)}
        if is_open {
          <small>"Expires {locale.moment_date(inquiry.expires_at)}"</small>
          if last_reminder is some(sent_at) {
            <small>"Reminded on {locale.moment_date(sent_at)}"</small>
          }
        }
      </dd>
    </div>
    <div><dt>"Reference"</dt><dd>{id}</dd></div>
  </dl>
}

// A Cyrillic letter can be drawn just like a Latin one, so no care in reading would catch it.
pub view LookAlikeWarning(email: Str) {
  if not email.bytes.is_ascii() {
    <p class="alert warning">
      "Their address, {email}, has an accent or an unusual letter, so it may only look like one that you know."
    </p>
  }
}

// An item of a list of `tiles`. Its children are a badge for the request's status.
pub view InquiryTile(inquiry: Inquiry, children: view(), ...a) {
  <li>
    <a aria-label="{inquiry.asker.organization}: {inquiry.purpose}" ...>
      <div>
        <strong>{inquiry.asker.organization}</strong>
        " · {inquiry.purpose}"
        <small class="under">
          "{topics_of(inquiry)} · Asked {locale.moment_date(inquiry.asked_at)}"
        </small>
      </div>
      children()
    </a>
  </li>
}
