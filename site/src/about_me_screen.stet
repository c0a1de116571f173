// An employee's own facts, and the requests that have been made about them.
import locale
import ../../share/facts { Topic }
import ../../src/consent { Review }
import ./badges { EmployeeBadge }
import ./inquiry { InquiryTile }
import ./shell { Shell }

view AboutMeScreen() at "/about-me" in Shell {
  live overview = await Server.consent.overview()
  live open = @overview.requests.filter(review => review.status is :open)
  live closed = @overview.requests.filter(review => review.status is not :open)

  <title>"About me"</title>
  <header>
    <hgroup>
      <h1>"About me"</h1><p>"No outsider is told any of this unless you allow it."</p>
    </hgroup>
  </header>
  <dl class="details facts">
    for topic in Topic.all {
      <div><dt>{topic.label}</dt><dd>{@overview.facts.written(topic)}</dd></div>
    }
  </dl>
  <p class="muted">
    "Updated {locale.moment_date(@overview.updated_at)}. If anything is wrong, tell a personnel clerk before you allow an answer."
  </p>

  <h2>"Open requests"</h2>
  <ReviewList reviews={@open} empty="Nobody is asking about you right now."/>
  <h2>"Past requests"</h2>
  <ReviewList reviews={@closed} empty="Nobody has been told anything about you."/>
}

view ReviewList(reviews: List<Review>, empty: Str) {
  if reviews.is_empty() {
    <p class="empty">{empty}</p>
    return
  }

  <ul class="tiles">
    for review in reviews {
      <InquiryTile inquiry={review.inquiry} href="/about-me/{review.id}">
        <EmployeeBadge review={review}/>
      </InquiryTile>
    }
  </ul>
}
