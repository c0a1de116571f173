// The form on which a landlord or a lender asks about an employee.
import locale
import router
import time { Date }
import ../../share/facts { Topic }
import ../../share/questions { Period }
import ../../src/asking
import ../../src/request { Asker }
import ./layout { Field }
import ./shell { Shell }

view AskScreen() at "/ask" in Shell {
  live earlier = await Server.asking.list()

  <title>"Ask about an employee"</title>
  <header>
    <hgroup>
      <h1>"Ask about an employee"</h1>
      <p>"They'll see all that you write here, and choose what each answer says."</p>
    </hgroup>
  </header>

  // allow(unchecked-edit): It only suggests the company from their last request, and edits nothing.
  <form
    class="ask"
    on.submit={
      id = await Server.asking.ask(form)
      router.push("/requests/{id}")
    }
  >
    <div class="stack">
      <h2>"Who it's about"</h2>
      <div class="pair">
        <Field label="Employee's name" name="employee_name" required autocomplete="off"/>
        <Field
          label="Employee's work email"
          name="employee_email"
          type="email"
          required
          autocomplete="off"
        />
      </div>
      <Field
        label="What it's for"
        hint="Such as the address of the lease, or the kind of loan."
        name="purpose"
        required
      />
      <h2>"Who is asking"</h2>
      <AskerFields last_time={@earlier.first()?.inquiry.asker}/>
    </div>
    <div class="stack">
      <h2>"What you need to know"</h2>
      <QuestionFields/>
    </div>
    <footer><button class="primary">"Send the request"</button></footer>
  </form>
}

view AskerFields(last_time: Asker?) {
  <div class="pair">
    <Field
      label="Your company"
      name="organization"
      value={last_time?.organization else ""}
      required
      autocomplete="organization"
    />
    <label>
      "You are a"
      <select name="kind" value={last_time?.kind.name else "landlord"}>
        <option value="landlord">"Landlord"</option>
        <option value="lender">"Lender"</option>
      </select>
    </label>
  </div>
}

view QuestionFields() {
  <fieldset name="topics" class="topics">
    <p class="muted">
      "A minimum is optional. Naming one lets them answer with just a yes or no, and a value that equals it meets it."
    </p>
    <TopicBox topic={:title}>
      <Field label="Title that you expect" name="expected_title" autocomplete="off"/>
    </TopicBox>
    <TopicBox topic={:start_date}><LatestStartField/></TopicBox>
    <TopicBox topic={:pay}>
      <div class="pair">
        <Field
          label="At least, in dollars"
          name="least_pay"
          inputmode="decimal"
          autocomplete="off"
        />
        <label>
          "Per"
          <select name="period" value="year">
            for period in Period.all { <option value={period.name}>{period.name}</option> }
          </select>
        </label>
      </div>
    </TopicBox>
    <TopicBox topic={:end_date}><EarliestEndField/></TopicBox>
  </fieldset>
}

view TopicBox(topic: Topic, children: view()) {
  var is_asked = false

  <div class="topic" class.asked={@is_asked}>
    <label>
      <input type="checkbox" name="topics" value={topic.name} checked={edit @is_asked}/>
      {topic.label}
    </label>
    if @is_asked { children() }
  </div>
}

view LatestStartField() {
  var latest: Date? = none

  <Field label="Started on or before" name="latest_start" type="date" value={edit @latest}/>
  <div class="row">
    <DateButton label="6 months ago" months={-6} date={edit @latest}/>
    <DateButton label="1 year ago" months={-12} date={edit @latest}/>
    <DateButton label="2 years ago" months={-24} date={edit @latest}/>
  </div>
}

view EarliestEndField() {
  var earliest: Date? = none

  <Field label="Lasts until at least" name="earliest_end" type="date" value={edit @earliest}/>
  <div class="row">
    <DateButton label="Today" months={0} date={edit @earliest}/>
    <DateButton label="In 6 months" months={6} date={edit @earliest}/>
    <DateButton label="In 1 year" months={12} date={edit @earliest}/>
  </div>
}

// Fills in the date that's this many months from today.
view DateButton(label: Str, months: Int, edit date: Date?) {
  <button
    type="button"
    class="small"
    on.click={@date = locale.local_date(Clock.now())?.plus_months(months)}
  >
    {label}
  </button>
}
