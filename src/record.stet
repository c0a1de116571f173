// An employee's personnel record, as it's saved. Their decisions are kept in the same row as the
// facts, so that one edit both changes a fact and cancels the consent that rested on it.
import server/store
import ../share/answers { Choice }
import ../share/facts { Facts, Name, Topic }
import ../share/spelling

// Why a consent was canceled. A clerk's edit saves the first two as it's made. The last two are
// lapses, which take effect before they're saved.
pub type Cause =
  | fact_changed        // The fact that it's about was edited.
  | end_date_changed    // It's to a title or pay, and an edit changed whether they've left.
  | last_day_passed     // It's to a title or pay, and their last day ran out.
  | comparison_changed  // It's to a title, and this build compares titles differently.

// What the employee chose for one question of one request. Any choice but silence is a consent, and
// any of the four causes above cancels that. `had_left` says whether they had left when they chose,
// and `cause` counts once it's canceled. `spelling_version` is the `spelling.version` by which
// their preview compared titles.
pub data Decision {
  request_id: Text,
  topic: Topic,
  choice: Choice,
  decided_at: Moment,
  had_left: Bool = false,
  is_canceled: Bool = false,
  cause: Cause = :fact_changed,
  spelling_version: Int = 1,
}

// A choice of silence isn't a consent, so it stands.
fn Decision.is_consent(self) -> Bool { not @is_canceled and @choice is not :nothing }

fn Decision.canceled_by(self, cause: Cause) -> Decision {
  if @is_consent() { Decision { ..self, is_canceled: true, cause } } else { self }
}

// Whether an earlier build previewed this, and so may have shown another answer.
fn Decision.is_outdated(self) -> Bool { @topic is :title and @spelling_version != spelling.version }

// Cancels a consent that has lapsed, without waiting for that to be saved.
fn Decision.as_of(self, facts: Facts, now: Moment) -> Decision {
  if @is_outdated() { return @canceled_by(:comparison_changed) }
  has_lapsed = @topic.ends_with_job() and @had_left != facts.has_left(now)
  if has_lapsed { @canceled_by(:last_day_passed) } else { self }
}

// Only `decide` adds a decision, and a claim in main.stet says who may call that.
pub type Record {
  pub name: Name,
  pub facts: Facts,
  pub updated_at: Moment,
  pub readonly decisions: List<Decision> = [],
}

pub Record is store.Row

pub fn Record.new(take name: Name, take facts: Facts, updated_at: Moment) -> Record {
  Record { name, facts, updated_at }
}

pub fn Record.decision(self, request_id: Str, topic: Topic, now: Moment) -> Decision? {
  // Time cancels only a consent to title or pay, and only by changing whether they've left. A new
  // way of comparing titles cancels only a consent to a title.
  spec saved = @saved_decision(request_id, topic)
  claim result?.choice == saved?.choice
  claim if saved is some(it) {
    result?.is_canceled
      == (it.is_canceled
        or (topic is :title | :pay
          and it.choice is not :nothing
          and it.had_left != @facts.has_left(now))
        or (topic is :title
          and it.choice is not :nothing
          and it.spelling_version != spelling.version))
  }

  @saved_decision(request_id, topic)?.as_of(@facts, now)
}

// This may have lapsed since it was saved, so call `decision` to find out whether it stands.
pub fn Record.saved_decision(self, request_id: Str, topic: Topic) -> Decision? {
  // The rules and the code both call this, so only these claims would notice a mistake in it.
  claim if result is some(found) {
    @decisions.has(found) and found.request_id == request_id and found.topic == topic
  }

  claim if result is none {
    every other in @decisions { other.request_id != request_id or other.topic != topic }
  }

  @decisions.first_where(it => it.request_id == request_id and it.topic == topic)
}

pub fn Record.decide(edit self, decision: Decision) {
  // A change of mind replaces the earlier choice.
  claim @saved_decision(decision.request_id, decision.topic) == decision
  claim every other in @decisions {
    if other.request_id == decision.request_id and other.topic == decision.topic {
      other == decision
    }
  }

  // The facts, and the choices for other questions, are left as they were.
  claim @name == old @name and @facts == old @facts
  claim every other: Decision {
    if other.request_id != decision.request_id or other.topic != decision.topic {
      @decisions.has(other) == (old @decisions).has(other)
    }
  }

  @decisions.retain(it => it.request_id != decision.request_id or it.topic != decision.topic)
  @decisions.push(decision)
}

pub fn Record.change_facts(edit self, take facts: Facts, now: Moment) {
  // Whatever the employee decided about an unchanged fact is left as it was.
  claim every decision in old @decisions {
    if (old @facts).agrees_with(@facts, decision.topic, now) { @decisions.has(decision) }
  }

  claim every decision in old @decisions {
    if decision.choice is :nothing { @decisions.has(decision) }
  }

  // Any consent that still stands was given before, and its fact hasn't changed.
  claim every decision in @decisions {
    if not decision.is_canceled {
      (old @decisions).has(decision)
        and (decision.choice is :nothing or (old @facts).agrees_with(@facts, decision.topic, now))
    }
  }

  // A new end date cancels no other consent, unless it changes whether they've left.
  spec is_as_current = (old @facts).has_left(now) == (old facts).has_left(now)
  claim every decision in old @decisions {
    @decisions.has(decision) or match decision.topic {
      :title => @facts.title != old @facts.title or not is_as_current
      :start_date => @facts.start_date != old @facts.start_date
      :pay => @facts.pay != old @facts.pay or not is_as_current
      :end_date => @facts.end_date != old @facts.end_date
    }
  }

  // It doesn't bring back a consent that has lapsed, even if that hasn't been saved yet.
  claim every decision in @decisions {
    if decision.as_of(old @facts, now).is_canceled { decision.as_of(@facts, now).is_canceled }
  }

  // The rules would pass an edit that dropped the new facts, and outsiders would get the old ones.
  claim @facts == old facts

  @decisions = @decisions.map(decision => {
    if @facts.agrees_with(facts, decision.topic, now) { return decision }
    is_by_end_date = decision.topic.ends_with_job() and @facts.has_left(now) != facts.has_left(now)
    decision.canceled_by(if is_by_end_date { :end_date_changed } else { :fact_changed })
  })

  @facts = facts
}

// An index can't read the clock, so this stands for a time that has already come.
const at_once = Moment.epoch()

// When `cancel_lapsed_consents` will next have something to save. That's at once for an outdated
// consent, and otherwise when their last day is over, if that will cancel any.
pub fn Record.next_lapse_to_save(self) -> Moment? {
  if @decisions.any(it => it.is_consent() and it.is_outdated()) { return at_once }
  last_day = try @facts.end_date
  is_at_stake =
    @decisions.any(it => it.is_consent() and it.topic.ends_with_job() and not it.had_left)
  if is_at_stake { last_day.plus_days(1)?.start_of_day() } else { none }
}

pub fn Record.cancel_lapsed_consents(edit self, now: Moment) {
  claim @name == old @name and @facts == old @facts
  claim every decision in old @decisions {
    if not decision.as_of(@facts, now).is_canceled { @decisions.has(decision) }
  }

  @decisions = @decisions.map(decision => decision.as_of(@facts, now))
}
