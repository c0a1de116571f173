// An employee's personnel record, as it's saved. Their decisions are kept in the same row as the
// facts, so that one edit both changes a fact and cancels the consent that rested on it.
import ../share/answers { Choice }
import ../share/facts { Facts, Name, Topic }

// What the employee chose for one question of one request.
pub data Decision { request_id: Text, topic: Topic, choice: Choice, decided_at: Moment }

pub data Record { name: Name, facts: Facts, updated_at: Moment, decisions: List<Decision> = [] }

pub fn Record.decision(self, request_id: Str, topic: Topic) -> Decision? {
  @decisions.first_where(it => it.request_id == request_id and it.topic == topic)
}

// This replaces any earlier decision on the same question.
pub fn Record.decide(edit self, take decision: Decision) {
  @decisions.retain(it => it.request_id != decision.request_id or it.topic != decision.topic)
  @decisions.push(decision)
}
