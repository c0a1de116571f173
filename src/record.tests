import ../share/facts { ending_on, moment }

// Lets a test set up decisions that no employee could have made.
pub fn set_decisions(edit record: Record, take decisions: List<Decision>) {
  record.decisions = decisions
}

test "a consent lapses as the last day ends, and saving that changes nothing that's shown" {
  (chosen_at, midnight) = (moment("2027-03-01T09:00:00Z"), moment("2027-03-03T00:00:00Z"))
  (topic, choice) = (each(Topic.all), each(Choice.all))
  var record = Record("Eve", ending_on("2027-03-02"), chosen_at)
  record.decide(Decision {
    request_id: "1",
    topic,
    choice,
    decided_at: chosen_at,
    spelling_version: spelling.version,
  })

  lapses = topic is :title | :pay and choice is not :nothing
  shown = record.decision("1", topic, midnight)
  expect record.decision("1", topic, midnight - 1ms)?.is_canceled == false
  expect shown?.is_canceled == lapses
  expect record.next_lapse_to_save() == if lapses { some(midnight) } else { none }

  record.cancel_lapsed_consents(midnight)
  expect record.saved_decision("1", topic) == shown and record.next_lapse_to_save() is none
}
