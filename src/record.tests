// Lets a test set up decisions that no employee could have made.
pub fn set_decisions(edit record: Record, take decisions: List<Decision>) {
  record.decisions = decisions
}
