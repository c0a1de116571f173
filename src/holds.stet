// An open request is on hold while its employee's account or its sender's is disabled. A hold is
// never saved, but is worked out from the accounts, so it can't fall out of step with them.
import server/members { Members }
import ./request { Request }

pub data Hold { is_employee_disabled: Bool, is_sender_disabled: Bool }

// Returns none if neither account is disabled. An address with no record has no `employee_id`.
pub fn find(accounts: Members, employee_id: Text?, request: Request) -> Hold? {
  is_employee_disabled = employee_id is some(id) and is_disabled(accounts, id)
  is_sender_disabled = is_disabled(accounts, request.asker_id)
  if not is_employee_disabled and not is_sender_disabled { return none }
  Hold { is_employee_disabled, is_sender_disabled }
}

pub fn is_disabled(accounts: Members, id: Str) -> Bool { accounts.get(id)?.disabled == true }
