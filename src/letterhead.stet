// The employer's name, which heads each response.
import calls { Edit }
import server/backend { Staff, User }
import ./roles
import ./state { EmployerName, State }

export query employer(_: User, db: State) -> EmployerName { db.employer }

export mutation set_employer(
  staff: Staff,
  edit db: State,
  name: Edit<EmployerName>,
) -> EmployerName {
  roles.check_at_least(staff.role, :admin)
  db.employer = name.over(db.employer)
  db.employer
}
