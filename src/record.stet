// An employee's personnel record, as it's saved.
import ../share/facts { Facts, Name }

pub data Record { name: Name, facts: Facts, updated_at: Moment }
