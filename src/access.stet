// Who may see and do what. Queries and mutations get their rows from these functions, and don't
// test the user themselves.
import server/backend { User }
import ./state { Job, State }

// Everyone on the team sees every job. The newest comes first.
pub fn jobs(db: State, _user: User) -> List<(Text, Job)> { db.jobs.all().reversed().to_list() }
