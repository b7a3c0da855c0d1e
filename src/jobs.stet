// Tracing jobs: the list that everyone sees, and what a lead does to them.
import server/backend { Staff, Tx, User }
import ../share/grid { Grid }
import ./access
import ./records { Instructions, Job, JobName }
import ./state { State }

pub data Details { name: JobName, instructions: Instructions }

pub data ListedJob { key id: Text, name: Text, grid: Grid }

export query list(user: User, db: State) -> List<ListedJob> {
  access.jobs(db, user).map(((id, job)) => ListedJob { id, name: job.name, grid: job.grid })
}

export mutation create(
  _: Staff,
  edit db: State,
  edit tx: Tx,
  details: Details,
  grid: Grid,
) -> Text {
  id = tx.new_id()
  db.jobs.insert(id, Job { name: details.name, instructions: details.instructions, grid })
  id
}
