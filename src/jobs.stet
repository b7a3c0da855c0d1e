// Tracing jobs: the list that everyone sees, and what a lead does to them.
import server/backend { Staff, Tx, User }
import ../share/grid { Grid }
import ./access
import ./progress { SquareStatus }
import ./records { Instructions, Job, JobName }
import ./state { State }

pub data Details { name: JobName, instructions: Instructions }

// `statuses` is in the order of the squares' numbers.
pub data JobSummary {
  key id: Text,
  name: Text,
  grid: Grid,
  statuses: List<SquareStatus>,
  checks_waiting: Int,
}

export query list(_: User, db: State) -> List<JobSummary> {
  access.active_jobs(db).map(((id, job)) => JobSummary {
    id,
    name: job.name,
    grid: job.grid,
    statuses: job.grid.spots().map(spot => progress.square_status(db, id, job.grid, spot)),
    checks_waiting: db.seams.count_by(it => it.waiting, id),
  })
}

// What the form for a new job starts with, which is the size of the newest one.
export query usual_grid(_: Staff, db: State) -> Grid {
  access.active_jobs(db).first()?.1.grid else Grid { rows: 6, columns: 8 }
}

export mutation create(
  _: Staff,
  edit db: State,
  edit tx: Tx,
  details: Details,
  grid: Grid,
) -> Text {
  id = tx.new_id()
  db.jobs.insert(id, Job { name: details.name, instructions: details.instructions, grid })
  id
}
