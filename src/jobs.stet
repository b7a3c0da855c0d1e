// Tracing jobs: the list that everyone sees, and what a lead does to them.
import calls { Edit }
import server/backend { Staff, Tx, User }
import ../share/grid { Grid }
import ./access
import ./progress { SquareStatus }
import ./records { Instructions, Job, JobName }
import ./state { State }

pub data Details { name: JobName, instructions: Instructions }

pub fn Details.new(job: Job) -> Details {
  Details { name: job.name, instructions: job.instructions }
}

// `statuses` is in the order of the squares' numbers.
pub data JobSummary {
  key id: Text,
  name: Text,
  grid: Grid,
  statuses: List<SquareStatus>,
  checks_waiting: Int,
}

export query list(_: User, db: State) -> List<JobSummary> {
  access.jobs(db, is_archived: false).map(((id, job)) => JobSummary {
    id,
    name: job.name,
    grid: job.grid,
    statuses: job.grid.spots().map(spot => progress.square_status(db, id, job.grid, spot)),
    checks_waiting: db.seams.count_by(it => it.waiting, id),
  })
}

pub data ArchivedJob { key id: Text, name: Text, grid: Grid }

// These have no pictures, so that the first screen doesn't slow down as the years go by.
export query archived(_: User, db: State) -> List<ArchivedJob> {
  access.jobs(db, is_archived: true)
    .map(((id, job)) => ArchivedJob { id, name: job.name, grid: job.grid })
}

// ## For leads

// What the form for a new job starts with, which is the size of the newest one.
export query usual_grid(_: Staff, db: State) -> Grid {
  access.jobs(db, is_archived: false).first()?.1.grid else Grid { rows: 6, columns: 8 }
}

export mutation create(
  _: Staff,
  edit db: State,
  edit tx: Tx,
  details: Details,
  grid: Grid,
) -> Text {
  id = tx.new_id()
  db.jobs.insert(id, Job { name: details.name, instructions: details.instructions, grid })
  id
}

pub data Settings { details: Details, is_archived: Bool, has_work: Bool, in_progress: Int }

export query settings(_: Staff, db: State, id: Text) -> Settings {
  job = access.job(db, id)
  Settings {
    details: Details(job),
    is_archived: job.is_archived,
    has_work: db.has_work(id),
    in_progress: job.grid.spots().count(spot => db.stage(id, spot).is_in_progress()),
  }
}

export mutation update(_: Staff, edit db: State, id: Text, change: Edit<Details>) -> Details {
  job = access.job(db, id)
  details = change.over(Details(job))
  db.jobs.put(id, Job { ..job, name: details.name, instructions: details.instructions })
  details
}

export mutation set_archived(_: Staff, edit db: State, id: Text, is_archived: Bool) {
  db.jobs.put(id, Job { ..access.job(db, id), is_archived })
}

export mutation delete(_: Staff, edit db: State, id: Text) {
  claim succeeds == not (old db).has_work(id)
  claim if succeeds {
    db.jobs.row(id) is none and db.jobs.differs_only_at((old db).jobs, id)
  }

  if db.has_work(id) {
    fail calls.invalid("Work on this job has begun, so it can be archived but not deleted.")
  }

  db.jobs.remove(id)
}
