// Tracing jobs: the list that everyone sees, and what a lead does to them.
import calls { Edit }
import server/backend { Staff, Tx, User }
import ../share/grid { Edge, Grid, Spot }
import ./access
import ./meaning
import ./names
import ./progress { SquareStatus }
import ./records { Instructions, Job, JobName }
import ./state { State }

pub data Details { name: JobName, instructions: Instructions }

pub fn Details.new(job: Job) -> Details {
  Details { name: names.shown(job.name), instructions: job.instructions }
}

// `statuses` is in the order of the squares' numbers.
pub data JobSummary {
  key id: Text,
  name: Text,
  grid: Grid,
  statuses: List<SquareStatus>,
  checks_waiting: Int,
}

export query list(_: User, db: State) -> List<JobSummary> {
  claim succeeds and every id: Text {
    (db.jobs.row(id) is some(job) and not job.is_archived) == any card in result { card.id == id }
  }

  claim succeeds and every card in result { is_true_summary(db, card) }

  access.jobs(db, is_archived: false).map(((id, job)) => summary(db, id, job))
}

spec fn is_true_summary(db: State, card: JobSummary) -> Bool {
  db.jobs.row(card.id)?.grid == card.grid
    and card.statuses.size == card.grid.rows * card.grid.columns
    and (every i, status in card.statuses { status == meaning.square_status(db, card.id, i + 1) })
    and card.checks_waiting == min(db.seams.rows_with(it => it.waiting, card.id).size(), 1 << 50)
}

fn summary(db: State, id: Text, job: Job) -> JobSummary {
  claim result.id == id
  claim if db.jobs.row(id) == job { is_true_summary(db, result) }

  // The index that's counted has just this job's waiting checks.
  claim every other_id: Text, edge: Edge {
    db.seams.rows_with(it => it.waiting, id).has((other_id, edge))
      == (other_id == id and meaning.seam_status(db, id, edge) is :waiting)
  }

  JobSummary {
    id,
    name: names.shown(job.name),
    grid: job.grid,
    statuses: job.grid.spots().map(spot => progress.square_status(db, id, job.grid, spot)),
    checks_waiting: db.seams.count_by(it => it.waiting, id),
  }
}

pub data ArchivedJob { key id: Text, name: Text, grid: Grid, left_out: Int }

// These have no pictures, so that the first screen doesn't slow down as the years go by.
export query archived(_: User, db: State) -> List<ArchivedJob> {
  access.jobs(db, is_archived: true).map(((id, job)) => ArchivedJob {
    id,
    name: names.shown(job.name),
    grid: job.grid,
    left_out: db.omissions.count_under(id),
  })
}

// ## For leads

// What the form for a new job starts with, which is the size of the newest one.
export query usual_grid(_: Staff, db: State) -> Grid {
  access.jobs(db, is_archived: false).first()?.1.grid else Grid { rows: 6, columns: 8 }
}

export mutation create(
  _: Staff,
  edit db: State,
  edit tx: Tx,
  details: Details,
  grid: Grid,
) -> Text {
  id = tx.new_id()
  db.jobs.insert(id, Job { name: details.name, instructions: details.instructions, grid })
  id
}

pub data Settings { details: Details, is_archived: Bool, has_work: Bool, in_progress: Int }

export query settings(_: Staff, db: State, id: Text) -> Settings {
  job = access.job(db, id)
  Settings {
    details: Details(job),
    is_archived: job.is_archived,
    has_work: db.has_work(id),
    in_progress: job.grid.spots().count(spot => db.stage(id, spot).is_in_progress()),
  }
}

export mutation update(_: Staff, edit db: State, id: Text, change: Edit<Details>) -> Details {
  job = access.job(db, id)
  details = change.over(Details(job))
  db.jobs.put(id, Job { ..job, name: details.name, instructions: details.instructions })
  Details(access.job(db, id))
}

export mutation set_archived(_: Staff, edit db: State, id: Text, is_archived: Bool) {
  db.jobs.put(id, Job { ..access.job(db, id), is_archived })
}

export mutation delete(_: Staff, edit db: State, id: Text) {
  claim succeeds == not (old db).has_work(id)
  claim if succeeds {
    db.jobs.row(id) is none and db.jobs.differs_only_at((old db).jobs, id)
  }

  // Its history and its left-out squares go with it, and no other job's do.
  claim if succeeds {
    every job_id: Text, entry_id: Text {
      db.events.row((job_id, entry_id))
        == if job_id == id { none } else { (old db).events.row((job_id, entry_id)) }
    }
  }

  claim if succeeds {
    every job_id: Text, spot: Spot {
      db.omissions.row((job_id, spot))
        == if job_id == id { none } else { (old db).omissions.row((job_id, spot)) }
    }
  }

  if db.has_work(id) {
    fail calls.invalid("Work on this job has begun, so it can be archived but not deleted.")
  }

  db.remove_job(id)
}
