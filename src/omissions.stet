// Leaving squares out of a job, and bringing them back. `squares` is as a lead would type it, such
// as "1-4, 9". Each mutation returns how many squares it changed.
import calls
import server/backend { Staff, Tx }
import ../share/grid { Grid, Spot }
import ../share/ranges
import ./access
import ./records { Reason }
import ./state { State }
import ./tracing

// The panels for choosing await this, so that they open only for a lead.
export query grid_of(_: Staff, db: State, job_id: Text) -> Grid { access.job(db, job_id).grid }

export mutation leave_out(
  _: Staff,
  edit db: State,
  edit tx: Tx,
  job_id: Text,
  squares: Text,
  reason: Reason,
) -> Int {
  tracing.leave_out(edit db, edit tx, job_id, chosen_spots(db, job_id, squares), reason)
}

export mutation bring_back(
  _: Staff,
  edit db: State,
  edit tx: Tx,
  job_id: Text,
  squares: Text,
) -> Int {
  tracing.bring_back(edit db, edit tx, job_id, chosen_spots(db, job_id, squares))
}

fn chosen_spots(db: State, job_id: Text, squares: Str) -> Set<Spot> {
  job = access.job(db, job_id)
  reading = ranges.parse(squares, job.grid)
  if reading.problem is some(problem) { fail calls.invalid(problem, field: "squares") }
  if reading.numbers.is_empty() {
    fail calls.invalid("Choose at least one square.", field: "squares")
  }

  Set.of(reading.numbers.map(number => access.spot(job, number)))
}
