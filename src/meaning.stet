// The words that the claims are written in. They read the rows themselves, and are never built, so
// keep them apart from the code that they judge, however alike the two look.
import ../share/grid { Edge, Spot, share_an_edge }
import ./state { State }
import ./versions { SeamVersion, SquareVersion }

// ## What may be decided on

// The square with this number, unless its job is archived.
pub spec fn workable_square(db: State, job_id: Text, number: Int) -> Spot? {
  job = try db.jobs.row(job_id)
  if job.is_archived { none } else { job.grid.spot_of(number) }
}

// The square that a screen showed, unless it has changed since.
pub spec fn square_as_shown(db: State, shown: SquareVersion) -> Spot? {
  spot = try workable_square(db, shown.job_id, shown.number)
  if db.revision(shown.job_id, spot) == shown.revision { spot } else { none }
}

// The edge whose check a screen showed, unless that or either of its squares has changed since.
pub spec fn check_as_shown(db: State, shown: SeamVersion) -> Edge? {
  SeamVersion { job_id, revisions, status, .. } = shown
  first =
    try square_as_shown(db, SquareVersion { job_id, number: shown.first, revision: revisions.0 })
  second =
    try square_as_shown(db, SquareVersion { job_id, number: shown.second, revision: revisions.1 })
  seam = try db.seams.row((job_id, Edge { first, second }))
  is_as_shown = if seam.pass is none { status is :waiting } else { status is :passed }
  is_in_order = first.row <= second.row and first.column <= second.column
  if is_as_shown and is_in_order and share_an_edge(first, second) {
    Edge { first, second }
  } else {
    none
  }
}
