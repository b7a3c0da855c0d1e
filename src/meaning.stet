// The words that the claims are written in. They read the rows themselves, and are never built, so
// keep them apart from the code that they judge, however alike the two look.
import server/members { Member }
import ../share/grid { Edge, Spot, share_an_edge }
import ./progress { SeamStatus, SquareStatus }
import ./records { Omission, Pass, Seam, Stage }
import ./roles { Role }
import ./state { State }
import ./versions { SeamVersion, SquareVersion }

// ## How things stand

// The status of the square with this number, by its own job's grid. It's none if there's no such
// square.
pub spec fn square_status(db: State, job_id: Text, number: Int) -> SquareStatus? {
  size = (try db.jobs.row(job_id)).grid
  spot = try size.spot_of(number)
  if db.is_left_out(job_id, spot) { return :left_out }
  square = db.squares.row((job_id, spot)) else return :open
  has_passed_all_round = every edge: Edge {
    if is_edge_of(spot, edge)
        and edge.second.row <= size.rows
        and edge.second.column <= size.columns
        and not db.is_left_out(job_id, edge.first)
        and not db.is_left_out(job_id, edge.second) {
      seam_status(db, job_id, edge) is :passed
    }
  }

  match square.stage {
    :open => if square.rework is none { :open } else { :sent_back }
    :in_progress(_) => :in_progress
    :finished(_) => if has_passed_all_round { :settled } else { :finished }
  }
}

pub spec fn seam_status(db: State, job_id: Text, edge: Edge) -> SeamStatus {
  match db.seams.row((job_id, edge)) {
    none => :unready
    some(Seam { pass: none, .. }) => :waiting
    some(_) => :passed
  }
}

// Whether the square with this number is open, but next to one that's in progress.
pub spec fn is_blocked(db: State, job_id: Text, number: Int) -> Bool {
  db.jobs.row(job_id)?.grid.spot_of(number) is some(spot)
    and not db.is_left_out(job_id, spot)
    and db.stage(job_id, spot) is :open
    and any other: Spot {
      share_an_edge(spot, other) and db.stage(job_id, other) is :in_progress(_)
    }
}

// Whether the check is waiting, and every active reviewer and lead finished one of its squares.
pub spec fn is_stuck(db: State, team: [Member], job_id: Text, edge: Edge) -> Bool {
  seam_status(db, job_id, edge) is :waiting and every member in team {
    if member.role >= Role.reviewer.rank() and not member.invited and not member.disabled {
      db.stage(job_id, edge.first) == :finished(member.id)
        or db.stage(job_id, edge.second) == :finished(member.id)
    }
  }
}

pub spec fn is_on_grid(db: State, job_id: Text, spot: Spot) -> Bool {
  db.jobs.row(job_id) is some(job) and spot.row <= job.grid.rows and spot.column <= job.grid.columns
}

pub spec fn is_in_job(db: State, job_id: Text, spot: Spot) -> Bool {
  is_on_grid(db, job_id, spot) and not db.is_left_out(job_id, spot)
}

// Whether the square can be claimed, which is the same for everyone.
pub spec fn is_free(db: State, job_id: Text, spot: Spot) -> Bool {
  is_in_job(db, job_id, spot)
    and not db.is_archived(job_id)
    and db.stage(job_id, spot) is :open
    and has_idle_neighbors(db, job_id, spot)
}

pub spec fn has_idle_neighbors(db: State, job_id: Text, spot: Spot) -> Bool {
  every other: Spot {
    if share_an_edge(spot, other) { db.stage(job_id, other) is not :in_progress(_) }
  }
}

// ## What may be decided on

// The square with this number, unless its job is archived.
pub spec fn workable_square(db: State, job_id: Text, number: Int) -> Spot? {
  job = try db.jobs.row(job_id)
  if job.is_archived { none } else { job.grid.spot_of(number) }
}

// The square that a screen showed, unless it has changed since.
pub spec fn square_as_shown(db: State, shown: SquareVersion) -> Spot? {
  spot = try workable_square(db, shown.job_id, shown.number)
  if db.revision(shown.job_id, spot) == shown.revision { spot } else { none }
}

// The edge whose check a screen showed, unless that or either of its squares has changed since.
pub spec fn check_as_shown(db: State, shown: SeamVersion) -> Edge? {
  SeamVersion { job_id, revisions, status, .. } = shown
  first =
    try square_as_shown(db, SquareVersion { job_id, number: shown.first, revision: revisions.0 })
  second =
    try square_as_shown(db, SquareVersion { job_id, number: shown.second, revision: revisions.1 })
  edge = Edge { first, second }
  is_as_shown = status is not :unready and status == seam_status(db, job_id, edge)
  if is_edge(edge) and is_as_shown { edge } else { none }
}

// ## What a step does

// The square has this stage, as of `now`, and no other square or job has changed.
pub spec fn moves_only(
  before: State,
  after: State,
  job_id: Text,
  spot: Spot,
  stage: Stage,
  now: Moment,
) -> Bool {
  after.squares.row((job_id, spot)) is some(square)
    and square.stage == stage
    and square.since == now
    and after.squares.differs_only_at(before.squares, (job_id, spot))
    and identical(after.jobs, before.jobs)
}

// The square has a waiting check with each finished neighbor, and every other check is as it was.
pub spec fn opens_only_its_checks(
  before: State,
  after: State,
  job_id: Text,
  spot: Spot,
  now: Moment,
) -> Bool {
  every id: Text, edge: Edge {
    other = if edge.first == spot { edge.second } else { edge.first }
    if id == job_id and is_edge_of(spot, edge) and before.stage(id, other) is :finished(_) {
      after.seams.row((id, edge)) == Seam { opened: now, pass: none }
    } else {
      after.seams.row((id, edge)) == before.seams.row((id, edge))
    }
  }
}

// The checks on the square's own edges are gone, and every other is as it was.
pub spec fn cancels_only_its_checks(before: State, after: State, job_id: Text, spot: Spot) -> Bool {
  every id: Text, edge: Edge {
    is_own = id == job_id and is_edge_of(spot, edge)
    after.seams.row((id, edge)) == if is_own { none } else { before.seams.row((id, edge)) }
  }
}

// The check has this pass, and no other check, square or job has changed.
pub spec fn passes_only(before: State, after: State, job_id: Text, edge: Edge, pass: Pass) -> Bool {
  before.seams.row((job_id, edge)) is some(seam)
    and after.seams.row((job_id, edge)) == Seam { opened: seam.opened, pass }
    and after.seams.differs_only_at(before.seams, (job_id, edge))
    and identical(after.squares, before.squares)
    and identical(after.jobs, before.jobs)
}

// Those of the squares that were in the job are left out like this, and every other is as it was.
pub spec fn leaves_out_only(
  before: State,
  after: State,
  job_id: Text,
  asked: Set<Spot>,
  left_out: Omission,
) -> Bool {
  every id: Text, spot: Spot {
    if id == job_id and asked.has(spot) and is_in_job(before, id, spot) {
      after.omissions.row((id, spot)) == left_out
    } else {
      after.omissions.row((id, spot)) == before.omissions.row((id, spot))
    }
  }
}

// Those of the squares that are on the grid are in the job, and every other is as it was.
pub spec fn brings_back_only(before: State, after: State, job_id: Text, asked: Set<Spot>) -> Bool {
  every id: Text, spot: Spot {
    if id == job_id and asked.has(spot) and is_on_grid(before, id, spot) {
      after.omissions.row((id, spot)) is none
    } else {
      after.omissions.row((id, spot)) == before.omissions.row((id, spot))
    }
  }
}

// No claim, note, check, notice or job has changed.
pub spec fn leaves_work_alone(before: State, after: State) -> Bool {
  identical(after.squares, before.squares)
    and identical(after.seams, before.seams)
    and identical(after.notices, before.notices)
    and identical(after.jobs, before.jobs)
}

// ## Edges

// Its squares are neighbors, with the one to the north or the west first.
pub spec fn is_edge(edge: Edge) -> Bool {
  Edge { first, second } = edge
  share_an_edge(first, second) and first.row <= second.row and first.column <= second.column
}

spec fn is_edge_of(spot: Spot, edge: Edge) -> Bool {
  is_edge(edge) and (edge.first == spot or edge.second == spot)
}
