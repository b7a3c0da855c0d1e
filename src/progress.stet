// How far along a square, a seam or a whole job is. None of this is saved, so it can't fall out of
// step with the squares and their checks.
import ../share/grid { Edge, Grid, Spot }
import ./state { State }

pub type SquareStatus = settled | finished | in_progress | sent_back | open | left_out

// A seam is `unready`, and has no check, until both of its squares are finished.
pub type SeamStatus = unready | waiting | passed

pub fn square_status(db: State, job_id: Text, size: Grid, spot: Spot) -> SquareStatus {
  claim (result is :settled)
    == (not db.is_left_out(job_id, spot)
      and db.squares.row((job_id, spot))?.stage is some(:finished(_))
      and every other: Spot {
        if grid.share_an_edge(spot, other)
            and other.row <= size.rows
            and other.column <= size.columns
            and not db.is_left_out(job_id, other) {
          db.seams.row((job_id, Edge.between(spot, other))) is some(seam) and seam.pass is not none
        }
      })

  if db.is_left_out(job_id, spot) { return :left_out }
  match db.stage(job_id, spot) {
    :open => if db.rework(job_id, spot) is none { :open } else { :sent_back }
    :in_progress(_) => :in_progress
    :finished(_) => if has_unpassed_seam(db, job_id, size, spot) { :finished } else { :settled }
  }
}

fn has_unpassed_seam(db: State, job_id: Text, size: Grid, spot: Spot) -> Bool {
  spot.has_neighbor(other => {
    size.has(other)
      and seam_status(db, job_id, Edge.between(spot, other)) is not :passed
      and not db.is_left_out(job_id, other)
  })
}

// Nobody is told that a square is settled while the ground next to it has yet to be traced, or is
// being traced again.
pub proof fn settled_squares_have_finished_neighbors(
  db: State,
  job_id: Text,
  size: Grid,
  spot: Spot,
  other: Spot,
) {
  require db.is_valid() and size.has(other) and grid.share_an_edge(spot, other)
  claim if square_status(db, job_id, size, spot) is :settled {
    db.stage(job_id, other).is_finished() or db.is_left_out(job_id, other)
  }
}

pub fn seam_status(db: State, job_id: Text, edge: Edge) -> SeamStatus {
  seam = db.seams.get((job_id, edge)) else return :unready
  if seam.pass is none { :waiting } else { :passed }
}

// Whether a square can't be claimed only because a neighbor is in progress.
pub fn is_blocked(db: State, job_id: Text, spot: Spot) -> Bool {
  db.stage(job_id, spot) is :open
    and spot.has_neighbor(other => db.stage(job_id, other).is_in_progress())
    and not db.is_left_out(job_id, spot)
}
