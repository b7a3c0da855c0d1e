// A job's whole grid, as its screen draws it.
import server/backend { User }
import ../share/grid { Edge, Grid, Spot }
import ./access
import ./account { name_of }
import ./jobs { Details }
import ./meaning
import ./progress { SeamStatus, SquareStatus }
import ./state { State }

// Who is tracing a square, or traced it last, and since when it has had its status.
pub data Analyst { id: Text, name: Text, since: Moment }

pub data Tile { key number: Int, status: SquareStatus, is_blocked: Bool, analyst: Analyst? }

// The check between the squares with these numbers.
pub data Stitch { first: Int, second: Int, status: SeamStatus, opened: Moment }

pub data Board {
  id: Text,
  details: Details,
  grid: Grid,
  is_archived: Bool,
  tiles: List<Tile>,
  stitches: List<Stitch>,
}

// This is the same for everyone, so the server runs it once for all the screens that follow it.
export query show(_: User, db: State, id: Text) -> Board {
  claim succeeds == (db.jobs.row(id) is not none)
  claim if succeeds {
    db.jobs.row(id)?.grid == result.grid
      and result.tiles.size == result.grid.rows * result.grid.columns
  }

  claim if succeeds {
    every i, shown in result.tiles {
      shown.number == i + 1
        and shown.status == meaning.square_status(db, id, i + 1)
        and shown.is_blocked == meaning.is_blocked(db, id, i + 1)
    }
  }

  claim if succeeds { are_its_stitches(db, id, result.grid, result.stitches) }

  job = access.job(db, id)
  Board {
    id,
    details: Details(job),
    grid: job.grid,
    is_archived: job.is_archived,
    tiles: job.grid.spots().map(spot => tile(db, id, job.grid, spot)),
    stitches: stitches(db, id, job.grid),
  }
}

// Every check of this job is there once, with its true status, and nothing else is.
spec fn are_its_stitches(db: State, job_id: Text, grid: Grid, shown: [Stitch]) -> Bool {
  shown.size == db.seams.count_in(:under(job_id))
    and (every edge: Edge {
      if db.seams.row((job_id, edge)) is not none {
        any one in shown { is_stitch_for(db, job_id, grid, edge, one) }
      }
    })
    and every stitch in shown {
      stitch.status is not :unready
        and any edge: Edge { is_stitch_for(db, job_id, grid, edge, stitch) }
    }
}

spec fn is_stitch_for(db: State, job_id: Text, grid: Grid, edge: Edge, stitch: Stitch) -> Bool {
  stitch.first == grid.number_of(edge.first)
    and stitch.second == grid.number_of(edge.second)
    and stitch.status == meaning.seam_status(db, job_id, edge)
}

pub fn tile(db: State, job_id: Text, grid: Grid, spot: Spot) -> Tile {
  Tile {
    number: grid.number_of(spot),
    status: progress.square_status(db, job_id, grid, spot),
    is_blocked: progress.is_blocked(db, job_id, spot),
    analyst: analyst(db, job_id, spot),
  }
}

fn analyst(db: State, job_id: Text, spot: Spot) -> Analyst? {
  square = try db.squares.get((job_id, spot))
  id = match square.stage {
    :in_progress(analyst_id) | :finished(analyst_id) => analyst_id
    :open => try square.rework?.tracer_id
  }

  Analyst { id, name: name_of(db, id), since: square.since }
}

fn stitches(db: State, job_id: Text, grid: Grid) -> List<Stitch> {
  claim are_its_stitches(db, job_id, grid, result)

  keys = db.seams.all().under(job_id).keys()
  prove every edge: Edge {
    if db.seams.row((job_id, edge)) is not none { keys.has((job_id, edge)) }
  }

  keys.map(((_, edge)) => stitch(db, job_id, grid, edge))
}

fn stitch(db: State, job_id: Text, grid: Grid, edge: Edge) -> Stitch {
  claim is_stitch_for(db, job_id, grid, edge, result)

  Stitch {
    first: grid.number_of(edge.first),
    second: grid.number_of(edge.second),
    status: progress.seam_status(db, job_id, edge),
    opened: db.seams.get((job_id, edge))?.opened else panic("only a check has a stitch"),
  }
}
