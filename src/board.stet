// A job's whole grid, as its screen draws it.
import server/backend { User }
import ../share/grid { Grid, Spot }
import ./access
import ./account { name_of }
import ./jobs { Details }
import ./progress { SeamStatus, SquareStatus }
import ./state { State }

// Who is tracing a square, or traced it last, and since when it has had its status.
pub data Analyst { id: Text, name: Text, since: Moment }

pub data Tile { key number: Int, status: SquareStatus, is_blocked: Bool, analyst: Analyst? }

// The check between the squares with these numbers.
pub data Stitch { first: Int, second: Int, status: SeamStatus, opened: Moment }

pub data Board {
  id: Text,
  details: Details,
  grid: Grid,
  is_archived: Bool,
  tiles: List<Tile>,
  stitches: List<Stitch>,
}

// This is the same for everyone, so the server runs it once for all the screens that follow it.
export query show(_: User, db: State, id: Text) -> Board {
  job = access.job(db, id)
  Board {
    id,
    details: Details(job),
    grid: job.grid,
    is_archived: job.is_archived,
    tiles: job.grid.spots().map(spot => tile(db, id, job.grid, spot)),
    stitches: stitches(db, id, job.grid),
  }
}

pub fn tile(db: State, job_id: Text, grid: Grid, spot: Spot) -> Tile {
  Tile {
    number: grid.number_of(spot),
    status: progress.square_status(db, job_id, grid, spot),
    is_blocked: progress.is_blocked(db, job_id, spot),
    analyst: analyst(db, job_id, spot),
  }
}

fn analyst(db: State, job_id: Text, spot: Spot) -> Analyst? {
  square = try db.squares.get((job_id, spot))
  id = match square.stage {
    :in_progress(analyst_id) | :finished(analyst_id) => analyst_id
    :open => try square.rework?.tracer_id
  }

  Analyst { id, name: name_of(db, id), since: square.since }
}

fn stitches(db: State, job_id: Text, grid: Grid) -> List<Stitch> {
  db.seams.all().under(job_id).map(row => {
    (_, edge) = row.key()
    Stitch {
      first: grid.number_of(edge.first),
      second: grid.number_of(edge.second),
      status: progress.seam_status(db, job_id, edge),
      opened: row.value().opened,
    }
  })
}
