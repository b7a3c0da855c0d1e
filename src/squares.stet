// What people do to one square.
import calls { Seen }
import server/backend { Tx, User }
import ../share/grid { Direction, Edge, Grid, Spot }
import ./access { SquareAction }
import ./account { name_of }
import ./board { Tile }
import ./meaning
import ./progress { SeamStatus }
import ./records { Note }
import ./state { State }
import ./tracing { Fixer }
import ./versions { SquareVersion }

// The note on a square that was sent back, and the square across the seam that failed, if one did.
pub data Fault { note: Text, reviewer: Text, beside: Int? }

// Who left a square out, when and why.
pub data LeftOut { lead: Text, at: Moment, reason: Text }

pub data Side { direction: Direction, neighbor: Tile, seam: SeamStatus }

pub data SquareDetail {
  version: SquareVersion,
  row: Int,
  column: Int,
  tile: Tile,
  fault: Fault?,
  left_out: LeftOut?,
  sides: List<Side>,
  allowed: List<SquareAction>,
  start_refusal: Text?,
  take_over_refusal: Text?,
}

export query detail(user: User, db: State, job_id: Text, number: Int) -> SquareDetail {
  claim succeeds == (db.jobs.row(job_id)?.grid.spot_of(number) is not none)

  // The panel is given the square's true status, and the version to decide by that goes with it.
  claim if succeeds {
    db.jobs.row(job_id)?.grid.spot_of(number) is some(square)
      and result.tile.status == meaning.square_status(db, job_id, number)
      and result.version == SquareVersion { job_id, number, revision: db.revision(job_id, square) }
  }

  (caller, grid) = (access.reader(user), access.job(db, job_id).grid)
  (spot, version) = versions.of_square(db, job_id, number)
  SquareDetail {
    version,
    row: spot.row,
    column: spot.column,
    tile: board.tile(db, job_id, grid, spot),
    fault: db.rework(job_id, spot).map(rework => Fault {
      note: rework.note,
      reviewer: name_of(db, rework.reviewer_id),
      beside: rework.beside.map(other => grid.number_of(other)),
    }),
    left_out: db.omissions.get((job_id, spot)).map(left_out => LeftOut {
      lead: name_of(db, left_out.lead_id),
      at: left_out.at,
      reason: left_out.reason,
    }),
    sides: Direction.all.filter_map(direction => side(db, job_id, grid, spot, direction)),
    allowed: SquareAction.all.filter(action => {
      access.square_refusal(db, caller, job_id, spot, action) is none
    }),
    start_refusal: access.square_refusal(db, caller, job_id, spot, :start)?.message,
    take_over_refusal: access.square_refusal(db, caller, job_id, spot, :take_over)?.message,
  }
}

// Returns none at the side of the grid, and all round a square that's left out.
fn side(db: State, job_id: Text, grid: Grid, spot: Spot, direction: Direction) -> Side? {
  other = try spot.next(direction)
  if not grid.has(other) or db.is_left_out(job_id, spot) { return none }
  Side {
    direction,
    neighbor: board.tile(db, job_id, grid, other),
    seam: progress.seam_status(db, job_id, Edge.between(spot, other)),
  }
}

export mutation start(edit db: State, edit tx: Tx, job_id: Text, number: Int) {
  claim succeeds
    == (meaning.workable_square(old db, job_id, number) is some(spot)
      and meaning.is_free(old db, job_id, spot))

  claim if succeeds {
    meaning.workable_square(old db, job_id, number) is some(spot)
      and meaning.moves_only(old db, db, job_id, spot, :in_progress(tx.user_id), tx.now)
  }

  tracing.claim_square(edit db, edit tx, job_id, access.spot(access.job(db, job_id), number))
}

export mutation release(edit db: State, edit tx: Tx, seen: Seen<SquareVersion>) {
  tracing.release(edit db, edit tx, seen)
}

export mutation finish(edit db: State, edit tx: Tx, seen: Seen<SquareVersion>) {
  tracing.finish(edit db, edit tx, seen)
}

// For a mistake that isn't at a seam, or a square that was marked finished too soon.
export mutation send_back(
  edit db: State,
  edit tx: Tx,
  seen: Seen<SquareVersion>,
  note: Note,
  fixer: Fixer = :anyone,
) {
  tracing.send_back(edit db, edit tx, seen, note, fixer)
}
