// The check on one edge, which the screens call a seam.
import calls { Seen }
import server/backend { Tx, User }
import ../share/grid { Edge, Grid, Spot }
import ./access { Caller }
import ./account { name_of }
import ./board { Tile }
import ./meaning
import ./records { Note }
import ./state { State }
import ./tracing { Fixer }
import ./versions { SeamVersion }

// One of a seam's squares, and how many checks would be canceled if it were sent back.
pub data Half { tile: Tile, check_count: Int, take_over_refusal: Text? }

pub data SeamDetail {
  version: SeamVersion,
  halves: (Half, Half),
  is_stacked: Bool,  // whether one square is north of the other
  since: Moment?,    // when the check was opened, or passed
  passed_by: Text?,
  pass_refusal: Text?,
  may_send_back: Bool,
  last_sent_back: (Int, Int),  // as each square's revision, for site/src/deciding.stet
  next: (Int, Int)?,           // the squares of another check that this person may pass
}

export query detail(user: User, db: State, job_id: Text, first: Int, second: Int) -> SeamDetail {
  claim succeeds
    == (db.jobs.row(job_id)?.grid is some(size)
      and size.spot_of(first) is some(a)
      and size.spot_of(second) is some(b)
      and meaning.is_edge(Edge { first: a, second: b }))

  // The panel is given the seam's true status, in the version to decide by.
  claim if succeeds {
    db.jobs.row(job_id) is some(job)
      and job.grid.spot_of(first) is some(a)
      and job.grid.spot_of(second) is some(b)
      and result.version == SeamVersion {
        job_id,
        first,
        second,
        revisions: (db.revision(job_id, a), db.revision(job_id, b)),
        status: meaning.seam_status(db, job_id, Edge { first: a, second: b }),
      }
  }

  (caller, grid) = (access.reader(user), access.job(db, job_id).grid)
  (edge, version) = versions.of_seam(db, job_id, first, second)
  seam = db.seams.get((job_id, edge))
  SeamDetail {
    version,
    halves: (
      half(db, caller, job_id, grid, edge.first),
      half(db, caller, job_id, grid, edge.second),
    ),
    is_stacked: edge.first.column == edge.second.column,
    since: seam.map(it => it.pass?.at else it.opened),
    passed_by: seam?.pass.map(it => name_of(db, it.reviewer_id)),
    pass_refusal: access.pass_refusal(db, caller, job_id, edge)?.message,
    may_send_back: seam is not none
      and access.square_refusal(db, caller, job_id, edge.first, :send_back) is none,
    last_sent_back: (
      versions.last_sent_back(db, job_id, edge.first),
      versions.last_sent_back(db, job_id, edge.second),
    ),
    next: next_check(db, caller, job_id, edge).map(it => grid.numbers_of(it)),
  }
}

fn half(db: State, caller: Caller, job_id: Text, grid: Grid, spot: Spot) -> Half {
  Half {
    tile: board.tile(db, job_id, grid, spot),
    check_count: db.check_count(job_id, spot),
    take_over_refusal: access.square_refusal(db, caller, job_id, spot, :take_over)?.message,
  }
}

// Goes across the map and then round to its start, so that a reviewer works on nearby ground, and
// can skip a check without being led straight back to it.
fn next_check(db: State, caller: Caller, job_id: Text, current: Edge) -> Edge? {
  edges = access.passable_edges(db, caller, job_id).filter(edge => edge != current)
  edges.first_where(edge => edge > current) else edges.first()
}

export mutation pass(edit db: State, edit tx: Tx, seen: Seen<SeamVersion>) {
  tracing.pass(edit db, edit tx, seen)
}

// Sends back the square with this number, which has to be one of the seam's two.
export mutation send_back(
  edit db: State,
  edit tx: Tx,
  seen: Seen<SeamVersion>,
  number: Int,
  note: Note,
  fixer: Fixer = :anyone,
) {
  tracing.send_back_from_seam(edit db, edit tx, seen, number, note, fixer)
}
