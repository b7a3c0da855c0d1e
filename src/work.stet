// What there is for one person to do.
import calls
import server/backend { Tx, User }
import ../share/grid { Grid, Spot }
import ./access { Caller }
import ./meaning
import ./names
import ./progress
import ./state { State }
import ./tracing

// A square that this person holds, or one of theirs that was sent back. `fault` is then its note.
pub data OwnSquare {
  job_id: Text,
  job_name: Text,
  number: Int,
  since: Moment,
  fault: Text?,
  is_blocked: Bool,
}

// The longest wait comes first.
export query own_squares(user: User, db: State) -> List<OwnSquare> {
  var found = List<OwnSquare>()
  for row in db.squares.all_with_key(it => it.pending, user.id) {
    ((job_id, spot), square) = (row.key(), row.value())
    job = access.job(db, job_id)
    if job.is_archived or db.is_left_out(job_id, spot) { continue }
    note: Text? = if square.stage is :open { square.rework?.note } else { none }
    number = job.grid.number_of(spot)
    is_blocked = progress.is_blocked(db, job_id, spot)
    found.push(OwnSquare {
      job_id,
      job_name: names.shown(job.name),
      number,
      since: square.since,
      fault: note,
      is_blocked,
    })
  }

  found.sorted_by(square => square.since)
}

// `first_check` has the squares of the first of the checks that this person may pass.
pub data Openings { has_free_square: Bool, check_count: Int, first_check: (Int, Int)? }

export query openings(user: User, db: State, job_id: Text) -> Openings {
  // The button is offered just when start_next would accept it.
  claim succeeds == (db.jobs.row(job_id) is not none)
  claim if succeeds {
    result.has_free_square == any spot: Spot { meaning.is_free(db, job_id, spot) }
  }

  (caller, grid) = (access.reader(user), access.job(db, job_id).grid)
  edges = access.passable_edges(db, caller, job_id)
  Openings {
    has_free_square: grid.spots().any(spot => is_free(db, caller, job_id, spot)),
    check_count: edges.size,
    first_check: edges.first().map(edge => grid.numbers_of(edge)),
  }
}

// Returns the square's number. The server chooses it, so that analysts who ask together each get
// one, where they'd collide if their screens chose.
export mutation start_next(edit db: State, edit tx: Tx, job_id: Text) -> Int {
  claim succeeds == any spot: Spot { meaning.is_free(old db, job_id, spot) }
  claim if succeeds {
    meaning.workable_square(old db, job_id, result) is some(spot)
      and meaning.moves_only(old db, db, job_id, spot, :in_progress(tx.user_id), tx.now)
  }

  grid = access.job(db, job_id).grid
  spot = best_square(db, access.writer(tx), job_id, grid)
    else fail calls.invalid("No square is free to claim just now.")
  tracing.claim_square(edit db, edit tx, job_id, spot)
  grid.number_of(spot)
}

fn is_free(db: State, caller: Caller, job_id: Text, spot: Spot) -> Bool {
  claim result == meaning.is_free(db, job_id, spot)

  access.square_refusal(db, caller, job_id, spot, :start) is none
}

// Among equals, it's the one with the most finished neighbors, so that settled areas grow.
fn best_square(db: State, caller: Caller, job_id: Text, grid: Grid) -> Spot? {
  claim if result is some(best) { is_free(db, caller, job_id, best) }
  claim if result is none {
    every spot: Spot { not (grid.has(spot) and is_free(db, caller, job_id, spot)) }
  }

  free = grid.spots().filter(spot => is_free(db, caller, job_id, spot))
  free.min_by(spot => {
    finished_neighbors = spot.neighbors().count(other => db.stage(job_id, other).is_finished())
    (turn(db, caller, job_id, spot), -finished_neighbors, grid.number_of(spot))
  })
}

// An analyst's own rework comes first, and other people's is left to them until nothing else is.
fn turn(db: State, caller: Caller, job_id: Text, spot: Spot) -> Int {
  rework = db.rework(job_id, spot) else return 2
  if rework.tracer_id == caller.id { 1 } else { 3 }
}
