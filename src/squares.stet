// What people do to one square.
import calls { Seen }
import server/backend { Tx, User }
import ../share/grid { Spot }
import ./access { SquareAction }
import ./state { State }
import ./tracing

// A square as someone saw it when they decided what to do with it.
pub data SquareVersion { job_id: Text, number: Int, revision: Int }

pub data SquareDetail { version: SquareVersion, allowed: List<SquareAction> }

export query detail(user: User, db: State, job_id: Text, number: Int) -> SquareDetail {
  (caller, spot) = (access.reader(user), access.spot(access.job(db, job_id), number))
  SquareDetail {
    version: SquareVersion { job_id, number, revision: db.revision(job_id, spot) },
    allowed: SquareAction.all.filter(
      action => access.square_refusal(db, caller, job_id, spot, action) is none
    ),
  }
}

export mutation start(edit db: State, edit tx: Tx, job_id: Text, number: Int) {
  tracing.start(edit db, edit tx, job_id, access.spot(access.job(db, job_id), number))
}

export mutation release(edit db: State, edit tx: Tx, seen: Seen<SquareVersion>) {
  spot = unchanged_spot(db, tx, seen, :release)
  tracing.release(edit db, edit tx, seen.value.job_id, spot)
}

export mutation finish(edit db: State, edit tx: Tx, seen: Seen<SquareVersion>) {
  spot = unchanged_spot(db, tx, seen, :finish)
  tracing.finish(edit db, edit tx, seen.value.job_id, spot)
}

// Returns where the square is, if it's as the person saw it. Any other refusal comes first, since
// it says more than that something has changed.
fn unchanged_spot(db: State, tx: Tx, seen: Seen<SquareVersion>, action: SquareAction) -> Spot {
  SquareVersion { job_id, number, .. } = seen.value
  spot = access.spot(access.job(db, job_id), number)
  tracing.permit(db, tx, job_id, spot, action)
  seen.check_unchanged(SquareVersion { job_id, number, revision: db.revision(job_id, spot) })
  spot
}
