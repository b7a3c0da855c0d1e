// What people do to one square.
import calls { Seen }
import server/backend { Tx, User }
import ../share/grid { Spot }
import ./access { SquareAction }
import ./records { Note }
import ./state { State }
import ./tracing

// A square as someone saw it when they decided what to do with it.
pub data SquareVersion { job_id: Text, number: Int, revision: Int }

pub data SquareDetail { version: SquareVersion, allowed: List<SquareAction> }

// Returns where a square is, and how it is now.
fn find(db: State, job_id: Text, number: Int) -> (Spot, SquareVersion) {
  spot = access.spot(access.job(db, job_id), number)
  (spot, SquareVersion { job_id, number, revision: db.revision(job_id, spot) })
}

export query detail(user: User, db: State, job_id: Text, number: Int) -> SquareDetail {
  (caller, (spot, version)) = (access.reader(user), find(db, job_id, number))
  SquareDetail {
    version,
    allowed: SquareAction.all.filter(
      action => access.square_refusal(db, caller, job_id, spot, action) is none
    ),
  }
}

export mutation start(edit db: State, edit tx: Tx, job_id: Text, number: Int) {
  tracing.start(edit db, edit tx, job_id, access.spot(access.job(db, job_id), number))
}

// The comparison with what was seen comes last, since any other refusal says more. If it fails,
// nothing is saved.
export mutation release(edit db: State, edit tx: Tx, seen: Seen<SquareVersion>) {
  (spot, current) = find(db, seen.value.job_id, seen.value.number)
  tracing.release(edit db, edit tx, current.job_id, spot)
  seen.check_unchanged(current)
}

export mutation finish(edit db: State, edit tx: Tx, seen: Seen<SquareVersion>) {
  (spot, current) = find(db, seen.value.job_id, seen.value.number)
  tracing.finish(edit db, edit tx, current.job_id, spot)
  seen.check_unchanged(current)
}

// For a fault that isn't at a seam, or a square that was marked finished by mistake.
export mutation send_back(edit db: State, edit tx: Tx, seen: Seen<SquareVersion>, note: Note) {
  (spot, current) = find(db, seen.value.job_id, seen.value.number)
  tracing.send_back(edit db, edit tx, current.job_id, spot, note, none)
  seen.check_unchanged(current)
}
