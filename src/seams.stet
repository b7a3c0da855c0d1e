// The check on one edge, which the screens call a seam.
import calls { Seen }
import server/backend { Tx, User }
import ../share/grid { Edge }
import ./access
import ./progress { SeamStatus }
import ./records { Note }
import ./state { State }
import ./tracing

// A seam as someone saw it when they decided on it. If a square is sent back and finished again,
// the new check is told from the old one by that square's revision.
pub data SeamVersion {
  job_id: Text,
  first: Int,
  second: Int,
  revisions: (Int, Int),
  status: SeamStatus,
}

pub data SeamDetail { version: SeamVersion, may_pass: Bool }

// Returns the edge between two squares, and its seam as it is now.
fn find(db: State, job_id: Text, first: Int, second: Int) -> (Edge, SeamVersion) {
  edge = access.edge(access.job(db, job_id), first, second)
  revisions = (db.revision(job_id, edge.first), db.revision(job_id, edge.second))
  (
    edge,
    SeamVersion {
      job_id,
      first,
      second,
      revisions,
      status: progress.seam_status(db, job_id, edge),
    },
  )
}

export query detail(user: User, db: State, job_id: Text, first: Int, second: Int) -> SeamDetail {
  (edge, version) = find(db, job_id, first, second)
  SeamDetail {
    version,
    may_pass: access.pass_refusal(db, access.reader(user), job_id, edge) is none,
  }
}

// The comparison comes last, since any other refusal says more. If it fails, nothing is saved.
export mutation pass(edit db: State, edit tx: Tx, seen: Seen<SeamVersion>) {
  SeamVersion { job_id, first, second, .. } = seen.value
  (edge, current) = find(db, job_id, first, second)
  tracing.pass(edit db, edit tx, job_id, edge)
  seen.check_unchanged(current)
}

// Sends back the square with this number, which has to be one of the seam's two.
export mutation send_back(
  edit db: State,
  edit tx: Tx,
  seen: Seen<SeamVersion>,
  number: Int,
  note: Note,
) {
  SeamVersion { job_id, first, second, .. } = seen.value
  (edge, current) = find(db, job_id, first, second)
  if number != first and number != second {
    fail calls.invalid("Choose square {first} or square {second}.", field: "number")
  }

  (spot, beside) = if number == first {
    (edge.first, edge.second)
  } else {
    (edge.second, edge.first)
  }

  tracing.send_back(edit db, edit tx, job_id, spot, note, beside)
  if current.status is :unready {
    fail calls.invalid("There's no check here now, since the other square isn't finished.")
  }

  seen.check_unchanged(current)
}
