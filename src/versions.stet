// What a screen showed of a square or a seam when someone decided on it. Each step in tracing.stet
// compares that with how it is now. site/src/deciding.stet chooses which version a panel sends.
import json { Json }
import ../share/grid { Edge, Spot }
import ./access
import ./progress { SeamStatus }
import ./state { State }

pub data SquareVersion { job_id: Text, number: Int, revision: Int }

pub SquareVersion is Json

// If a square is sent back and finished again, the new check is told from the old one by that
// square's revision.
pub data SeamVersion {
  job_id: Text,
  first: Int,
  second: Int,
  revisions: (Int, Int),
  status: SeamStatus,
}

pub SeamVersion is Json

// Returns where a square is, and how it is now.
pub fn of_square(db: State, job_id: Text, number: Int) -> (Spot, SquareVersion) {
  spot = access.spot(access.job(db, job_id), number)
  (spot, SquareVersion { job_id, number, revision: db.revision(job_id, spot) })
}

// Returns the edge between two squares, and its seam as it is now.
pub fn of_seam(db: State, job_id: Text, first: Int, second: Int) -> (Edge, SeamVersion) {
  edge = access.edge(access.job(db, job_id), first, second)
  revisions = (db.revision(job_id, edge.first), db.revision(job_id, edge.second))
  status = progress.seam_status(db, job_id, edge)
  (edge, SeamVersion { job_id, first, second, revisions, status })
}

// ## Revisions
// A square's revision is the count of its claims, releases, finishes and sendings back, and each of
// those has one entry in the history. `last_sent_back` relies on that, and so does
// `is_only_claimed` in site/src/deciding.stet. tracing.tests checks it.

pub fn next_revision(db: State, job_id: Text, spot: Spot) -> Int { db.revision(job_id, spot) + 1 }

// The revision that a square got when it was last sent back, or 0 if it never was. An entry doesn't
// save its revision, so this counts the changes up to it.
pub fn last_sent_back(db: State, job_id: Text, spot: Spot) -> Int {
  events = db.events.all_with_key(it => it.square, (job_id, spot)).values()
  changes =
    events.filter(it => it.step is :claimed | :released(_) | :finished(_) | :sent_back(_, _))
  changes.find_last_where(it => it.step is :sent_back(_, _)).map(index => index + 1) else 0
}
