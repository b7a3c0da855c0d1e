// The steps that squares and their checks go through. Each asks access.stet first, and changes
// nothing if it's refused.
import server/backend { Tx }
import ../share/grid { Edge, Spot }
import ./access { SquareAction }
import ./records { Pass, Seam, Square, Stage }
import ./state { State }

pub fn start(edit db: State, edit tx: Tx, job_id: Text, spot: Spot) {
  permit(db, tx, job_id, spot, :start)
  set_stage(edit db, tx, job_id, spot, :in_progress(tx.user_id))
}

pub fn release(edit db: State, edit tx: Tx, job_id: Text, spot: Spot) {
  permit(db, tx, job_id, spot, :release)
  set_stage(edit db, tx, job_id, spot, :open)
}

pub fn finish(edit db: State, edit tx: Tx, job_id: Text, spot: Spot) {
  permit(db, tx, job_id, spot, :finish)
  set_stage(edit db, tx, job_id, spot, :finished(tx.user_id))
  spot.each_neighbor(other => {
    if db.stage(job_id, other).is_finished() {
      db.seams.insert((job_id, Edge.between(spot, other)), Seam { opened: tx.now })
    }
  })
}

pub fn pass(edit db: State, edit tx: Tx, job_id: Text, edge: Edge) {
  if access.pass_refusal(db, access.writer(tx), job_id, edge) is some(refusal) { fail refusal }
  _ = db.seams.update((job_id, edge), seam => {
    seam.pass = Pass { reviewer_id: tx.user_id, at: tx.now }
  })
}

fn permit(db: State, tx: Tx, job_id: Text, spot: Spot, action: SquareAction) {
  if access.square_refusal(db, access.writer(tx), job_id, spot, action) is some(refusal) {
    fail refusal
  }
}

fn set_stage(edit db: State, tx: Tx, job_id: Text, spot: Spot, take stage: Stage) {
  revision = db.revision(job_id, spot) + 1
  db.squares.put((job_id, spot), Square { stage, since: tx.now, revision })
}
