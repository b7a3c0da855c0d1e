// The steps that squares and their checks go through. Each asks access.stet first, and changes
// nothing if it's refused.
import server/backend { Tx }
import ../share/grid { Edge, Spot }
import ./access { SquareAction }
import ./records { Event, Note, Pass, Rework, Seam, Square, Stage, Step }
import ./state { State }

pub fn start(edit db: State, edit tx: Tx, job_id: Text, spot: Spot) {
  // The rules would all hold if every claim were refused, so this says just when one is accepted.
  claim succeeds
    == ((old db).jobs.row(job_id) is some(job)
      and not job.is_archived
      and job.grid.has(spot)
      and (old db).stage(job_id, spot) is :open
      and every other: Spot {
        if grid.share_an_edge(spot, other) { not (old db).stage(job_id, other).is_in_progress() }
      })

  claim if succeeds { db.stage(job_id, spot) == :in_progress(tx.user_id) }

  permit(db, tx, job_id, spot, :start)
  set_stage(edit db, tx, job_id, spot, :in_progress(tx.user_id), db.rework(job_id, spot))
  record(edit db, edit tx, job_id, spot, :claimed)
}

pub fn release(edit db: State, edit tx: Tx, job_id: Text, spot: Spot) {
  permit(db, tx, job_id, spot, :release)
  :in_progress(holder_id) = db.stage(job_id, spot) else panic("only a held square is permitted")
  set_stage(edit db, tx, job_id, spot, :open, db.rework(job_id, spot))
  record(edit db, edit tx, job_id, spot, :released(holder_id))
}

pub fn finish(edit db: State, edit tx: Tx, job_id: Text, spot: Spot) {
  permit(db, tx, job_id, spot, :finish)
  set_stage(edit db, tx, job_id, spot, :finished(tx.user_id), none)
  spot.each_neighbor(other => {
    if db.stage(job_id, other).is_finished() {
      db.seams.insert((job_id, Edge.between(spot, other)), Seam { opened: tx.now })
    }
  })

  record(edit db, edit tx, job_id, spot, :finished(db.check_count(job_id, spot)))
}

pub fn pass(edit db: State, edit tx: Tx, job_id: Text, edge: Edge) {
  if access.pass_refusal(db, access.writer(tx), job_id, edge) is some(refusal) { fail refusal }
  _ = db.seams.update((job_id, edge), seam => {
    seam.pass = Pass { reviewer_id: tx.user_id, at: tx.now }
  })

  record(edit db, edit tx, job_id, edge.first, :passed(edge.second))
}

// The square goes back to being open, and not to whoever traced it, since one of its neighbors may
// be in progress.
pub fn send_back(edit db: State, edit tx: Tx, job_id: Text, spot: Spot, note: Note, beside: Spot?) {
  // The checks on its own edges are canceled, and every other is just as it was.
  claim if succeeds {
    every id: Text, edge: Edge {
      is_own = id == job_id and edge.is_real() and edge.borders(spot)
      db.seams.row((id, edge)) == if is_own { none } else { (old db).seams.row((id, edge)) }
    }
  }

  // No other square loses its work.
  claim if succeeds { db.squares.differs_only_at((old db).squares, (job_id, spot)) }

  permit(db, tx, job_id, spot, :send_back)
  :finished(tracer_id) = db.stage(job_id, spot) else panic("only a finished square is permitted")
  rework = Rework { note, reviewer_id: tx.user_id, tracer_id, beside }
  record(edit db, edit tx, job_id, spot, :sent_back(rework, db.check_count(job_id, spot)))
  set_stage(edit db, tx, job_id, spot, :open, rework)
  spot.each_neighbor(other => db.seams.remove((job_id, Edge.between(spot, other))))
}

fn permit(db: State, tx: Tx, job_id: Text, spot: Spot, action: SquareAction) {
  if access.square_refusal(db, access.writer(tx), job_id, spot, action) is some(refusal) {
    fail refusal
  }
}

fn set_stage(
  edit db: State,
  tx: Tx,
  job_id: Text,
  spot: Spot,
  take stage: Stage,
  take rework: Rework?,
) {
  revision = db.revision(job_id, spot) + 1
  db.squares.put((job_id, spot), Square { stage, since: tx.now, revision, rework })
}

fn record(edit db: State, edit tx: Tx, job_id: Text, spot: Spot, take step: Step) {
  db.events.insert((job_id, tx.new_id()), Event { at: tx.now, person_id: tx.user_id, spot, step })
}
