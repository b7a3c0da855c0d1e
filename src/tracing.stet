// The steps that squares and their checks go through. Each asks access.stet first, and changes
// nothing if it's refused. A decision is then compared with what its screen showed, which comes
// last since any other refusal says more.
//
// The store's rules would all hold if every step were refused, or were taken on the wrong square.
// So each step claims just when it's accepted, and what it then does and leaves alone.
import calls { Seen }
import server/backend { Tx }
import ../share/grid { Edge, Spot }
import ./access { SquareAction }
import ./meaning
import ./records { Event, Note, Notice, Omission, Pass, Reason, Rework, Square, Stage, Step }
import ./roles
import ./state { State }
import ./versions { SeamVersion, SquareVersion }

pub fn claim_square(edit db: State, edit tx: Tx, job_id: Text, spot: Spot) {
  claim succeeds == meaning.is_free(old db, job_id, spot)
  claim if fails { identical(db, old db) }
  claim if succeeds {
    meaning.moves_only(old db, db, job_id, spot, :in_progress(tx.user_id), tx.now)
      and identical(db.seams, (old db).seams)
  }

  permit(db, tx, job_id, spot, :start)
  hold(edit db, edit tx, job_id, spot)
}

fn hold(edit db: State, edit tx: Tx, job_id: Text, spot: Spot) {
  set_stage(edit db, tx, job_id, spot, :in_progress(tx.user_id), db.rework(job_id, spot))
  record(edit db, edit tx, job_id, spot, :claimed)
  db.remove_notice(tx.user_id, job_id, spot)
}

pub fn release(edit db: State, edit tx: Tx, seen: Seen<SquareVersion>) {
  spec shown = meaning.square_as_shown(old db, seen.value)
  claim succeeds
    == (shown is some(square)
      and (old db).stage(seen.value.job_id, square) is :in_progress(holder)
      and (holder == tx.user_id or roles.is_lead(tx.role)))

  claim if fails { identical(db, old db) }
  claim if succeeds and shown is some(square) {
    meaning.moves_only(old db, db, seen.value.job_id, square, :open, tx.now)
      and identical(db.seams, (old db).seams)
  }

  (job_id, spot) = permit_as_seen(db, tx, seen, :release)
  :in_progress(holder_id) = db.stage(job_id, spot) else panic("only a held square is permitted")
  set_stage(edit db, tx, job_id, spot, :open, db.rework(job_id, spot))
  record(edit db, edit tx, job_id, spot, :released(holder_id))
  if holder_id != tx.user_id {
    notice = Notice { lead_id: tx.user_id, at: tx.now, revision: db.revision(job_id, spot) }
    db.put_notice(holder_id, job_id, spot, notice)
  }
}

pub fn finish(edit db: State, edit tx: Tx, seen: Seen<SquareVersion>) {
  spec shown = meaning.square_as_shown(old db, seen.value)
  claim succeeds
    == (shown is some(square)
      and (old db).stage(seen.value.job_id, square) == :in_progress(tx.user_id))

  claim if fails { identical(db, old db) }
  claim if succeeds and shown is some(square) {
    meaning.moves_only(old db, db, seen.value.job_id, square, :finished(tx.user_id), tx.now)
      and meaning.opens_only_its_checks(old db, db, seen.value.job_id, square, tx.now)
  }

  (job_id, spot) = permit_as_seen(db, tx, seen, :finish)
  set_stage(edit db, tx, job_id, spot, :finished(tx.user_id), none)
  spot.each_neighbor(other => {
    if db.stage(job_id, other).is_finished() {
      db.open_seam(job_id, Edge.between(spot, other), tx.now)
    }
  })

  record(edit db, edit tx, job_id, spot, :finished(db.check_count(job_id, spot)))
}

pub fn pass(edit db: State, edit tx: Tx, seen: Seen<SeamVersion>) {
  spec shown = meaning.check_as_shown(old db, seen.value)
  claim succeeds
    == (roles.may_review(tx.role)
      and seen.value.status is :waiting
      and shown is some(check)
      and (old db).stage(seen.value.job_id, check.first) != :finished(tx.user_id)
      and (old db).stage(seen.value.job_id, check.second) != :finished(tx.user_id))

  claim if fails { identical(db, old db) }
  claim if succeeds and shown is some(check) {
    meaning.passes_only(old db, db, seen.value.job_id, check, Pass {
      reviewer_id: tx.user_id,
      at: tx.now,
    })
  }

  SeamVersion { job_id, first, second, .. } = seen.value
  (edge, current) = versions.of_seam(db, job_id, first, second)
  if access.pass_refusal(db, access.writer(tx), job_id, edge) is some(refusal) { fail refusal }
  seen.check_unchanged(current)

  db.pass_seam(job_id, edge, Pass { reviewer_id: tx.user_id, at: tx.now })
  record(edit db, edit tx, job_id, edge.first, :passed(edge.second))
}

// Who is to fix a square that's sent back. With `myself`, whoever sends it back claims it too.
pub type Fixer = anyone | myself

pub fn send_back(edit db: State, edit tx: Tx, seen: Seen<SquareVersion>, note: Note, fixer: Fixer) {
  spec shown = meaning.square_as_shown(old db, seen.value)
  spec stage = if fixer is :myself { Stage.in_progress((old tx).user_id) } else { Stage.open }
  claim succeeds
    == (roles.may_review(tx.role)
      and shown is some(square)
      and (old db).stage(seen.value.job_id, square) is :finished(_)
      and (fixer is :anyone or meaning.has_idle_neighbors(old db, seen.value.job_id, square)))

  claim if fails { identical(db, old db) }
  claim if succeeds and shown is some(square) {
    meaning.moves_only(old db, db, seen.value.job_id, square, stage, tx.now)
      and meaning.cancels_only_its_checks(old db, db, seen.value.job_id, square)
      and db.rework(seen.value.job_id, square) is some(rework)
      and rework.note == note
      and rework.beside is none
  }

  (job_id, spot) = permit_as_seen(db, tx, seen, action_for(fixer))
  reopen(edit db, edit tx, job_id, spot, note, none, fixer)
}

// Sends back the square with this number, which has to be one of the seam's two.
pub fn send_back_from_seam(
  edit db: State,
  edit tx: Tx,
  seen: Seen<SeamVersion>,
  number: Int,
  note: Note,
  fixer: Fixer,
) {
  spec shown = meaning.check_as_shown(old db, seen.value)
  spec chosen = meaning.workable_square(old db, seen.value.job_id, number)
  spec stage = if fixer is :myself { Stage.in_progress((old tx).user_id) } else { Stage.open }
  claim succeeds
    == (roles.may_review(tx.role)
      and shown is some(check)
      and chosen is some(square)
      and (square == check.first or square == check.second)
      and (old db).stage(seen.value.job_id, square) is :finished(_)
      and (fixer is :anyone or meaning.has_idle_neighbors(old db, seen.value.job_id, square)))

  claim if fails { identical(db, old db) }
  claim if succeeds and shown is some(check) and chosen is some(square) {
    meaning.moves_only(old db, db, seen.value.job_id, square, stage, tx.now)
      and meaning.cancels_only_its_checks(old db, db, seen.value.job_id, square)
      and db.rework(seen.value.job_id, square) is some(rework)
      and rework.note == note
      and rework.beside == if square == check.first { check.second } else { check.first }
  }

  SeamVersion { job_id, first, second, .. } = seen.value
  (edge, current) = versions.of_seam(db, job_id, first, second)
  if number != first and number != second {
    fail calls.invalid("Choose square {first} or square {second}.", field: "number")
  }

  (spot, beside) = if number == first {
    (edge.first, edge.second)
  } else {
    (edge.second, edge.first)
  }

  permit(db, tx, job_id, spot, action_for(fixer))
  if current.status is :unready {
    fail calls.invalid("There's no check here now, since the other square isn't finished.")
  }

  seen.check_unchanged(current)
  reopen(edit db, edit tx, job_id, spot, note, beside, fixer)
}

table action_for(fixer: Fixer) -> SquareAction {
  :anyone => :send_back
  :myself => :take_over
}

// The square goes back to being open, and not to whoever traced it, since one of its neighbors may
// be in progress. A claim that follows is in the same change, so nobody can get the square first.
fn reopen(
  edit db: State,
  edit tx: Tx,
  job_id: Text,
  spot: Spot,
  note: Note,
  beside: Spot?,
  fixer: Fixer,
) {
  :finished(tracer_id) = db.stage(job_id, spot) else panic("only a finished square is permitted")
  rework = Rework { note, reviewer_id: tx.user_id, tracer_id, beside }
  record(edit db, edit tx, job_id, spot, :sent_back(rework, db.check_count(job_id, spot)))
  set_stage(edit db, tx, job_id, spot, :open, rework)
  spot.each_neighbor(other => db.cancel_seam(job_id, Edge.between(spot, other)))
  if fixer is :myself { hold(edit db, edit tx, job_id, spot) }
}

// Returns how many squares changed. It's judged by how they are now, so it takes no `Seen`.
pub fn leave_out(
  edit db: State,
  edit tx: Tx,
  job_id: Text,
  asked: Set<Spot>,
  reason: Reason,
) -> Int {
  claim succeeds
    == (roles.is_lead(tx.role)
      and not (old db).is_archived(job_id)
      and (any spot: Spot { meaning.is_in_job(old db, job_id, spot) and asked.has(spot) })
      and (any spot: Spot {
        meaning.is_in_job(old db, job_id, spot) and not asked.has(spot)
      })
      and every spot: Spot {
        if meaning.is_in_job(old db, job_id, spot) and asked.has(spot) {
          (old db).stage(job_id, spot) is :open
        }
      })

  claim if fails { identical(db, old db) }
  claim if succeeds {
    meaning.leaves_out_only(old db, db, job_id, asked, Omission {
      lead_id: tx.user_id,
      at: tx.now,
      reason,
    }) and meaning.leaves_work_alone(old db, db)
  }

  claim if succeeds {
    any spot: Spot { meaning.is_in_job(db, job_id, spot) }
  }

  grid = access.grid_for_leaving_out(db, access.writer(tx), job_id)
  in_job = grid.spots().filter(spot => not db.is_left_out(job_id, spot))
  spots = in_job.filter(spot => asked.has(spot))
  prove every spot: Spot {
    spots.has(spot) == (asked.has(spot) and meaning.is_in_job(db, job_id, spot))
  }

  first = spots.first() else fail calls.invalid("All that you chose is left out already.")
  if spots.first_where(spot => db.stage(job_id, spot) is not :open) is some(taken) {
    status = if db.stage(job_id, taken).is_finished() { "finished" } else { "in progress" }
    fail calls.invalid("Square {grid.number_of(taken)} is {status}, so it can't be left out.")
  }

  if in_job.all(spot => asked.has(spot)) {
    fail calls.invalid("At least one square has to stay in the job.")
  }

  db.put_left_out(job_id, spots, Omission { lead_id: tx.user_id, at: tx.now, reason })
  record(edit db, edit tx, job_id, first, :left_out(spots, reason))
  spots.size
}

// Returns how many squares changed.
pub fn bring_back(edit db: State, edit tx: Tx, job_id: Text, asked: Set<Spot>) -> Int {
  claim succeeds
    == (roles.is_lead(tx.role) and not (old db).is_archived(job_id) and any spot: Spot {
      asked.has(spot)
        and meaning.is_on_grid(old db, job_id, spot)
        and (old db).is_left_out(job_id, spot)
    })

  claim if fails { identical(db, old db) }
  claim if succeeds {
    meaning.brings_back_only(old db, db, job_id, asked) and meaning.leaves_work_alone(old db, db)
  }

  grid = access.grid_for_leaving_out(db, access.writer(tx), job_id)
  spots = grid.spots().filter(spot => asked.has(spot) and db.is_left_out(job_id, spot))
  first = spots.first() else fail calls.invalid("All that you chose is in the job already.")
  db.remove_left_out(job_id, spots)
  record(edit db, edit tx, job_id, first, :brought_back(spots))
  spots.size
}

fn permit(db: State, tx: Tx, job_id: Text, spot: Spot, action: SquareAction) {
  if access.square_refusal(db, access.writer(tx), job_id, spot, action) is some(refusal) {
    fail refusal
  }
}

// Returns the square's job, and where it is.
fn permit_as_seen(
  db: State,
  tx: Tx,
  seen: Seen<SquareVersion>,
  action: SquareAction,
) -> (Text, Spot) {
  (spot, current) = versions.of_square(db, seen.value.job_id, seen.value.number)
  permit(db, tx, current.job_id, spot, action)
  seen.check_unchanged(current)
  (current.job_id, spot)
}

fn set_stage(
  edit db: State,
  tx: Tx,
  job_id: Text,
  spot: Spot,
  take stage: Stage,
  take rework: Rework?,
) {
  revision = versions.next_revision(db, job_id, spot)
  db.put_square(job_id, spot, Square { stage, since: tx.now, revision, rework })
}

fn record(edit db: State, edit tx: Tx, job_id: Text, spot: Spot, take step: Step) {
  db.add_event(job_id, tx.new_id(), Event { at: tx.now, person_id: tx.user_id, spot, step })
}
