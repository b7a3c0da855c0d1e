// The rules on claiming, releasing, finishing and sending back a square.
import ../../share/grid { Edge }
import ../records { Stage }
import ../roles
import ../state { State }

pub fn claims_stay_apart(before: State, after: State) -> Bool {
  after.squares.all_changes(before.squares, ((job_id, spot), _, _) => {
    not after.stage(job_id, spot).is_in_progress()
      or not spot.has_neighbor(other => after.stage(job_id, other).is_in_progress())
  })
}

pub fn stay_on_the_grid(before: State, after: State) -> Bool {
  after.squares.all_changes(before.squares, ((job_id, spot), old_square, _) => {
    old_square is not none or (after.jobs.get(job_id) is some(job) and job.grid.has(spot))
  })
}

pub fn move_in_turn(before: State, after: State, user_id: Str, role: Int) -> Bool {
  after.squares.all_changes(before.squares, ((job_id, spot), _, _) => {
    match (before.stage(job_id, spot), after.stage(job_id, spot)) {
      (:open, :in_progress(holder)) => holder == user_id
      (:in_progress(holder), :open) => holder == user_id or roles.is_lead(role)
      (:in_progress(holder), :finished(tracer)) => holder == user_id and tracer == user_id
      (:finished(_), to) => roles.may_review(role)
        and after.rework(job_id, spot)?.reviewer_id == user_id
        and is_reopened_by(user_id, to)
      else => false
    }
  })
}

// A square that's sent back is open, unless whoever sent it claimed it in the same change.
pub fn is_reopened_by(reviewer_id: Str, stage: Stage) -> Bool {
  stage is :open or stage == :in_progress(reviewer_id)
}

// No row is removed, since its revisions would then start again.
pub fn revisions_go_up(before: State, after: State) -> Bool {
  after.squares.all_changes(before.squares, (_, old_square, new_square) => {
    new_square is some(square) and square.revision > (old_square?.revision else 0)
  })
}

// A note is written when a square is sent back, and is then left alone until it's finished again.
pub fn notes_stay_true(before: State, after: State) -> Bool {
  after.squares.all_changes(before.squares, ((job_id, spot), old_square, new_square) => {
    rework = new_square?.rework
    match (before.stage(job_id, spot), after.stage(job_id, spot)) {
      (_, :finished(_)) => rework is none
      (:finished(tracer), _) => rework is some(written)
        and written.tracer_id == tracer
        and (written.beside is not some(other)
          or before.seams.has((job_id, Edge.between(spot, other))))
      else => rework == old_square?.rework
    }
  })
}
