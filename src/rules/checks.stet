// The rules on opening, passing and canceling a check.
import ../../share/grid { Edge, Spot }
import ../roles
import ../state { State }

pub fn are_between_finished_squares(before: State, after: State) -> Bool {
  seams_follow_squares(before, after) and seams_join_finished_squares(before, after)
}

// A square that's newly finished has a check with each finished neighbor, and one that's no longer
// finished has none.
fn seams_follow_squares(before: State, after: State) -> Bool {
  after.squares.all_changes(before.squares, ((job_id, spot), _, _) => {
    match (before.stage(job_id, spot).is_finished(), after.stage(job_id, spot).is_finished()) {
      (false, true) => not spot.has_neighbor(other => {
        after.stage(job_id, other).is_finished()
          and not after.seams.has((job_id, Edge.between(spot, other)))
      })
      (true, false) =>
        not spot.has_neighbor(other => after.seams.has((job_id, Edge.between(spot, other))))
      else => true
    }
  })
}

// A check is added only between two finished neighbors, and isn't removed while they're finished.
fn seams_join_finished_squares(before: State, after: State) -> Bool {
  after.seams.all_changes(before.seams, ((job_id, edge), old_seam, new_seam) => {
    is_due = edge.is_real()
      and after.stage(job_id, edge.first).is_finished()
      and after.stage(job_id, edge.second).is_finished()

    if new_seam is none { not is_due } else { is_due or old_seam is not none }
  })
}

pub fn passes_are_earned(before: State, after: State, user_id: Text, role: Int) -> Bool {
  after.seams.all_changes(before.seams, ((job_id, edge), old_seam, new_seam) => {
    seam = new_seam else return true
    previous = old_seam else return seam.pass is none
    previous.pass is none
      and seam.pass?.reviewer_id == user_id
      and roles.may_review(role)
      and after.stage(job_id, edge.first) != :finished(user_id)
      and after.stage(job_id, edge.second) != :finished(user_id)
  })
}

pub fn stand_until_sent_back(before: State, after: State) -> Bool {
  after.seams.all_changes(before.seams, ((job_id, edge), _, new_seam) => {
    new_seam is not none
      or was_sent_back(before, after, job_id, edge.first)
      or was_sent_back(before, after, job_id, edge.second)
  })
}

fn was_sent_back(before: State, after: State, job_id: Text, spot: Spot) -> Bool {
  before.stage(job_id, spot).is_finished() and not after.stage(job_id, spot).is_finished()
}
