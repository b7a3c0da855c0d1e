// The tests behind the rules in state.stet. Each compares the store before and after one change,
// and reads only the rows that it touched and their neighbors.
import ./roles
import ./state { State }

// ## Squares

pub fn claims_stay_apart(before: State, after: State) -> Bool {
  after.squares.all_changes(before.squares, ((job_id, spot), _, _) => {
    not after.stage(job_id, spot).is_in_progress()
      or not spot.has_neighbor(other => after.stage(job_id, other).is_in_progress())
  })
}

pub fn squares_fit(before: State, after: State) -> Bool {
  after.squares.all_changes(before.squares, ((job_id, spot), old_square, _) => {
    old_square is not none or (after.jobs.get(job_id) is some(job) and job.grid.has(spot))
  })
}

pub fn squares_move_in_turn(before: State, after: State, user_id: Str, role: Int) -> Bool {
  after.squares.all_changes(before.squares, ((job_id, spot), _, _) => {
    match (before.stage(job_id, spot), after.stage(job_id, spot)) {
      (:open, :in_progress(holder)) => holder == user_id
      (:in_progress(holder), :open) => holder == user_id or roles.is_lead(role)
      (:in_progress(holder), :finished(tracer)) => holder == user_id and tracer == user_id
      else => false
    }
  })
}
