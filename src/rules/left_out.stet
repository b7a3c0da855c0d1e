// The rules on leaving squares out and bringing them back.
import ../roles
import ../state { State }

pub fn only_a_lead_chooses(before: State, after: State, role: Int) -> Bool {
  after.omissions.all_changes(before.omissions, (_, _, _) => roles.is_lead(role))
}

pub fn squares_are_open(before: State, after: State) -> Bool {
  after.omissions.all_changes(before.omissions, ((job_id, spot), _, left_out) => {
    left_out is none or after.stage(job_id, spot) is :open
  })
    and after.squares.all_changes(before.squares, ((job_id, spot), _, _) => {
      is_taken_up = before.stage(job_id, spot) is :open and after.stage(job_id, spot) is not :open
      not (is_taken_up and after.is_left_out(job_id, spot))
    })
}

pub fn squares_are_on_the_grid(before: State, after: State) -> Bool {
  after.omissions.all_changes(before.omissions, ((job_id, spot), _, left_out) => {
    left_out is none or (after.jobs.get(job_id) is some(job) and job.grid.has(spot))
  })
    and after.jobs.all_changes(before.jobs, (id, _, new_job) => {
      new_job is not none or after.omissions.count_under(id) == 0
    })
}

pub fn work_is_untouched(before: State, after: State) -> Bool {
  after.omissions.all_changes(before.omissions, (_, _, _) => false)
    or (after.squares.all_changes(before.squares, (_, _, _) => false)
      and after.seams.all_changes(before.seams, (_, _, _) => false))
}

pub fn one_square_stays(before: State, after: State) -> Bool {
  after.omissions.all_changes(before.omissions, ((job_id, _), _, _) => {
    job = after.jobs.get(job_id) else return true
    after.omissions.count_under(job_id) < job.grid.square_count()
  })
}
