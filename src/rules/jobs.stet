// The rules on changing, deleting and archiving a job.
import ../roles
import ../state { State }

pub fn only_a_lead_changes_one(before: State, after: State, role: Int) -> Bool {
  after.jobs.all_changes(before.jobs, (_, _, _) => roles.is_lead(role))
}

pub fn keep_their_size_and_work(before: State, after: State) -> Bool {
  after.jobs.all_changes(before.jobs, (id, old_job, new_job) => {
    previous = old_job else return true
    if new_job is some(job) { job.grid == previous.grid } else { not before.has_work(id) }
  })
}

pub fn archives_stay_still(before: State, after: State) -> Bool {
  after.squares.all_changes(before.squares, ((job_id, _), _, _) => not before.is_archived(job_id))
    and after.seams.all_changes(before.seams, ((job_id, _), _, _) => not before.is_archived(job_id))
    and after.omissions.all_changes(before.omissions, ((job_id, _), _, _) => {
      not before.is_archived(job_id) or not after.jobs.has(job_id)
    })
}
