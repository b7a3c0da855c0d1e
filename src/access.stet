// Who may see and do what. Every test of who the user is belongs here. The screens ask these
// functions too, so they offer only what the server allows.
import calls { CallError }
import server/backend { Tx, User }
import server/members { Member }
import ../share/grid { Edge, Grid, Spot }
import ./account { name_of }
import ./meaning
import ./records { Job, Stage }
import ./roles
import ./state { State }

// Who is asking. A query has that in its User, and a mutation in its Tx.
pub type Caller { pub readonly id: Text, pub readonly role: Int }

pub fn reader(user: User) -> Caller { Caller { id: user.id, role: user.role } }
pub fn writer(tx: Tx) -> Caller { Caller { id: tx.user_id, role: tx.role } }

pub fn reviewer(user: User) -> Caller {
  if not roles.may_review(user.role) {
    fail calls.forbidden("Only a reviewer or a lead has checks to do.")
  }

  reader(user)
}

// ## Jobs
// Everyone on the team sees every job, and all that's in it.

// The newest comes first.
pub fn jobs(db: State, is_archived: Bool) -> List<(Text, Job)> {
  db.jobs.all().reversed().to_list().filter(((_, job)) => job.is_archived == is_archived)
}

pub fn job(db: State, id: Str) -> Job {
  db.jobs.get(id) else fail calls.not_found("There's no such job. It may have been deleted.")
}

pub fn spot(job: Job, number: Int) -> Spot {
  job.grid.spot_of(number) else fail calls.not_found("This job has no square {number}.")
}

// `first` is the lower of the two squares' numbers.
pub fn edge(job: Job, first: Int, second: Int) -> Edge {
  found = Edge { first: spot(job, first), second: spot(job, second) }
  if not found.is_real() {
    fail calls.not_found("This job has no seam {first}–{second}.")
  }

  found
}

fn archived_refusal() -> CallError {
  calls.invalid("This job is archived, so nothing in it can change until a lead restores it.")
}

// ## Squares

// These keep the names that a call returns, which AGENTS.md explains.
pub type SquareAction = start | release | finish | send_back | take_over

// Returns why the caller may not do `action` to this square, or none if they may.
pub fn square_refusal(
  db: State,
  caller: Caller,
  job_id: Text,
  spot: Spot,
  action: SquareAction,
) -> CallError? {
  job = db.jobs.get(job_id) else return calls.not_found()
  if not job.grid.has(spot) { return calls.not_found() }
  if job.is_archived { return archived_refusal() }

  number = job.grid.number_of(spot)
  match (action, db.stage(job_id, spot)) {
    (_, :open) if db.is_left_out(job_id, spot) =>
      calls.invalid("Square {number} is left out of this job.")
    (:start, :open) => busy_neighbor(db, job_id, job.grid, spot)
      .map(busy => calls.invalid("Square {number} has to wait, since {busy}."))
    (:start, :in_progress(holder)) =>
      calls.invalid("{name_of(db, holder)} has already claimed square {number}.")
    (:release, :in_progress(_)) if roles.is_lead(caller.role) => none
    (:release | :finish, :in_progress(holder)) if holder == caller.id => none
    (:release | :finish, :in_progress(holder)) =>
      calls.forbidden("Square {number} is with {name_of(db, holder)}, and not with you.")
    (:release | :finish, :open) => calls.invalid("Nobody holds square {number} now.")
    (:send_back | :take_over, _) if not roles.may_review(caller.role) =>
      calls.forbidden("Only a reviewer or a lead can send a square back.")
    (:send_back, :finished(_)) => none
    (:take_over, :finished(_)) => busy_neighbor(db, job_id, job.grid, spot)
      .map(busy => calls.invalid("You can't fix square {number} yourself yet, since {busy}."))
    (:send_back | :take_over, _) =>
      calls.invalid("Square {number} isn't finished now. It may have been sent back already.")
    (_, :finished(_)) => calls.invalid("Square {number} is already finished.")
  }
}

// Says who is tracing a neighbor of this square, if anyone is.
fn busy_neighbor(db: State, job_id: Text, grid: Grid, spot: Spot) -> Text? {
  claim (result is none) == spot.neighbors().all(it => not db.stage(job_id, it).is_in_progress())

  for other in spot.neighbors() {
    if db.stage(job_id, other) is :in_progress(holder) {
      return "{name_of(db, holder)} is tracing square {grid.number_of(other)} next to it"
    }
  }

  none
}

// ## Leaving out and bringing back

// Returns the grid of a job whose squares the caller may leave out or bring back.
pub fn grid_for_leaving_out(db: State, caller: Caller, job_id: Text) -> Grid {
  if not roles.is_lead(caller.role) {
    fail calls.forbidden("Only a lead can leave squares out or bring them back.")
  }

  found = job(db, job_id)
  if found.is_archived { fail archived_refusal() }
  found.grid
}

// ## Seams

// Returns why the caller may not pass this edge's check, or none if they may.
pub fn pass_refusal(db: State, caller: Caller, job_id: Text, edge: Edge) -> CallError? {
  if db.is_archived(job_id) { return archived_refusal() }
  if not roles.may_review(caller.role) {
    return calls.forbidden("Only a reviewer or a lead can pass a check.")
  }

  seam = db.seams.get((job_id, edge))
    else return calls.invalid("There's no check here now, since one of its squares isn't finished.")
  if seam.pass is some(pass) {
    return calls.invalid("{name_of(db, pass.reviewer_id)} has already passed this check.")
  }

  if is_own_work(db, caller, job_id, edge) {
    return calls.forbidden(
      "You traced one of these squares, so someone else has to pass this check."
    )
  }

  none
}

pub fn is_own_work(db: State, caller: Caller, job_id: Text, edge: Edge) -> Bool {
  own = Stage.finished(caller.id)
  db.stage(job_id, edge.first) == own or db.stage(job_id, edge.second) == own
}

// The checks of a job that the caller may pass, in the order of their squares' numbers.
pub fn passable_edges(db: State, caller: Caller, job_id: Text) -> List<Edge> {
  claim every edge: Edge {
    result.has(edge) == (pass_refusal(db, caller, job_id, edge) is none)
  }

  waiting_edges(db, job_id).filter(edge => pass_refusal(db, caller, job_id, edge) is none)
}

// The checks of a job that nobody on the team may pass, in the order of their squares' numbers.
pub fn stuck_edges(db: State, team: [Member], job_id: Text) -> List<Edge> {
  claim every edge: Edge { result.has(edge) == meaning.is_stuck(db, team, job_id, edge) }

  // No job stops short with no warning, and there's no warning about a check that can be passed.
  claim every edge: Edge {
    if meaning.seam_status(db, job_id, edge) is :waiting and not db.is_archived(job_id) {
      result.has(edge) != any member in team {
        not member.invited
          and not member.disabled
          and pass_refusal(db, Caller { id: member.id, role: member.role }, job_id, edge) is none
      }
    }
  }

  reviewers = team.filter(it => roles.may_review(it.role) and not it.invited and not it.disabled)
  waiting_edges(db, job_id).filter(edge => {
    reviewers.all(it => is_own_work(db, Caller { id: it.id, role: it.role }, job_id, edge))
  })
}

fn waiting_edges(db: State, job_id: Text) -> List<Edge> {
  claim every edge: Edge {
    result.has(edge) == (meaning.seam_status(db, job_id, edge) is :waiting)
  }

  db.seams.all_with_key(it => it.waiting, job_id).keys().map(key => key.1)
}
