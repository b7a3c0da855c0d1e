// The tests behind the rules in state.stet. Each compares the store before and after one change,
// and reads only the rows that it touched and their neighbors, unless it says otherwise.
import server/members { Members }
import ../share/grid { Edge, Spot }
import ./records { Event, Notice, Omission, Stage }
import ./roles
import ./state { State }

// ## People

// This reads every invitation, since disabling or demoting a lead needn't touch any row.
pub fn invitations_are_from_leads(after: State, team: Members) -> Bool {
  after.invitations.all().values().all(invitation => {
    team.get(invitation.sender_id) is some(sender)
      and roles.is_lead(sender.role)
      and not sender.disabled
  })
}

// ## Jobs

pub fn jobs_keep_their_ground(before: State, after: State) -> Bool {
  after.jobs.all_changes(before.jobs, (id, old_job, new_job) => {
    previous = old_job else return true
    if new_job is some(job) { job.grid == previous.grid } else { not before.has_work(id) }
  })
}

pub fn archives_stay_still(before: State, after: State) -> Bool {
  after.squares.all_changes(before.squares, ((job_id, _), _, _) => not before.is_archived(job_id))
    and after.seams.all_changes(before.seams, ((job_id, _), _, _) => not before.is_archived(job_id))
    and after.omissions.all_changes(before.omissions, ((job_id, _), _, _) => {
      not before.is_archived(job_id) or not after.jobs.has(job_id)
    })
}

// ## Squares

pub fn claims_stay_apart(before: State, after: State) -> Bool {
  after.squares.all_changes(before.squares, ((job_id, spot), _, _) => {
    not after.stage(job_id, spot).is_in_progress()
      or not spot.has_neighbor(other => after.stage(job_id, other).is_in_progress())
  })
}

pub fn squares_fit(before: State, after: State) -> Bool {
  after.squares.all_changes(before.squares, ((job_id, spot), old_square, _) => {
    old_square is not none or (after.jobs.get(job_id) is some(job) and job.grid.has(spot))
  })
}

pub fn squares_move_in_turn(before: State, after: State, user_id: Str, role: Int) -> Bool {
  after.squares.all_changes(before.squares, ((job_id, spot), _, _) => {
    match (before.stage(job_id, spot), after.stage(job_id, spot)) {
      (:open, :in_progress(holder)) => holder == user_id
      (:in_progress(holder), :open) => holder == user_id or roles.is_lead(role)
      (:in_progress(holder), :finished(tracer)) => holder == user_id and tracer == user_id
      (:finished(_), to) => roles.may_review(role)
        and after.rework(job_id, spot)?.reviewer_id == user_id
        and is_reopened_by(user_id, to)
      else => false
    }
  })
}

// A square that's sent back is open, unless whoever sent it claimed it in the same change.
fn is_reopened_by(reviewer_id: Str, stage: Stage) -> Bool {
  stage is :open or stage == :in_progress(reviewer_id)
}

// No row is removed, since its revisions would then start again.
pub fn revisions_go_up(before: State, after: State) -> Bool {
  after.squares.all_changes(before.squares, (_, old_square, new_square) => {
    new_square is some(square) and square.revision > (old_square?.revision else 0)
  })
}

// A note is written when a square is sent back, and is then left alone until it's finished again.
pub fn notes_stay_true(before: State, after: State) -> Bool {
  after.squares.all_changes(before.squares, ((job_id, spot), old_square, new_square) => {
    rework = new_square?.rework
    match (before.stage(job_id, spot), after.stage(job_id, spot)) {
      (_, :finished(_)) => rework is none
      (:finished(tracer), _) => rework is some(written)
        and written.tracer_id == tracer
        and (written.beside is not some(other)
          or before.seams.has((job_id, Edge.between(spot, other))))
      else => rework == old_square?.rework
    }
  })
}

// ## Left-out squares

pub fn left_out_squares_are_open(before: State, after: State) -> Bool {
  after.omissions.all_changes(before.omissions, ((job_id, spot), _, left_out) => {
    left_out is none or after.stage(job_id, spot) is :open
  })
    and after.squares.all_changes(before.squares, ((job_id, spot), _, _) => {
      is_taken_up = before.stage(job_id, spot) is :open and after.stage(job_id, spot) is not :open
      not (is_taken_up and after.is_left_out(job_id, spot))
    })
}

pub fn left_out_squares_fit(before: State, after: State) -> Bool {
  after.omissions.all_changes(before.omissions, ((job_id, spot), _, left_out) => {
    left_out is none or (after.jobs.get(job_id) is some(job) and job.grid.has(spot))
  })
    and after.jobs.all_changes(before.jobs, (id, _, new_job) => {
      new_job is not none or after.omissions.count_under(id) == 0
    })
}

pub fn leaving_out_changes_no_work(before: State, after: State) -> Bool {
  after.omissions.all_changes(before.omissions, (_, _, _) => false)
    or (after.squares.all_changes(before.squares, (_, _, _) => false)
      and after.seams.all_changes(before.seams, (_, _, _) => false))
}

pub fn jobs_keep_a_square(before: State, after: State) -> Bool {
  after.omissions.all_changes(before.omissions, ((job_id, _), _, _) => {
    job = after.jobs.get(job_id) else return true
    after.omissions.count_under(job_id) < job.grid.square_count()
  })
}

// ## Notices

pub fn notices_follow_squares(before: State, after: State, user_id: Text, now: Moment) -> Bool {
  after.squares.all_changes(before.squares, ((job_id, spot), _, _) => {
    match (before.stage(job_id, spot), after.stage(job_id, spot)) {
      (:in_progress(holder), :open) if holder != user_id => after.notices.get(
        (holder, job_id, spot)
      ) == Notice { lead_id: user_id, at: now, revision: after.revision(job_id, spot) }
      (_, :in_progress(holder)) => not after.notices.has((holder, job_id, spot))
      else => true
    }
  })
}

// Every step adds to the history, and a dismissal doesn't, so no other step can pass for one.
pub fn notices_stand(before: State, after: State, user_id: Text) -> Bool {
  after.notices.all_changes(before.notices, ((holder, job_id, spot), _, new_notice) => {
    (from, to) = (before.stage(job_id, spot), after.stage(job_id, spot))
    if new_notice is not none {
      return holder != user_id and from == :in_progress(holder) and to is :open
    }

    is_claimed = not from.is_in_progress() and to == :in_progress(holder)
    holder == user_id
      and (is_claimed or after.events.all_changes(before.events, (_, _, _) => false))
  })
}

// ## Seams

// A square that's newly finished has a check with each finished neighbor, and one that's no longer
// finished has none.
pub fn seams_follow_squares(before: State, after: State) -> Bool {
  after.squares.all_changes(before.squares, ((job_id, spot), _, _) => {
    match (before.stage(job_id, spot).is_finished(), after.stage(job_id, spot).is_finished()) {
      (false, true) => not spot.has_neighbor(other => {
        after.stage(job_id, other).is_finished()
          and not after.seams.has((job_id, Edge.between(spot, other)))
      })
      (true, false) =>
        not spot.has_neighbor(other => after.seams.has((job_id, Edge.between(spot, other))))
      else => true
    }
  })
}

// A check is added only between two finished neighbors, and isn't removed while they're finished.
pub fn seams_join_finished_squares(before: State, after: State) -> Bool {
  after.seams.all_changes(before.seams, ((job_id, edge), old_seam, new_seam) => {
    is_due = edge.is_real()
      and after.stage(job_id, edge.first).is_finished()
      and after.stage(job_id, edge.second).is_finished()

    if new_seam is none { not is_due } else { is_due or old_seam is not none }
  })
}

pub fn passes_are_earned(before: State, after: State, user_id: Text, role: Int) -> Bool {
  after.seams.all_changes(before.seams, ((job_id, edge), old_seam, new_seam) => {
    seam = new_seam else return true
    previous = old_seam else return seam.pass is none
    previous.pass is none
      and seam.pass?.reviewer_id == user_id
      and roles.may_review(role)
      and after.stage(job_id, edge.first) != :finished(user_id)
      and after.stage(job_id, edge.second) != :finished(user_id)
  })
}

pub fn checks_stand(before: State, after: State) -> Bool {
  after.seams.all_changes(before.seams, ((job_id, edge), _, new_seam) => {
    new_seam is not none
      or was_sent_back(before, after, job_id, edge.first)
      or was_sent_back(before, after, job_id, edge.second)
  })
}

fn was_sent_back(before: State, after: State, job_id: Text, spot: Spot) -> Bool {
  before.stage(job_id, spot).is_finished() and not after.stage(job_id, spot).is_finished()
}

// ## The history

pub fn entries_have_jobs(before: State, after: State) -> Bool {
  after.events.all_changes(before.events, ((job_id, _), _, new_event) => {
    new_event is none or after.jobs.has(job_id)
  })
    and after.jobs.all_changes(before.jobs, (id, _, new_job) => {
      new_job is not none or after.events.count_under(id) == 0
    })
}

pub fn entries_are_true(before: State, after: State, now: Moment) -> Bool {
  after.events.all_changes(before.events, ((job_id, _), _, new_event) => {
    event = new_event else return true
    event.at == now and took_place(before, after, job_id, event)
  })
}

fn took_place(before: State, after: State, job_id: Text, event: Event) -> Bool {
  Event { at, person_id, spot, step } = event
  (from, to) = (before.stage(job_id, spot), after.stage(job_id, spot))
  match step {
    :claimed => not from.is_in_progress() and to == :in_progress(person_id)
    :released(holder_id) => from == :in_progress(holder_id) and to is :open
    :finished(checks_opened) => from.is_in_progress()
      and to == :finished(person_id)
      and checks_opened == after.check_count(job_id, spot)
    :sent_back(rework, checks_canceled) => from.is_finished()
      and is_reopened_by(person_id, to)
      and after.rework(job_id, spot) == rework
      and checks_canceled == before.check_count(job_id, spot)
    :passed(beside) => {
      key: (Text, Edge) = (job_id, Edge { first: spot, second: beside })
      before.seams.get(key) is some(seam)
        and seam.pass is none
        and after.seams.get(key)?.pass?.reviewer_id == person_id
    }
    :left_out(spots, reason) => spots.first() == spot
      and were_left_out(before, after, job_id, spots, Omission { lead_id: person_id, at, reason })
    :brought_back(spots) =>
      spots.first() == spot and were_brought_back(before, after, job_id, spots)
  }
}

fn were_left_out(
  before: State,
  after: State,
  job_id: Text,
  spots: [Spot],
  left_out: Omission,
) -> Bool {
  spots.all(spot => {
    not before.is_left_out(job_id, spot) and after.omissions.get((job_id, spot)) == left_out
  })
}

fn were_brought_back(before: State, after: State, job_id: Text, spots: [Spot]) -> Bool {
  spots.all(spot => before.is_left_out(job_id, spot) and not after.is_left_out(job_id, spot))
}

// Opening or canceling a check is part of a square's step, so it has no entry of its own. A square
// that goes from finished to in progress has taken two steps, and needs an entry for each.
pub fn steps_are_recorded(before: State, after: State) -> Bool {
  after.squares.all_changes(before.squares, ((job_id, spot), _, _) => {
    (from, to) = (before.stage(job_id, spot), after.stage(job_id, spot))
    (from is :open or has_new_entry(before, after, :square(job_id, spot)))
      and (not to.is_in_progress() or has_new_entry(before, after, :claim(job_id, spot)))
  })
    and after.seams.all_changes(before.seams, ((job_id, edge), _, new_seam) => {
      new_seam?.pass is none or has_new_entry(before, after, :check(job_id, edge))
    })
    and after.omissions.all_changes(before.omissions, ((job_id, spot), _, _) => {
      not after.jobs.has(job_id) or not after.events.all_changes(before.events, (key, _, event) => {
        key.0 != job_id or not lists_as_left_out_or_back(event, spot)
      })
    })
}

fn lists_as_left_out_or_back(entry: Event?, spot: Spot) -> Bool {
  entry is some(event)
    and event.step is :left_out(spots, _) | :brought_back(spots)
    and spots.has(spot)
}

pub fn no_step_is_recorded_twice(before: State, after: State) -> Bool {
  after.events.all_changes(before.events, (key, _, event) => {
    event is none or after.events.all_changes(before.events, (other_key, _, other) => {
      other_key == key or subject(other_key.0, other) != subject(key.0, event)
    })
  })
}

// What an entry is about, in the job that has this id. `square` is any of its steps but a claim,
// and `left_out` is which of the job's squares are.
type Subject = claim(Text, Spot) | square(Text, Spot) | check(Text, Edge) | left_out(Text)

fn subject(job_id: Text, entry: Event?) -> Subject? {
  event = try entry
  match event.step {
    :claimed => Subject.claim(job_id, event.spot)
    :passed(beside) => Subject.check(job_id, Edge { first: event.spot, second: beside })
    :left_out(_, _) | :brought_back(_) => Subject.left_out(job_id)
    else => Subject.square(job_id, event.spot)
  }
}

fn has_new_entry(before: State, after: State, wanted: Subject) -> Bool {
  not after.events.all_changes(before.events, (key, _, event) => subject(key.0, event) != wanted)
}
