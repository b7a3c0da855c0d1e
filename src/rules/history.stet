// The rules on a job's history.
import ../../share/grid { Edge, Spot }
import ../records { Event, Omission }
import ./squares { is_reopened_by }
import ../state { State }

pub fn is_only_added_to(before: State, after: State, user_id: Text) -> Bool {
  after.events.all_changes(before.events, ((job_id, _), old_event, new_event) => {
    event = new_event else return not after.jobs.has(job_id)
    old_event is none and event.person_id == user_id
  })
}

pub fn entries_have_jobs(before: State, after: State) -> Bool {
  after.events.all_changes(before.events, ((job_id, _), _, new_event) => {
    new_event is none or after.jobs.has(job_id)
  })
    and after.jobs.all_changes(before.jobs, (id, _, new_job) => {
      new_job is not none or after.events.count_under(id) == 0
    })
}

pub fn entries_are_true(before: State, after: State, now: Moment) -> Bool {
  after.events.all_changes(before.events, ((job_id, _), _, new_event) => {
    event = new_event else return true
    event.at == now and took_place(before, after, job_id, event)
  })
}

fn took_place(before: State, after: State, job_id: Text, event: Event) -> Bool {
  Event { at, person_id, spot, step } = event
  (from, to) = (before.stage(job_id, spot), after.stage(job_id, spot))
  match step {
    :claimed => not from.is_in_progress() and to == :in_progress(person_id)
    :released(holder_id) => from == :in_progress(holder_id) and to is :open
    :finished(checks_opened) => from.is_in_progress()
      and to == :finished(person_id)
      and checks_opened == after.check_count(job_id, spot)
    :sent_back(rework, checks_canceled) => from.is_finished()
      and is_reopened_by(person_id, to)
      and after.rework(job_id, spot) == rework
      and checks_canceled == before.check_count(job_id, spot)
    :passed(beside) => {
      key: (Text, Edge) = (job_id, Edge { first: spot, second: beside })
      before.seams.get(key) is some(seam)
        and seam.pass is none
        and after.seams.get(key)?.pass?.reviewer_id == person_id
    }
    :left_out(spots, reason) => spots.first() == spot
      and were_left_out(before, after, job_id, spots, Omission { lead_id: person_id, at, reason })
    :brought_back(spots) =>
      spots.first() == spot and were_brought_back(before, after, job_id, spots)
  }
}

fn were_left_out(
  before: State,
  after: State,
  job_id: Text,
  spots: [Spot],
  left_out: Omission,
) -> Bool {
  spots.all(spot => {
    not before.is_left_out(job_id, spot) and after.omissions.get((job_id, spot)) == left_out
  })
}

fn were_brought_back(before: State, after: State, job_id: Text, spots: [Spot]) -> Bool {
  spots.all(spot => before.is_left_out(job_id, spot) and not after.is_left_out(job_id, spot))
}

pub fn each_step_has_one_entry(before: State, after: State) -> Bool {
  steps_are_recorded(before, after) and no_step_is_recorded_twice(before, after)
}

// Opening or canceling a check is part of a square's step, so it has no entry of its own. A square
// that goes from finished to in progress has taken two steps, and needs an entry for each.
fn steps_are_recorded(before: State, after: State) -> Bool {
  after.squares.all_changes(before.squares, ((job_id, spot), _, _) => {
    (from, to) = (before.stage(job_id, spot), after.stage(job_id, spot))
    (from is :open or has_new_entry(before, after, :square(job_id, spot)))
      and (not to.is_in_progress() or has_new_entry(before, after, :claim(job_id, spot)))
  })
    and after.seams.all_changes(before.seams, ((job_id, edge), _, new_seam) => {
      new_seam?.pass is none or has_new_entry(before, after, :check(job_id, edge))
    })
    and after.omissions.all_changes(before.omissions, ((job_id, spot), _, _) => {
      not after.jobs.has(job_id) or not after.events.all_changes(before.events, (key, _, event) => {
        key.0 != job_id or not lists_as_left_out_or_back(event, spot)
      })
    })
}

fn lists_as_left_out_or_back(entry: Event?, spot: Spot) -> Bool {
  entry is some(event)
    and event.step is :left_out(spots, _) | :brought_back(spots)
    and spots.has(spot)
}

fn no_step_is_recorded_twice(before: State, after: State) -> Bool {
  after.events.all_changes(before.events, (key, _, event) => {
    event is none or after.events.all_changes(before.events, (other_key, _, other) => {
      other_key == key or subject(other_key.0, other) != subject(key.0, event)
    })
  })
}

// What an entry is about, in the job that has this id. `square` is any of its steps but a claim,
// and `left_out` is which of the job's squares are.
type Subject = claim(Text, Spot) | square(Text, Spot) | check(Text, Edge) | left_out(Text)

fn subject(job_id: Text, entry: Event?) -> Subject? {
  event = try entry
  match event.step {
    :claimed => Subject.claim(job_id, event.spot)
    :passed(beside) => Subject.check(job_id, Edge { first: event.spot, second: beside })
    :left_out(_, _) | :brought_back(_) => Subject.left_out(job_id)
    else => Subject.square(job_id, event.spot)
  }
}

fn has_new_entry(before: State, after: State, wanted: Subject) -> Bool {
  not after.events.all_changes(before.events, (key, _, event) => subject(key.0, event) != wanted)
}
