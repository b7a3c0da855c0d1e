// The rules on the notice of a lead's release.
import ../records { Notice }
import ../state { State }

pub fn follow_releases_and_claims(before: State, after: State, user_id: Text, now: Moment) -> Bool {
  after.squares.all_changes(before.squares, ((job_id, spot), _, _) => {
    match (before.stage(job_id, spot), after.stage(job_id, spot)) {
      (:in_progress(holder), :open) if holder != user_id => after.notices.get(
        (holder, job_id, spot)
      ) == Notice { lead_id: user_id, at: now, revision: after.revision(job_id, spot) }
      (_, :in_progress(holder)) => not after.notices.has((holder, job_id, spot))
      else => true
    }
  })
}

// Every step adds to the history, and a dismissal doesn't, so no other step can pass for one.
pub fn change_no_other_way(before: State, after: State, user_id: Text) -> Bool {
  after.notices.all_changes(before.notices, ((holder, job_id, spot), _, new_notice) => {
    (from, to) = (before.stage(job_id, spot), after.stage(job_id, spot))
    if new_notice is not none {
      return holder != user_id and from == :in_progress(holder) and to is :open
    }

    is_claimed = not from.is_in_progress() and to == :in_progress(holder)
    holder == user_id
      and (is_claimed or after.events.all_changes(before.events, (_, _, _) => false))
  })
}
