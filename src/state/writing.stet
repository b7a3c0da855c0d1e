// The only edits of the tables that are `readonly`.
part of state

// package.stet keeps these for tracing.stet, so an export can't go round its steps, and forget
// to compare a decision with what was seen.
pub fn State.put_square(edit self, job_id: Text, spot: Spot, take square: Square) {
  @squares.put((job_id, spot), square)
}

pub fn State.open_seam(edit self, job_id: Text, edge: Edge, now: Moment) {
  @seams.insert((job_id, edge), Seam { opened: now })
}

pub fn State.pass_seam(edit self, job_id: Text, edge: Edge, pass: Pass) {
  _ = @seams.update((job_id, edge), seam => { seam.pass = pass })
}

pub fn State.cancel_seam(edit self, job_id: Text, edge: Edge) { @seams.remove((job_id, edge)) }

pub fn State.put_left_out(edit self, job_id: Text, spots: [Spot], left_out: Omission) {
  for done, spot in spots {
    invariant every id: Text, other: Spot {
      is_done = id == job_id and spots[..done].has(other)
      @omissions.row((id, other))
        == if is_done { left_out } else { (old self).omissions.row((id, other)) }
    }

    @omissions.put((job_id, spot), left_out)
  }
}

pub fn State.remove_left_out(edit self, job_id: Text, spots: [Spot]) {
  for done, spot in spots {
    invariant every id: Text, other: Spot {
      is_done = id == job_id and spots[..done].has(other)
      @omissions.row((id, other))
        == if is_done { none } else { (old self).omissions.row((id, other)) }
    }

    @omissions.remove((job_id, spot))
  }
}

pub fn State.add_event(edit self, job_id: Text, id: Text, take event: Event) {
  @events.insert((job_id, id), event)
}

// package.stet keeps these for tracing.stet too, though notices.stet may remove one.
pub fn State.put_notice(edit self, holder_id: Text, job_id: Text, spot: Spot, take notice: Notice) {
  @notices.put((holder_id, job_id, spot), notice)
}

pub fn State.remove_notice(edit self, holder_id: Text, job_id: Text, spot: Spot) {
  @notices.remove((holder_id, job_id, spot))
}

// package.stet keeps this for jobs.stet. It's only for a job that has had no work, and so has no
// square, check or notice.
pub fn State.remove_job(edit self, id: Text) {
  @jobs.remove(id)
  _ = @omissions.remove_range(:under(id))
  _ = @events.remove_range(:under(id))
}
