// How things stand in the tables. The rules and the mutations both call these, so only their claims
// would notice a slip.
part of state

pub fn State.is_archived(self, job_id: Text) -> Bool {
  claim result == (@jobs.row(job_id) is some(job) and job.is_archived)

  @jobs.get(job_id)?.is_archived == true
}

pub fn State.has_work(self, job_id: Text) -> Bool {
  claim result
    == ((any spot: Spot { @squares.row((job_id, spot)) is not none })
      or (any id: Text {
        @events.row((job_id, id)) is some(event)
          and event.step is not :left_out(_, _) | :brought_back(_)
      }))

  if @squares.count_under(job_id) > 0 { return true }
  keys = @events.all().under(job_id).keys()
  prove every id: Text {
    if @events.row((job_id, id)) is not none { keys.has((job_id, id)) }
  }

  keys.any(((_, id)) => @events.get((job_id, id)) is some(event) and event.step.is_work())
}

pub fn State.stage(self, job_id: Text, spot: Spot) -> Stage {
  claim if @squares.row((job_id, spot)) is some(square) {
    result == square.stage
  } else {
    result is :open
  }

  @squares.get((job_id, spot))?.stage else :open
}

pub fn State.is_left_out(self, job_id: Text, spot: Spot) -> Bool {
  claim result == (@omissions.row((job_id, spot)) is not none)

  @omissions.has((job_id, spot))
}

pub fn State.revision(self, job_id: Text, spot: Spot) -> Int {
  claim result == (@squares.row((job_id, spot))?.revision else 0)

  @squares.get((job_id, spot))?.revision else 0
}

pub fn State.rework(self, job_id: Text, spot: Spot) -> Rework? {
  claim result == @squares.row((job_id, spot))?.rework

  (try @squares.get((job_id, spot))).rework
}

// How many of a square's edges have a check, whether or not it has passed.
pub fn State.check_count(self, job_id: Text, spot: Spot) -> Int {
  claim result
    == spot.neighbors().count(other => @seams.row((job_id, Edge.between(spot, other))) is not none)

  var count = 0
  spot.each_neighbor(other => {
    if @seams.has((job_id, Edge.between(spot, other))) { count += 1 }
  })

  count
}
