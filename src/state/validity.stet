// What a valid store is. This is what the invariants in rules.stet add up to, said of the whole
// store. Keep it apart from the code that they use, however alike the two look.
part of state

pub spec fn State.is_valid(self) -> Bool {
  @has_claims_apart()
    and @has_every_seam()
    and @has_squares_on_grids()
    and @has_no_lost_history()
    and @has_no_work_left_out()
}

spec fn State.has_claims_apart(self) -> Bool {
  every job_id: Text, a: Spot, b: Spot {
    if grid.share_an_edge(a, b) {
      not (@squares.row((job_id, a))?.stage is some(:in_progress(_))
        and @squares.row((job_id, b))?.stage is some(:in_progress(_)))
    }
  }
}

spec fn State.has_every_seam(self) -> Bool {
  every job_id: Text, a: Spot, b: Spot {
    (@seams.row((job_id, Edge { first: a, second: b })) is not none)
      == (grid.share_an_edge(a, b)
        and a.row <= b.row
        and a.column <= b.column
        and @squares.row((job_id, a))?.stage is some(:finished(_))
        and @squares.row((job_id, b))?.stage is some(:finished(_)))
  }
}

spec fn State.has_squares_on_grids(self) -> Bool {
  every job_id: Text, spot: Spot {
    if @squares.row((job_id, spot)) is not none {
      @jobs.row(job_id) is some(job)
        and spot.row <= job.grid.rows
        and spot.column <= job.grid.columns
    }
  }
}

spec fn State.has_no_lost_history(self) -> Bool {
  every job_id: Text, id: Text {
    if @events.row((job_id, id)) is not none { @jobs.row(job_id) is not none }
  }
}

spec fn State.has_no_work_left_out(self) -> Bool {
  every job_id: Text, spot: Spot {
    if @omissions.row((job_id, spot)) is not none {
      @squares.row((job_id, spot))?.stage is none | some(:open)
    }
  }
}

pub proof fn left_out_squares_have_no_checks(db: State, job_id: Text, edge: Edge) {
  require db.is_valid() and db.seams.row((job_id, edge)) is not none
  claim not db.is_left_out(job_id, edge.first) and not db.is_left_out(job_id, edge.second)
}

pub proof fn new_state_is_valid() { claim State {}.is_valid() }
