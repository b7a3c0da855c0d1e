// What the server saves, and the rules that every change has to follow. Rows are held in memory,
// and each change is synced to a log on disk before the reply is sent.
import server/members
import server/saved_state
import server/store
import ../share/grid { Edge, Spot }
import ./records {
  Event, Invitation, Job, Notice, Omission, Pass, Rework, Seam, Square, Stage, UserName,
}
import ./roles { Role }
import ./rules

// Everyone on the team may see these rows, unless a table says otherwise.
pub type State {
  // By user id. Show these to others, and not email addresses.
  pub names: store.Table<Text, UserName> = store.Table(),
  pub jobs: store.Table<Text, Job> = store.Table(),  // by id

  // By job and spot. A square has no row until it's first claimed.
  pub readonly squares: store.Table<(Text, Spot), Square, store.InMemory, SquareIndexes> =
    store.Table(),

  // By job and edge. An edge has a row just while both of its squares are finished.
  pub readonly seams: store.Table<(Text, Edge), Seam, store.InMemory, SeamIndexes> = store.Table(),

  // By job and id, so each job's are in the order that they happened.
  pub readonly events: store.Table<(Text, Text), Event, store.InMemory, EventIndexes> =
    store.Table(),

  // By the id of whoever was invited, and never shown. The oldest invitations have no row, since
  // their senders weren't recorded.
  pub invitations: store.Table<Text, Invitation> = store.Table(),

  // By whoever lost the square, and then by job and spot. Only they are shown it.
  pub readonly notices: store.Table<(Text, Text, Spot), Notice> = store.Table(),

  // By job and spot, for each square that's left out. Its row in `squares` stays as it was, ready
  // for when it's brought back.
  pub readonly omissions: store.Table<(Text, Spot), Omission> = store.Table(),
}

pub State is store.Tables

// By the analyst who holds the square, or whom it's waiting for after being sent back.
pub data SquareIndexes { pending: store.Index<Text> }

pub SquareIndexes is store.Indexes<(Text, Spot), Square> {
  fn add_keys(edit self, _key: (Text, Spot), square: Square) {
    match square.stage {
      :in_progress(holder_id) => @pending.add(holder_id)
      :open => if square.rework is some(rework) { @pending.add(rework.tracer_id) }
      :finished(_) => {}
    }
  }
}

pub data SeamIndexes { waiting: store.Index<Text> }  // by job

pub SeamIndexes is store.Indexes<(Text, Edge), Seam> {
  fn add_keys(edit self, key: (Text, Edge), seam: Seam) {
    if seam.pass is none { @waiting.add(key.0) }
  }
}

pub data EventIndexes { square: store.Index<(Text, Spot)> }

pub EventIndexes is store.Indexes<(Text, Text), Event> {
  fn add_keys(edit self, key: (Text, Text), event: Event) {
    if event.step is :left_out(spots, _) | :brought_back(spots) {
      for spot in spots { @square.add((key.0, spot)) }
    } else {
      @square.add((key.0, event.spot))
      if event.step is :passed(beside) { @square.add((key.0, beside)) }
    }
  }
}

// The rules and the mutations both call these, so only their claims would notice a slip.
pub fn State.is_archived(self, job_id: Text) -> Bool {
  claim result == (@jobs.row(job_id) is some(job) and job.is_archived)

  @jobs.get(job_id)?.is_archived == true
}

pub fn State.has_work(self, job_id: Text) -> Bool {
  claim result
    == ((any spot: Spot { @squares.row((job_id, spot)) is not none })
      or (any id: Text {
        @events.row((job_id, id)) is some(event)
          and event.step is not :left_out(_, _) | :brought_back(_)
      }))

  if @squares.count_under(job_id) > 0 { return true }
  keys = @events.all().under(job_id).keys()
  prove every id: Text {
    if @events.row((job_id, id)) is not none { keys.has((job_id, id)) }
  }

  keys.any(((_, id)) => @events.get((job_id, id)) is some(event) and event.step.is_work())
}

pub fn State.stage(self, job_id: Text, spot: Spot) -> Stage {
  claim if @squares.row((job_id, spot)) is some(square) {
    result == square.stage
  } else {
    result is :open
  }

  @squares.get((job_id, spot))?.stage else :open
}

pub fn State.is_left_out(self, job_id: Text, spot: Spot) -> Bool {
  claim result == (@omissions.row((job_id, spot)) is not none)

  @omissions.has((job_id, spot))
}

pub fn State.revision(self, job_id: Text, spot: Spot) -> Int {
  claim result == (@squares.row((job_id, spot))?.revision else 0)

  @squares.get((job_id, spot))?.revision else 0
}

pub fn State.rework(self, job_id: Text, spot: Spot) -> Rework? {
  claim result == @squares.row((job_id, spot))?.rework

  (try @squares.get((job_id, spot))).rework
}

// How many of a square's edges have a check, whether or not it has passed.
pub fn State.check_count(self, job_id: Text, spot: Spot) -> Int {
  claim result
    == spot.neighbors().count(other => @seams.row((job_id, Edge.between(spot, other))) is not none)

  var count = 0
  spot.each_neighbor(other => {
    if @seams.has((job_id, Edge.between(spot, other))) { count += 1 }
  })

  count
}

// package.stet keeps these for tracing.stet, so an export can't go round its steps, and forget
// to compare a decision with what was seen.
pub fn State.put_square(edit self, job_id: Text, spot: Spot, take square: Square) {
  @squares.put((job_id, spot), square)
}

pub fn State.open_seam(edit self, job_id: Text, edge: Edge, now: Moment) {
  @seams.insert((job_id, edge), Seam { opened: now })
}

pub fn State.pass_seam(edit self, job_id: Text, edge: Edge, pass: Pass) {
  _ = @seams.update((job_id, edge), seam => { seam.pass = pass })
}

pub fn State.cancel_seam(edit self, job_id: Text, edge: Edge) { @seams.remove((job_id, edge)) }

pub fn State.put_left_out(edit self, job_id: Text, spots: [Spot], left_out: Omission) {
  for done, spot in spots {
    invariant every id: Text, other: Spot {
      is_done = id == job_id and spots[..done].has(other)
      @omissions.row((id, other))
        == if is_done { left_out } else { (old self).omissions.row((id, other)) }
    }

    @omissions.put((job_id, spot), left_out)
  }
}

pub fn State.remove_left_out(edit self, job_id: Text, spots: [Spot]) {
  for done, spot in spots {
    invariant every id: Text, other: Spot {
      is_done = id == job_id and spots[..done].has(other)
      @omissions.row((id, other))
        == if is_done { none } else { (old self).omissions.row((id, other)) }
    }

    @omissions.remove((job_id, spot))
  }
}

pub fn State.add_event(edit self, job_id: Text, id: Text, take event: Event) {
  @events.insert((job_id, id), event)
}

// package.stet keeps these for tracing.stet too, though notices.stet may remove one.
pub fn State.put_notice(edit self, holder_id: Text, job_id: Text, spot: Spot, take notice: Notice) {
  @notices.put((holder_id, job_id, spot), notice)
}

pub fn State.remove_notice(edit self, holder_id: Text, job_id: Text, spot: Spot) {
  @notices.remove((holder_id, job_id, spot))
}

// package.stet keeps this for jobs.stet. It's only for a job that has had no work, and so has no
// square, check or notice.
pub fn State.remove_job(edit self, id: Text) {
  @jobs.remove(id)
  _ = @omissions.remove_range(:under(id))
  _ = @events.remove_range(:under(id))
}

pub const database = saved_state.Database<State>.new()

// Users sign in with an email address that they've shown is theirs. Their session is in a cookie.
pub const store_options: saved_state.Options = saved_state.Options {
  members: members.Options {
    token_transport: :cookie,
    names: :confirmed_emails,
    top_role: Role.lead.rank(),  // so that a lead who leaves can be removed by another
  },
}

pub State is saved_state.Stored {
  keeps_members = true
  keeps_jobs = true
  staff_role = Role.lead.rank()  // The lowest rank for an export that takes `Staff`.

  // How rows may change. This runs after every change, whichever mutation made it, and nothing is
  // saved if a rule is broken. Each `proved require` shows that no mutation can break its rule.
  fn rules(before: State, after: State, edit tx: saved_state.Tx) {
    // A new table won't compile until it's listed here.
    State { names, jobs, squares: _, seams: _, events, invitations: _, notices: _, omissions } =
      after
    is_lead = roles.is_lead(tx.role)

    only_own_name = names.all_changes(before.names, (member_id, _, _) => member_id == tx.user_id)
    kept_names = tx.keeps_rule("only a lead can set someone else's name", only_own_name or is_lead)
    proved require kept_names

    // This isn't proved, since the prover can't see what a change does to the members.
    tx.guard_rule(
      "an invitation doesn't outlast the lead who last sent it",
      rules.invitations_are_from_leads(after, tx.members),
    )

    kept_jobs = tx.keeps_rule(
      "only a lead can change a job",
      jobs.all_changes(before.jobs, (_, _, _) => is_lead),
    )
    proved require kept_jobs

    kept_grids = tx.keeps_rule(
      "a job keeps its size, and isn't deleted once work has begun",
      rules.jobs_keep_their_ground(before, after),
    )
    proved require kept_grids

    kept_archives = tx.keeps_rule(
      "no square or check of an archived job changes",
      rules.archives_stay_still(before, after),
    )
    proved require kept_archives

    kept_steps = tx.keeps_rule(
      "a square moves one step at a time, and only by someone who may take that step",
      rules.squares_move_in_turn(before, after, tx.user_id, tx.role),
    )
    proved require kept_steps

    kept_revisions = tx.keeps_rule(
      "a square's revision goes up with every change",
      rules.revisions_go_up(before, after),
    )
    proved require kept_revisions

    kept_notes = tx.keeps_rule(
      "a square that's sent back names its tracer, and keeps its note until it's finished",
      rules.notes_stay_true(before, after),
    )
    proved require kept_notes

    kept_passes = tx.keeps_rule(
      "a check is passed once, by a reviewer who traced neither square",
      rules.passes_are_earned(before, after, tx.user_id, tx.role),
    )
    proved require kept_passes

    kept_checks = tx.keeps_rule(
      "a check is canceled only by sending back one of its own squares",
      rules.checks_stand(before, after),
    )
    proved require kept_checks

    kept_leaving_out = tx.keeps_rule(
      "only a lead can leave a square out or bring it back",
      omissions.all_changes(before.omissions, (_, _, _) => is_lead),
    )
    proved require kept_leaving_out

    kept_work = tx.keeps_rule(
      "leaving out and bringing back change no claim and no check",
      rules.leaving_out_changes_no_work(before, after),
    )
    proved require kept_work

    // This goes by counting, so it's proved of tracing.leave_out instead.
    tx.guard_rule("a job has at least one square in it", rules.jobs_keep_a_square(before, after))

    only_adds_own_events = events.all_changes(
      before.events,
      ((job_id, _), old_event, new_event) => {
        event = new_event else return not jobs.has(job_id)
        old_event is none and event.person_id == tx.user_id
      },
    )

    kept_history =
      tx.keeps_rule("a job's history is only added to, in one's own name", only_adds_own_events)
    proved require kept_history

    kept_entries = tx.keeps_rule(
      "each entry in the history is for a step that was taken",
      rules.entries_are_true(before, after, tx.now),
    )
    proved require kept_entries

    kept_record = tx.keeps_rule(
      "each step has one entry in the history",
      rules.steps_are_recorded(before, after) and rules.no_step_is_recorded_twice(before, after),
    )
    proved require kept_record

    kept_told = tx.keeps_rule(
      "whoever loses a square to a lead gets a notice, and loses that by claiming it again",
      rules.notices_follow_squares(before, after, tx.user_id, tx.now),
    )
    proved require kept_told

    kept_notices = tx.keeps_rule(
      "a notice comes only from a release, and goes only by its holder's claim or dismissal",
      rules.notices_stand(before, after, tx.user_id),
    )
    proved require kept_notices
  }

  // What's true of all the rows. A release also tests these on the rows that it starts with.
  fn invariants(before: State, after: State, edit checks: saved_state.Checks) {
    kept_apart = checks.keeps_rule(
      "two squares that share an edge are never in progress at once",
      rules.claims_stay_apart(before, after),
    )
    proved require kept_apart

    kept_on_grid =
      checks.keeps_rule("every square is on its job's grid", rules.squares_fit(before, after))
    proved require kept_on_grid

    kept_in_jobs = checks.keeps_rule(
      "every entry in the history belongs to a job",
      rules.entries_have_jobs(before, after),
    )
    proved require kept_in_jobs

    kept_seams = checks.keeps_rule(
      "an edge has a check just when both of its squares are finished",
      rules.seams_follow_squares(before, after)
        and rules.seams_join_finished_squares(before, after),
    )
    proved require kept_seams

    kept_idle = checks.keeps_rule(
      "a left-out square is never in progress or finished",
      rules.left_out_squares_are_open(before, after),
    )
    proved require kept_idle

    kept_left_out = checks.keeps_rule(
      "every left-out square is on its job's grid",
      rules.left_out_squares_fit(before, after),
    )
    proved require kept_left_out

    // The prover finds these parts of the last line one at a time, but not always all at once.
    proved require if before.is_valid() and checks.have_passed() { after.has_claims_apart() }
    proved require if before.is_valid() and checks.have_passed() { after.has_every_seam() }
    proved require if before.is_valid() and checks.have_passed() { after.has_squares_on_grids() }
    proved require if before.is_valid() and checks.have_passed() { after.has_no_lost_history() }
    proved require if before.is_valid() and checks.have_passed() { after.has_no_work_left_out() }
    proved require if before.is_valid() and checks.have_passed() { after.is_valid() }
  }
}

// What the invariants add up to, said of the whole store and without the code that they use.
pub spec fn State.is_valid(self) -> Bool {
  @has_claims_apart()
    and @has_every_seam()
    and @has_squares_on_grids()
    and @has_no_lost_history()
    and @has_no_work_left_out()
}

spec fn State.has_claims_apart(self) -> Bool {
  every job_id: Text, a: Spot, b: Spot {
    if grid.share_an_edge(a, b) {
      not (@squares.row((job_id, a))?.stage is some(:in_progress(_))
        and @squares.row((job_id, b))?.stage is some(:in_progress(_)))
    }
  }
}

spec fn State.has_every_seam(self) -> Bool {
  every job_id: Text, a: Spot, b: Spot {
    (@seams.row((job_id, Edge { first: a, second: b })) is not none)
      == (grid.share_an_edge(a, b)
        and a.row <= b.row
        and a.column <= b.column
        and @squares.row((job_id, a))?.stage is some(:finished(_))
        and @squares.row((job_id, b))?.stage is some(:finished(_)))
  }
}

spec fn State.has_squares_on_grids(self) -> Bool {
  every job_id: Text, spot: Spot {
    if @squares.row((job_id, spot)) is not none {
      @jobs.row(job_id) is some(job)
        and spot.row <= job.grid.rows
        and spot.column <= job.grid.columns
    }
  }
}

spec fn State.has_no_lost_history(self) -> Bool {
  every job_id: Text, id: Text {
    if @events.row((job_id, id)) is not none { @jobs.row(job_id) is not none }
  }
}

spec fn State.has_no_work_left_out(self) -> Bool {
  every job_id: Text, spot: Spot {
    if @omissions.row((job_id, spot)) is not none {
      @squares.row((job_id, spot))?.stage is none | some(:open)
    }
  }
}

pub proof fn left_out_squares_have_no_checks(db: State, job_id: Text, edge: Edge) {
  require db.is_valid() and db.seams.row((job_id, edge)) is not none
  claim not db.is_left_out(job_id, edge.first) and not db.is_left_out(job_id, edge.second)
}

pub proof fn new_state_is_valid() { claim State {}.is_valid() }
