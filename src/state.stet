// What the server saves. Rows are held in memory, and each change is synced to a log on disk before
// the reply is sent. rules.stet has the rules that every change has to follow.
import server/members
import server/saved_state
import server/store
import ../share/grid { Edge, Spot }
import ./records {
  Event, Invitation, Job, Notice, Omission, Pass, Rework, Seam, Square, Stage, UserName,
}
import ./roles { Role }
import ./rules

part state/reading, state/writing, state/validity

// Everyone on the team may see these rows, unless a table says otherwise.
pub type State {
  // By user id. Show these to others, and not email addresses.
  pub names: store.Table<Text, UserName> = store.Table(),
  pub jobs: store.Table<Text, Job> = store.Table(),  // by id

  // By job and spot. A square has no row until it's first claimed.
  pub readonly squares: store.Table<(Text, Spot), Square, store.InMemory, SquareIndexes> =
    store.Table(),

  // By job and edge. An edge has a row just while both of its squares are finished.
  pub readonly seams: store.Table<(Text, Edge), Seam, store.InMemory, SeamIndexes> = store.Table(),

  // By job and id, so each job's are in the order that they happened.
  pub readonly events: store.Table<(Text, Text), Event, store.InMemory, EventIndexes> =
    store.Table(),

  // By the id of whoever was invited, and never shown. The oldest invitations have no row, since
  // their senders weren't recorded.
  pub invitations: store.Table<Text, Invitation> = store.Table(),

  // By whoever lost the square, and then by job and spot. Only they are shown it.
  pub readonly notices: store.Table<(Text, Text, Spot), Notice> = store.Table(),

  // By job and spot, for each square that's left out. Its row in `squares` stays as it was, ready
  // for when it's brought back.
  pub readonly omissions: store.Table<(Text, Spot), Omission> = store.Table(),
}

pub State is store.Tables

// By the analyst who holds the square, or whom it's waiting for after being sent back.
pub data SquareIndexes { pending: store.Index<Text> }

pub SquareIndexes is store.Indexes<(Text, Spot), Square> {
  fn add_keys(edit self, _key: (Text, Spot), square: Square) {
    match square.stage {
      :in_progress(holder_id) => @pending.add(holder_id)
      :open => if square.rework is some(rework) { @pending.add(rework.tracer_id) }
      :finished(_) => {}
    }
  }
}

pub data SeamIndexes { waiting: store.Index<Text> }  // by job

pub SeamIndexes is store.Indexes<(Text, Edge), Seam> {
  fn add_keys(edit self, key: (Text, Edge), seam: Seam) {
    if seam.pass is none { @waiting.add(key.0) }
  }
}

pub data EventIndexes { square: store.Index<(Text, Spot)> }

pub EventIndexes is store.Indexes<(Text, Text), Event> {
  fn add_keys(edit self, key: (Text, Text), event: Event) {
    if event.step is :left_out(spots, _) | :brought_back(spots) {
      for spot in spots { @square.add((key.0, spot)) }
    } else {
      @square.add((key.0, event.spot))
      if event.step is :passed(beside) { @square.add((key.0, beside)) }
    }
  }
}

pub const database = saved_state.Database<State>.new()

// Users sign in with an email address that they've shown is theirs. Their session is in a cookie.
pub const store_options: saved_state.Options = saved_state.Options {
  members: members.Options {
    token_transport: :cookie,
    names: :confirmed_emails,
    top_role: Role.lead.rank(),  // so that a lead who leaves can be removed by another
  },
}

pub State is saved_state.Stored {
  keeps_members = true
  keeps_jobs = true
  staff_role = Role.lead.rank()  // The lowest rank for an export that takes `Staff`.

  // How rows may change. This runs after every change, whichever mutation made it, and nothing is
  // saved if a rule is broken. Each `proved require` shows that no mutation can break its rule.
  fn rules(before: State, after: State, edit tx: saved_state.Tx) {
    // A new table won't compile until it's listed here.
    State { names, jobs, squares: _, seams: _, events, invitations: _, notices: _, omissions } =
      after
    is_lead = roles.is_lead(tx.role)

    only_own_name = names.all_changes(before.names, (member_id, _, _) => member_id == tx.user_id)
    kept_names = tx.keeps_rule("only a lead can set someone else's name", only_own_name or is_lead)
    proved require kept_names

    // This isn't proved, since the prover can't see what a change does to the members.
    tx.guard_rule(
      "an invitation doesn't outlast the lead who last sent it",
      rules.invitations_are_from_leads(after, tx.members),
    )

    kept_jobs = tx.keeps_rule(
      "only a lead can change a job",
      jobs.all_changes(before.jobs, (_, _, _) => is_lead),
    )
    proved require kept_jobs

    kept_grids = tx.keeps_rule(
      "a job keeps its size, and isn't deleted once work has begun",
      rules.jobs_keep_their_ground(before, after),
    )
    proved require kept_grids

    kept_archives = tx.keeps_rule(
      "no square or check of an archived job changes",
      rules.archives_stay_still(before, after),
    )
    proved require kept_archives

    kept_steps = tx.keeps_rule(
      "a square moves one step at a time, and only by someone who may take that step",
      rules.squares_move_in_turn(before, after, tx.user_id, tx.role),
    )
    proved require kept_steps

    kept_revisions = tx.keeps_rule(
      "a square's revision goes up with every change",
      rules.revisions_go_up(before, after),
    )
    proved require kept_revisions

    kept_notes = tx.keeps_rule(
      "a square that's sent back names its tracer, and keeps its note until it's finished",
      rules.notes_stay_true(before, after),
    )
    proved require kept_notes

    kept_passes = tx.keeps_rule(
      "a check is passed once, by a reviewer who traced neither square",
      rules.passes_are_earned(before, after, tx.user_id, tx.role),
    )
    proved require kept_passes

    kept_checks = tx.keeps_rule(
      "a check is canceled only by sending back one of its own squares",
      rules.checks_stand(before, after),
    )
    proved require kept_checks

    kept_leaving_out = tx.keeps_rule(
      "only a lead can leave a square out or bring it back",
      omissions.all_changes(before.omissions, (_, _, _) => is_lead),
    )
    proved require kept_leaving_out

    kept_work = tx.keeps_rule(
      "leaving out and bringing back change no claim and no check",
      rules.leaving_out_changes_no_work(before, after),
    )
    proved require kept_work

    // This goes by counting, so it's proved of tracing.leave_out instead.
    tx.guard_rule("a job has at least one square in it", rules.jobs_keep_a_square(before, after))

    only_adds_own_events = events.all_changes(
      before.events,
      ((job_id, _), old_event, new_event) => {
        event = new_event else return not jobs.has(job_id)
        old_event is none and event.person_id == tx.user_id
      },
    )

    kept_history =
      tx.keeps_rule("a job's history is only added to, in one's own name", only_adds_own_events)
    proved require kept_history

    kept_entries = tx.keeps_rule(
      "each entry in the history is for a step that was taken",
      rules.entries_are_true(before, after, tx.now),
    )
    proved require kept_entries

    kept_record = tx.keeps_rule(
      "each step has one entry in the history",
      rules.steps_are_recorded(before, after) and rules.no_step_is_recorded_twice(before, after),
    )
    proved require kept_record

    kept_told = tx.keeps_rule(
      "whoever loses a square to a lead gets a notice, and loses that by claiming it again",
      rules.notices_follow_squares(before, after, tx.user_id, tx.now),
    )
    proved require kept_told

    kept_notices = tx.keeps_rule(
      "a notice comes only from a release, and goes only by its holder's claim or dismissal",
      rules.notices_stand(before, after, tx.user_id),
    )
    proved require kept_notices
  }

  // What's true of all the rows. A release also tests these on the rows that it starts with.
  fn invariants(before: State, after: State, edit checks: saved_state.Checks) {
    kept_apart = checks.keeps_rule(
      "two squares that share an edge are never in progress at once",
      rules.claims_stay_apart(before, after),
    )
    proved require kept_apart

    kept_on_grid =
      checks.keeps_rule("every square is on its job's grid", rules.squares_fit(before, after))
    proved require kept_on_grid

    kept_in_jobs = checks.keeps_rule(
      "every entry in the history belongs to a job",
      rules.entries_have_jobs(before, after),
    )
    proved require kept_in_jobs

    kept_seams = checks.keeps_rule(
      "an edge has a check just when both of its squares are finished",
      rules.seams_follow_squares(before, after)
        and rules.seams_join_finished_squares(before, after),
    )
    proved require kept_seams

    kept_idle = checks.keeps_rule(
      "a left-out square is never in progress or finished",
      rules.left_out_squares_are_open(before, after),
    )
    proved require kept_idle

    kept_left_out = checks.keeps_rule(
      "every left-out square is on its job's grid",
      rules.left_out_squares_fit(before, after),
    )
    proved require kept_left_out

    // The prover finds these parts of the last line one at a time, but not always all at once.
    proved require if before.is_valid() and checks.have_passed() { after.has_claims_apart() }
    proved require if before.is_valid() and checks.have_passed() { after.has_every_seam() }
    proved require if before.is_valid() and checks.have_passed() { after.has_squares_on_grids() }
    proved require if before.is_valid() and checks.have_passed() { after.has_no_lost_history() }
    proved require if before.is_valid() and checks.have_passed() { after.has_no_work_left_out() }
    proved require if before.is_valid() and checks.have_passed() { after.is_valid() }
  }
}
