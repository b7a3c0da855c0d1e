// These tests break each rule on purpose. The mutations never do, so nothing else would notice if
// one were weakened or removed. They have the same headings as rules.stet.
import ../share/grid { Grid }
import ./records { Pass, Step }

// A grid of this shape, in which Ann is tracing square 1. Bo has finished 3 and Rita has
// finished 6, and the check between those is waiting.
//
//     1 2 3
//     4 5 6
const sample_grid = Grid { rows: 2, columns: 3 }

// A store that has one job, and no work yet.
pub fn with_job(id: Str, size: Grid) -> State {
  var db = State {}
  db.jobs.put(id, Job { ..sample_job(), grid: size })
  db
}

fn sample_state() -> State {
  var sample = with_job("delta", sample_grid)
  force_stage(edit sample, 1, :in_progress("ann"))
  force_stage(edit sample, 3, :finished("bo"))
  force_stage(edit sample, 6, :finished("rita"))
  force_seam(edit sample, 3, 6, none)
  sample
}

fn sample_job() -> Job { Job { name: "Delta", instructions: "", grid: sample_grid } }

fn spot(number: Int) -> Spot { sample_grid.spot_of(number) else panic("no such square") }

fn force_stage(edit db: State, number: Int, stage: Stage, rework: Rework? = none) {
  revision = db.revision("delta", spot(number)) + 1
  db.squares.put(("delta", spot(number)), Square { stage, since: Moment.epoch(), revision, rework })
}

fn seam_key(first: Int, second: Int) -> (Text, Edge) {
  ("delta", Edge { first: spot(first), second: spot(second) })
}

fn force_seam(edit db: State, first: Int, second: Int, passed_by: Text?) {
  pass = passed_by.map(reviewer_id => Pass { reviewer_id, at: Moment.epoch() })
  db.seams.put(seam_key(first, second), Seam { opened: Moment.epoch(), pass })
}

// Returns the name of the rule that this edit of the sample breaks, or "" if it's allowed.
fn broken_rule(user_id: Str, role: Role, make_edit: fn(edit State)) -> Text {
  broken_rule_from(sample_state(), user_id, role, make_edit)
}

// This writes the edit's history and its notices too, so that a test needn't.
fn broken_rule_from(before: State, user_id: Str, role: Role, make_edit: fn(edit State)) -> Text {
  broken_rule_as_edited(before, user_id, role, db => {
    make_edit(edit db)
    for (job_id, place, step) in steps_between(before, db) {
      force_entry(edit db, user_id, place, step, job_id: job_id)
      if step is :released(holder) and holder != user_id {
        force_notice(edit db, holder, place, user_id)
      }
    }
  })
}

fn steps_between(before: State, after: State) -> List<(Text, Spot, Step)> {
  var steps = List<(Text, Spot, Step)>()
  for ((job_id, place), square) in after.squares.all().to_list() {
    step: Step = match (before.stage(job_id, place), square.stage, square.rework) {
      (:open, :in_progress(_), _) => :claimed
      (:in_progress(holder), :open, _) => :released(holder)
      (:in_progress(_), :finished(_), _) => :finished(after.check_count(job_id, place))
      (:finished(_), :open, some(rework)) => :sent_back(rework, before.check_count(job_id, place))
      (:finished(_), :in_progress(_), some(rework)) => {
        steps.push((job_id, place, :sent_back(rework, before.check_count(job_id, place))))
        :claimed
      }
      else => continue
    }

    steps.push((job_id, place, step))
  }

  for ((job_id, edge), seam) in after.seams.all().to_list() {
    if seam.pass != before.seams.get((job_id, edge))?.pass {
      steps.push((job_id, edge.first, :passed(edge.second)))
    }
  }

  steps
}

fn force_entry(edit db: State, person_id: Str, place: Spot, step: Step, job_id: Str = "delta") {
  event = Event { at: Moment.epoch(), person_id, spot: place, step }
  db.events.put((job_id, "entry {db.events.size()}"), event)
}

fn force_notice(edit db: State, holder: Str, place: Spot, lead_id: Str) {
  notice = Notice { lead_id, at: Moment.epoch(), revision: db.revision("delta", place) }
  db.notices.put((holder, "delta", place), notice)
}

fn broken_rule_as_edited(
  before: State,
  user_id: Str,
  role: Role,
  make_edit: fn(edit State),
) -> Text {
  var after = copy before, tx = saved_state.fake_tx(user_id, Moment.epoch(), role.rank())
  make_edit(edit after)
  saved_state.run_rules(before, after, edit tx)
  tx.broken_rule.map(broken => "{broken.text()}") else ""
}

fn moving(user_id: Str, role: Role, number: Int, stage: Stage) -> Text {
  broken_rule(user_id, role, db => force_stage(edit db, number, stage))
}

// ## Squares

test "two squares that share an edge are never in progress at once" {
  expect moving("bo", :analyst, 5, :in_progress("bo")) == ""
  expect moving("bo", :analyst, each(2, 4), :in_progress("bo")).contains("at once")

  var idle = sample_state()
  force_stage(edit idle, 1, :open)
  claimed_together = broken_rule_from(idle, "bo", :analyst, db => {
    for number in [2, 5] { force_stage(edit db, number, :in_progress("bo")) }
  })

  expect claimed_together.contains("at once")
}

test "a square moves one step at a time, and only by someone who may take that step" {
  expect moving("ann", :analyst, 1, each(Stage.open, Stage.finished("ann"))) == ""
  expect moving("lea", :lead, 1, :open) == ""
  expect moving("bo", :reviewer, 1, :open).contains("one step")
  expect moving("lea", :lead, 1, :in_progress("lea")).contains("one step")
  expect moving("lea", :lead, 1, :finished(each("ann", "lea"))).contains("one step")
  expect moving("ann", :analyst, 1, :finished("bo")).contains("one step")
  expect moving("lea", :lead, 5, each(Stage.in_progress("bo"), Stage.finished("lea")))
    .contains("one step")
}

test "a square's revision goes up with every change" {
  key: (Text, Spot) = ("delta", spot(1))
  released = Square { stage: :open, since: Moment.epoch(), revision: 2 }
  expect broken_rule("ann", :analyst, db => db.squares.put(key, released)) == ""

  stale = Square { ..released, revision: each(0, 1) }
  expect broken_rule("ann", :analyst, db => db.squares.put(key, stale)).contains("revision")
  expect broken_rule("ann", :analyst, db => db.squares.remove(key)).contains("revision")

  // A square that has no row is at revision 0.
  first_claim = Square { stage: :in_progress("bo"), since: Moment.epoch(), revision: 0 }
  expect broken_rule("bo", :analyst, db => db.squares.put(("delta", spot(5)), first_claim))
    .contains("revision")
}

test "every square is on its job's grid" {
  square = Square { stage: :in_progress("bo"), since: Moment.epoch(), revision: 1 }
  (job_id, row) = each(("delta", 3), ("gone", 2))
  expect broken_rule(
    "bo",
    :analyst,
    db => db.squares.put((job_id, Spot { row, column: 3 }), square),
  ).contains("on its job's grid")
}

fn gap() -> Rework {
  Rework { note: "A gap.", reviewer_id: "rob", tracer_id: "rita", beside: none }
}

// Sends square 6 back in Rob's name, and leaves its check alone.
fn force_send_back(edit db: State) { force_stage(edit db, 6, :open, gap()) }

test "a square is sent back by a reviewer, with a note, and its checks go with it" {
  (user_id, role, broken) =
    each(("rob", Role.reviewer, false), ("rob", Role.analyst, true), ("lea", Role.lead, true))
  outcome = broken_rule(user_id, role, db => {
    force_send_back(edit db)
    db.seams.remove(seam_key(3, 6))
  })

  expect if broken { outcome.contains("one step") } else { outcome == "" }
  expect moving("rob", :reviewer, 6, :open).contains("one step")
  expect broken_rule("rob", :reviewer, db => force_send_back(edit db)).contains("just when both")
}

fn sending_back(rework: Rework) -> Text {
  broken_rule("rob", :reviewer, db => {
    force_stage(edit db, 6, :open, rework)
    db.seams.remove(seam_key(3, 6))
  })
}

test "a square that's sent back names who traced it, and only a seam that had a check" {
  expect sending_back(Rework { ..gap(), beside: spot(3) }) == ""
  expect sending_back(Rework { ..gap(), tracer_id: each("bo", "rob") }).contains("names its tracer")
  expect sending_back(Rework { ..gap(), beside: spot(each(1, 5, 6)) }).contains("names its tracer")
}

test "a note stays through a claim and a release, and goes when the square is finished" {
  var before = with_job("delta", sample_grid)
  (noted, other_noted) = (some(gap()), some(Rework { ..gap(), note: "Nothing much." }))
  (held, done) = (Stage.in_progress("bo"), Stage.finished("bo"))
  (from, to) = each((Stage.open, held), (held, Stage.open), (held, done))
  (had, has) = (each(none, noted), each(none, noted, other_noted))
  force_stage(edit before, 6, from, had)
  outcome = broken_rule_from(before, "bo", :analyst, db => force_stage(edit db, 6, to, has))

  is_right = if to == done { has is none } else { has == had }
  expect if is_right { outcome == "" } else { outcome.contains("keeps its note") }
}

// ## Squares that are sent back to fix oneself

// Sends square 6 back in Rob's name, and puts it in progress.
fn force_fix_myself(edit db: State, holder: Str = "rob", rework: Rework? = gap()) {
  force_stage(edit db, 6, :in_progress(holder), rework)
  db.seams.remove(seam_key(3, 6))
}

test "a finished square goes straight to being held only by the reviewer who sends it back" {
  expect broken_rule("rob", each(Role.reviewer, Role.lead), db => force_fix_myself(edit db)) == ""
  expect broken_rule("rob", :analyst, db => force_fix_myself(edit db)).contains("one step")
  expect broken_rule("rob", :lead, db => force_fix_myself(edit db, holder: "rita"))
    .contains("one step")
  expect broken_rule("lea", :lead, db => force_fix_myself(edit db, holder: "lea"))
    .contains("one step")
  expect broken_rule("rob", :lead, db => force_fix_myself(edit db, rework: none))
    .contains("one step")
  expect broken_rule("rob", :lead, db => {
    force_fix_myself(edit db, rework: Rework { ..gap(), tracer_id: "rob" })
  }).contains("names its tracer")
}

test "a square that's sent back to fix has no neighbor in progress, and loses just its own checks" {
  var busy = sample_state()
  force_stage(edit busy, 5, :in_progress(each("bo", "rob")))
  expect broken_rule_from(busy, "rob", :reviewer, db => force_fix_myself(edit db))
    .contains("at once")
  expect broken_rule("rob", :reviewer, db => force_stage(edit db, 6, :in_progress("rob"), gap()))
    .contains("just when both")

  var checked = sample_state()
  force_stage(edit checked, 2, :finished("bo"))
  force_seam(edit checked, 2, 3, none)
  expect broken_rule_from(checked, "rob", :reviewer, db => {
    force_fix_myself(edit db)
    db.seams.remove(seam_key(2, 3))
  }).contains("canceled only")
}

test "fixing a square oneself has one entry for the sending back, and one for the claim" {
  (sendings, claims) = (each(0..3), each(0..3))
  outcome = broken_rule_as_edited(sample_state(), "rob", :reviewer, db => {
    force_fix_myself(edit db)
    for _ in 0..sendings { force_entry(edit db, "rob", spot(6), :sent_back(gap(), 1)) }
    for _ in 0..claims { force_entry(edit db, "rob", spot(6), :claimed) }
  })

  expect if (sendings, claims) == (1, 1) { outcome == "" } else { outcome.contains("one entry") }
}

test "a plain claim or sending back doesn't get the other's entry too" {
  (deed, extra) = each((Deed.returning, Step.claimed), (Deed.claiming, Step.sent_back(gap(), 0)))
  outcome = deed.recorded_by(db => {
    deed.force_entry(edit db)
    force_entry(edit db, deed.person_id, spot(deed.number), extra)
  })

  expect outcome.contains("was taken")
}

test "a square's fixer loses their notice about it, and its tracer keeps theirs" {
  var before = sample_state()
  for holder in ["rob", "rita"] { force_notice(edit before, holder, spot(6), "lea") }
  cases: List<(List<Text>, Text)> = [
    (["rob"], ""),
    ([], "claiming it again"),
    (["rob", "rita"], "claim or dismissal"),
  ]

  for (holders, broken) in cases {
    outcome = broken_rule_from(before, "rob", :reviewer, db => {
      force_fix_myself(edit db)
      for holder in holders { db.notices.remove((holder, "delta", spot(6))) }
    })

    expect if broken == "" { outcome == "" } else { outcome.contains(broken) }
  }
}

// ## Checks

// Ann finishes square 5, which is next to 6, and saves these checks with it.
fn finishing_with(seams: [(Int, Int)], passed_by: Text? = none) -> Text {
  var before = sample_state()
  force_stage(edit before, 5, :in_progress("ann"))
  broken_rule_from(before, "ann", :reviewer, db => {
    force_stage(edit db, 5, :finished("ann"))
    for (first, second) in seams { force_seam(edit db, first, second, passed_by) }
  })
}

test "an edge has a check just when both of its squares are finished" {
  expect finishing_with([(5, 6)]) == ""
  expect finishing_with([]).contains("just when both")
  expect finishing_with([(5, 6), each((4, 5), (3, 5), (6, 5))]).contains("just when both")
}

test "a check is passed once, by a reviewer who traced neither square" {
  expect broken_rule("rob", :reviewer, db => force_seam(edit db, 3, 6, "rob")) == ""
  expect finishing_with([(5, 6)], passed_by: "rob").contains("passed once")

  (user_id, role, passed_by) = each(
    ("ann", Role.analyst, "ann"),
    ("bo", Role.reviewer, "bo"),
    ("rita", Role.lead, "rita"),
    ("lea", Role.lead, "rob"),
  )
  expect broken_rule(user_id, role, db => force_seam(edit db, 3, 6, passed_by))
    .contains("passed once")

  var passed = sample_state()
  force_seam(edit passed, 3, 6, "rob")
  expect broken_rule_from(passed, "lea", :lead, db => force_seam(edit db, 3, 6, "lea"))
    .contains("passed once")
}

test "a check is canceled only by sending back one of its own squares" {
  var before = sample_state()
  force_stage(edit before, 2, :finished("bo"))
  force_seam(edit before, 2, 3, none)
  outcome = broken_rule_from(before, "rob", :reviewer, db => {
    force_send_back(edit db)
    db.seams.remove(seam_key(3, 6))
    db.seams.remove(seam_key(2, 3))
  })

  expect outcome.contains("canceled only")
}

// ## Jobs

test "only a lead can change a job" {
  expect broken_rule("lea", :lead, db => db.jobs.put("new", sample_job())) == ""
  expect broken_rule("bo", :reviewer, db => db.jobs.put("new", sample_job())).contains("a job")
}

test "a job keeps its size, and isn't deleted once work has begun" {
  wider = Job { ..sample_job(), grid: Grid { rows: 2, columns: 4 } }
  expect broken_rule("lea", :lead, db => db.jobs.put("delta", wider)).contains("keeps its size")
  expect broken_rule("lea", :lead, db => db.jobs.remove("delta")).contains("keeps its size")
}

test "a square or an entry is enough to keep a job, but not if it's another job's" {
  (has_square, has_entry) = (each(true, false), each(true, false))
  var before = State {}
  for id in ["delta", "delta 2", "delt"] { before.jobs.put(id, sample_job()) }
  if has_square { force_stage(edit before, 1, :open) }
  if has_entry { force_entry(edit before, "ann", spot(1), :claimed) }

  outcome = broken_rule_from(before, "lea", :lead, db => db.jobs.remove("delta"))
  expect if has_square or has_entry { outcome.contains("isn't deleted") } else { outcome == "" }
  expect broken_rule_from(before, "lea", :lead, db => db.jobs.remove(each("delta 2", "delt"))) == ""
}

test "a deleted job takes its lines about left-out squares with it" {
  var before = with_job("delta", sample_grid)
  force_entry(edit before, "lea", spot(1), :left_out([spot(1)], "Sea"))
  force_entry(edit before, "lea", spot(1), :brought_back([spot(1)]))
  expect broken_rule_from(before, "lea", :lead, db => db.remove_job("delta")) == ""
  expect broken_rule_from(before, "lea", :lead, db => db.jobs.remove("delta"))
    .contains("belongs to a job")
  expect broken_rule_from(before, "lea", :lead, db => db.events.clear()).contains("only added to")

  force_entry(edit before, "ann", spot(1), :claimed)
  expect broken_rule_from(before, "lea", :lead, db => db.remove_job("delta"))
    .contains("isn't deleted")
}

test "no square or check of an archived job changes" {
  var before = sample_state()
  before.jobs.put("delta", Job { ..sample_job(), is_archived: true })
  expect broken_rule_from(before, "lea", :lead, db => force_stage(edit db, 1, :open))
    .contains("archived")
  expect broken_rule_from(before, "lea", :lead, db => force_seam(edit db, 3, 6, "lea"))
    .contains("archived")
}

// ## Left-out squares

fn sea() -> Omission {
  Omission { lead_id: "lea", at: Moment.epoch(), reason: "Sea" }
}

fn force_left_out_row(edit db: State, number: Int) {
  db.omissions.put(("delta", spot(number)), sea())
}

// Lea leaves these out, with the entry that the history should get.
fn force_leave_out(edit db: State, numbers: [Int]) {
  for number in numbers { force_left_out_row(edit db, number) }
  force_entry(edit db, "lea", spot(numbers[0]), :left_out(numbers.map(spot), "Sea"))
}

fn force_bring_back(edit db: State, number: Int) {
  db.omissions.remove(("delta", spot(number)))
  force_entry(edit db, "lea", spot(number), :brought_back([spot(number)]))
}

fn without_square_5() -> State {
  var db = sample_state()
  force_left_out_row(edit db, 5)
  db
}

test "only a lead leaves out or brings back, and not in an archived job" {
  var before = without_square_5()
  (role, is_archived, is_back) = (each(Role.all), each(true, false), each(true, false))
  before.jobs.put("delta", Job { ..sample_job(), is_archived })
  outcome = broken_rule_from(before, "lea", role, db => {
    if is_back { force_bring_back(edit db, 5) } else { force_leave_out(edit db, [2, 4]) }
  })

  match (role, is_archived) {
    (_, true) => expect outcome.contains("archived")
    (:lead, false) => expect outcome == ""
    else => expect outcome.contains("only a lead")
  }
}

test "a left-out square is never in progress or finished" {
  expect broken_rule("lea", :lead, db => force_leave_out(edit db, [2, each(1, 3)]))
    .contains("never in progress")
  expect broken_rule_from(without_square_5(), "bo", :analyst, db => {
    force_stage(edit db, 5, :in_progress("bo"))
  }).contains("never in progress")
}

test "leaving out and bringing back change no claim and no check" {
  (is_back, is_release) = (each(true, false), each(true, false))
  outcome = broken_rule_from(without_square_5(), "lea", :lead, db => {
    if is_back { force_bring_back(edit db, 5) } else { force_leave_out(edit db, [2]) }
    if is_release { force_stage(edit db, 1, :open) } else { force_seam(edit db, 3, 6, "lea") }
  })

  expect outcome.contains("no claim and no check")
}

test "a job has at least one square in it" {
  before = with_job("delta", sample_grid)
  expect broken_rule_from(before, "lea", :lead, db => force_leave_out(edit db, [1, 2, 3, 4, 5]))
    == ""
  expect broken_rule_from(before, "lea", :lead, db => force_leave_out(edit db, [1, 2, 3, 4, 5, 6]))
    .contains("at least one square")
}

test "every left-out square is on its job's grid" {
  var before = with_job("delta", Grid { rows: 1, columns: 3 })
  expect broken_rule_from(before, "lea", :lead, db => force_leave_out(edit db, [4]))
    .contains("left-out square is on")

  force_left_out_row(edit before, 2)
  expect broken_rule_from(before, "lea", :lead, db => db.jobs.remove("delta"))
    .contains("left-out square is on")
}

test "a request has one entry, which has just the squares that it changed, and its reason" {
  cases: List<(List<(Int, Step)>, Text)> = [
    ([], "has one entry"),
    ([(2, :left_out([spot(2)], "Sea"))], "has one entry"),
    ([(2, :left_out([spot(2)], "Sea")), (4, :left_out([spot(4)], "Sea"))], "has one entry"),
    ([(2, :left_out([2, 4, 5].map(spot), "Sea"))], "was taken"),
    ([(2, :left_out([2, 3, 4].map(spot), "Sea"))], "was taken"),
    ([(2, :left_out([2, 4].map(spot), "Cloud"))], "was taken"),
    ([(1, :left_out([2, 4].map(spot), "Sea"))], "was taken"),
    ([(2, :brought_back([2, 4].map(spot)))], "was taken"),
  ]

  for (entries, broken) in cases {
    outcome = broken_rule_from(without_square_5(), "lea", :lead, db => {
      for number in [2, 4] { force_left_out_row(edit db, number) }
      for (number, step) in entries { force_entry(edit db, "lea", spot(number), step) }
    })

    expect outcome.contains(broken)
  }
}

test "a left-out square doesn't come back or get another reason without an entry" {
  key: (Text, Spot) = ("delta", spot(5))
  expect broken_rule_from(without_square_5(), "lea", :lead, db => db.omissions.remove(key))
    .contains("has one entry")
  expect broken_rule_from(without_square_5(), "lea", :lead, db => {
    db.omissions.put(key, Omission { ..sea(), reason: "Cloud" })
  }).contains("has one entry")
}

// ## The history

test "the history is only added to, in one's own name" {
  event = Event { at: Moment.epoch(), person_id: "ann", spot: spot(1), step: :claimed }
  key: (Text, Text) = ("delta", "1")
  expect broken_rule("lea", :lead, db => db.events.put(key, event)).contains("only added to")

  var before = sample_state()
  before.events.put(key, event)
  expect broken_rule_from(before, "ann", :lead, db => db.events.remove(key))
    .contains("only added to")
  expect broken_rule_from(before, "ann", :lead, db => db.events.put(key, Event {
    ..event,
    spot: spot(2),
  })).contains("only added to")
}

table Deed  | person_id: Str | number: Int {
  claiming  | "bo"           | 5
  releasing | "lea"          | 1
  finishing | "ann"          | 2
  passing   | "rob"          | 3
  returning | "rob"          | 6
}

// The entry that the history should get.
fn Deed.step(self) -> Step {
  match self {
    :claiming => :claimed
    :releasing => :released("ann")
    :finishing => :finished(1)
    :passing => :passed(spot(6))
    :returning => :sent_back(gap(), 1)
  }
}

// A lead does the deed in the sample, and adds only what `write` does to the history.
fn Deed.recorded_by(self, write: fn(edit State)) -> Text {
  var before = sample_state()
  if self is :finishing { force_stage(edit before, 2, :in_progress("ann")) }
  broken_rule_as_edited(before, @person_id, :lead, db => {
    match self {
      :claiming => force_stage(edit db, 5, :in_progress("bo"))
      :releasing => {
        force_stage(edit db, 1, :open)
        force_notice(edit db, "ann", spot(1), "lea")
      }
      :finishing => {
        force_stage(edit db, 2, :finished("ann"))
        force_seam(edit db, 2, 3, none)
      }
      :passing => force_seam(edit db, 3, 6, "rob")
      :returning => {
        force_send_back(edit db)
        db.seams.remove(seam_key(3, 6))
      }
    }

    write(edit db)
  })
}

fn Deed.force_entry(self, edit db: State) {
  force_entry(edit db, @person_id, spot(@number), @step())
}

test "each step has one entry in the history" {
  for deed in Deed.all {
    expect deed.recorded_by(db => deed.force_entry(edit db)) == ""
    expect deed.recorded_by(_ => {}).contains("has one entry")
    expect deed
      .recorded_by(db => {
        deed.force_entry(edit db)
        deed.force_entry(edit db)
      })
      .contains("has one entry")
  }
}

test "one entry doesn't do for two steps" {
  expect Deed.releasing
    .recorded_by(db => {
      Deed.releasing.force_entry(edit db)
      force_stage(edit db, 5, :in_progress("lea"))
    })
    .contains("has one entry")
}

test "there's no entry for a step that wasn't taken" {
  for deed in Deed.all {
    expect broken_rule(deed.person_id, :lead, db => deed.force_entry(edit db)).contains("was taken")

    for (job_id, number) in [("hills", deed.number), ("delta", 4)] {
      expect deed
        .recorded_by(db => {
          force_entry(edit db, deed.person_id, spot(number), deed.step(), job_id: job_id)
        })
        .contains("was taken")
    }
  }
}

test "an entry says just what happened, and when" {
  cases: List<(Deed, Step)> = [
    (:claiming, :finished(0)),
    (:releasing, :released("bo")),
    (:finishing, :finished(2)),
    (:finishing, :claimed),
    (:passing, :passed(spot(2))),
    (:returning, :sent_back(gap(), 0)),
    (:returning, :sent_back(Rework { ..gap(), tracer_id: "bo" }, 1)),
    (:returning, :released("rita")),
  ]

  for (deed, step) in cases {
    expect deed
      .recorded_by(db => force_entry(edit db, deed.person_id, spot(deed.number), step))
      .contains("was taken")
  }

  backdated = Event { at: Moment.epoch() - 1h, person_id: "bo", spot: spot(5), step: :claimed }
  expect Deed.claiming
    .recorded_by(db => db.events.put(("delta", "1"), backdated))
    .contains("was taken")
}

test "every entry in the history belongs to a job" {
  var before = sample_state()
  before.jobs.remove("delta")
  expect broken_rule_from(before, "ann", :analyst, db => force_stage(edit db, 1, :open))
    .contains("belongs to a job")
}

// ## Notices

// Someone releases Ann's square 1, and adds only what `write` does to the notices.
fn releasing(user_id: Str, write: fn(edit State)) -> Text {
  broken_rule_as_edited(sample_state(), user_id, :lead, db => {
    force_stage(edit db, 1, :open)
    force_entry(edit db, user_id, spot(1), :released("ann"))
    write(edit db)
  })
}

test "whoever loses a square to a lead gets a true notice, and nobody else gets one" {
  expect releasing("lea", db => force_notice(edit db, "ann", spot(1), "lea")) == ""
  expect releasing("lea", _ => {}).contains("gets a notice")
  expect releasing("lea", db => force_notice(edit db, "ann", spot(1), "rob"))
    .contains("gets a notice")

  expect releasing("ann", _ => {}) == ""
  (holder, number) = each(("ann", 1), ("bo", 1), ("bo", 5))
  expect releasing("ann", db => force_notice(edit db, holder, spot(number), "ann"))
    .contains("only from a release")
}

test "a notice goes just when its holder dismisses it, or claims that square" {
  var before = sample_state()
  force_stage(edit before, 1, :open)
  force_notice(edit before, "bo", spot(5), "lea")
  (user_id, claimed, is_removed) =
    (each("bo", "lea"), each(none, some(1), some(5)), each(true, false))
  outcome = broken_rule_from(before, user_id, :lead, db => {
    if claimed is some(number) { force_stage(edit db, number, :in_progress(user_id)) }
    if is_removed { db.notices.remove(("bo", "delta", spot(5))) }
  })

  match (user_id, claimed, is_removed) {
    ("bo", some(5), false) => expect outcome.contains("claiming it again")
    ("bo", none | some(5), true) | (_, _, false) => expect outcome == ""
    else => expect outcome.contains("claim or dismissal")
  }
}

// ## People

test "only a lead can set someone else's name" {
  expect broken_rule("ann", :analyst, db => db.names.put("ann", "Ann")) == ""
  expect broken_rule("lea", :lead, db => db.names.put("ann", "Ann")) == ""
  expect broken_rule("bo", :reviewer, db => db.names.put("ann", "Ann")).contains("else's name")
}

// A fake Tx has no members, so the scenes in invitations.tests are what show that a lead's may
// stay.
test "an invitation doesn't outlast the lead who last sent it" {
  var before = sample_state()
  before.invitations.put("nia", Invitation { sender_id: "max" })
  expect broken_rule_from(before, "lea", :lead, _ => {}).contains("outlast")
  expect broken_rule_from(before, "lea", :lead, db => db.invitations.remove("nia")) == ""
}
