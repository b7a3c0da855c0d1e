// The rules that every change has to follow, whichever mutation made it. Nothing is saved if one is
// broken. Each `proved require` shows that no mutation can break its rule.
//
// They're under the headings of NOTES.md's "Rules that always hold", in `rules` or in `invariants`,
// and rules/ has a file for each heading. Its functions compare the store before and after one
// change. They read only the rows that it touched and their neighbors, unless they say otherwise.
//
// The rest of NOTES.md's rules aren't about the rows alone:
// - Which squares are settled is claimed in progress.stet.
// - Stale decisions are refused by the steps in tracing.stet, and site/src/deciding.stet has the
//   exceptions.
// - That a request is done whole or not at all is claimed by its step in tracing.stet.
// - Who sees a notice is claimed in notices.stet, and access.tests tries who sees the rest.
// - account.join refuses anyone who asks to join, and names.stet makes a name safe to show.
part of state

import ./rules/checks
import ./rules/history
import ./rules/jobs
import ./rules/left_out
import ./rules/notices
import ./rules/people
import ./rules/squares

pub State is saved_state.Stored {
  keeps_members = true
  keeps_jobs = true
  staff_role = Role.lead.rank()  // The lowest rank for an export that takes `Staff`.

  // How rows may change.
  fn rules(before: State, after: State, edit tx: saved_state.Tx) {
    // A new table won't compile until it's listed here.
    State {
      names: _,
      jobs: _,
      squares: _,
      seams: _,
      events: _,
      invitations: _,
      notices: _,
      omissions: _,
    } = after

    // ## Squares

    move_in_turn = tx.keeps_rule(
      "a square moves one step at a time, and only by someone who may take that step",
      squares.move_in_turn(before, after, tx.user_id, tx.role),
    )
    proved require move_in_turn

    revisions_go_up = tx.keeps_rule(
      "a square's revision goes up with every change",
      squares.revisions_go_up(before, after),
    )
    proved require revisions_go_up

    notes_stay_true = tx.keeps_rule(
      "a square that's sent back names its tracer, and keeps its note until it's finished",
      squares.notes_stay_true(before, after),
    )
    proved require notes_stay_true

    // ## Checks

    passes_are_earned = tx.keeps_rule(
      "a check is passed once, by a reviewer who traced neither square",
      checks.passes_are_earned(before, after, tx.user_id, tx.role),
    )
    proved require passes_are_earned

    stand_until_sent_back = tx.keeps_rule(
      "a check is canceled only by sending back one of its own squares",
      checks.stand_until_sent_back(before, after),
    )
    proved require stand_until_sent_back

    // ## Jobs

    only_a_lead_changes_one = tx.keeps_rule(
      "only a lead can change a job",
      jobs.only_a_lead_changes_one(before, after, tx.role),
    )
    proved require only_a_lead_changes_one

    keep_their_size_and_work = tx.keeps_rule(
      "a job keeps its size, and isn't deleted once work has begun",
      jobs.keep_their_size_and_work(before, after),
    )
    proved require keep_their_size_and_work

    archives_stay_still = tx.keeps_rule(
      "no square or check of an archived job changes",
      jobs.archives_stay_still(before, after),
    )
    proved require archives_stay_still

    // ## Left-out squares

    only_a_lead_chooses = tx.keeps_rule(
      "only a lead can leave a square out or bring it back",
      left_out.only_a_lead_chooses(before, after, tx.role),
    )
    proved require only_a_lead_chooses

    work_is_untouched = tx.keeps_rule(
      "leaving out and bringing back change no claim and no check",
      left_out.work_is_untouched(before, after),
    )
    proved require work_is_untouched

    // This goes by counting, so it's proved of tracing.leave_out instead.
    tx.guard_rule("a job has at least one square in it", left_out.one_square_stays(before, after))

    // ## The history

    is_only_added_to = tx.keeps_rule(
      "a job's history is only added to, in one's own name",
      history.is_only_added_to(before, after, tx.user_id),
    )
    proved require is_only_added_to

    entries_are_true = tx.keeps_rule(
      "each entry in the history is for a step that was taken",
      history.entries_are_true(before, after, tx.now),
    )
    proved require entries_are_true

    each_step_has_one_entry = tx.keeps_rule(
      "each step has one entry in the history",
      history.each_step_has_one_entry(before, after),
    )
    proved require each_step_has_one_entry

    // ## Notices

    follow_releases_and_claims = tx.keeps_rule(
      "whoever loses a square to a lead gets a notice, and loses that by claiming it again",
      notices.follow_releases_and_claims(before, after, tx.user_id, tx.now),
    )
    proved require follow_releases_and_claims

    change_no_other_way = tx.keeps_rule(
      "a notice comes only from a release, and goes only by its holder's claim or dismissal",
      notices.change_no_other_way(before, after, tx.user_id),
    )
    proved require change_no_other_way

    // ## People

    only_a_lead_names_others = tx.keeps_rule(
      "only a lead can set someone else's name",
      people.only_a_lead_names_others(before, after, tx.user_id, tx.role),
    )
    proved require only_a_lead_names_others

    // This isn't proved, since the prover can't see what a change does to the members.
    tx.guard_rule(
      "an invitation doesn't outlast the lead who last sent it",
      people.invitations_are_from_leads(after, tx.members),
    )
  }

  // What's true of all the rows. A release also tests these on the rows that it starts with.
  fn invariants(before: State, after: State, edit results: saved_state.Checks) {
    // ## Squares

    claims_stay_apart = results.keeps_rule(
      "two squares that share an edge are never in progress at once",
      squares.claims_stay_apart(before, after),
    )
    proved require claims_stay_apart

    stay_on_the_grid = results.keeps_rule(
      "every square is on its job's grid",
      squares.stay_on_the_grid(before, after),
    )
    proved require stay_on_the_grid

    // ## Checks

    are_between_finished_squares = results.keeps_rule(
      "an edge has a check just when both of its squares are finished",
      checks.are_between_finished_squares(before, after),
    )
    proved require are_between_finished_squares

    // ## Left-out squares

    squares_are_open = results.keeps_rule(
      "a left-out square is never in progress or finished",
      left_out.squares_are_open(before, after),
    )
    proved require squares_are_open

    squares_are_on_the_grid = results.keeps_rule(
      "every left-out square is on its job's grid",
      left_out.squares_are_on_the_grid(before, after),
    )
    proved require squares_are_on_the_grid

    // ## The history

    entries_have_jobs = results.keeps_rule(
      "every entry in the history belongs to a job",
      history.entries_have_jobs(before, after),
    )
    proved require entries_have_jobs

    // ## What those add up to, in state/validity.stet

    // The prover finds these parts of the last line one at a time, but not always all at once.
    proved require if before.is_valid() and results.have_passed() { after.has_claims_apart() }
    proved require if before.is_valid() and results.have_passed() { after.has_every_seam() }
    proved require if before.is_valid() and results.have_passed() { after.has_squares_on_grids() }
    proved require if before.is_valid() and results.have_passed() { after.has_no_lost_history() }
    proved require if before.is_valid() and results.have_passed() { after.has_no_work_left_out() }
    proved require if before.is_valid() and results.have_passed() { after.is_valid() }
  }
}
