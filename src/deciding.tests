// Decisions from a panel that was open while its square or its seam changed.
import test_tabs { BrowserTab, css, open_tab }
import server/scenarios { TestClient, wait }
import ./account { sign_in_by_form, signed_in }
import ./main { play }
import ./people { invited }
import ./team { Panel, Team, both_panels, fix_myself_button, note_field }
import ./notices

with scenarios, test_tabs

const pass = "Pass: the roads meet"
const old_note = "Old fault"

// The two panels where square 1 is decided on.
const square_panel = Panel.square(1)
const seam_panel = Panel.seam(1, beside: 2)

// Ann has finished squares 1 and 2.
fn team_with_check() -> Team {
  team = Team()
  team.trace(team.ann, [1, 2])
  team
}

// The pauses let a page that's following changes show each step.
fn redo(team: Team, pause: Duration = 5s) {
  team.lead.send(team.send_back(1, beside: 2))
  wait(pause)
  team.trace(team.ann, [1])
  wait(pause)
}

// A change of password ends someone's sessions on their other devices.
fn end_session(name: Str) {
  signed_in(name).send(Server.account.change_password("a-password", "a-password"))
  wait(1m)
}

// Either the press is saved, or it's stopped with a warning and saves nothing.
fn is_stopped(team: Team, tab: BrowserTab, press: fn()) -> Bool {
  wait(1s)
  is_unchanged = team.is_unchanged_by(press)
  is_warned = tab.screen().contains("has changed since")
  expect is_warned == is_unchanged
  is_warned
}

// How many presses it takes for a button to work.
fn presses(team: Team, tab: BrowserTab, button: Str) -> Int {
  if not is_stopped(team, tab, () => tab.click(button)) { return 1 }
  expect not is_stopped(team, tab, () => tab.click(button))
  2
}

test "signing in again doesn't let a reviewer pass what was redone meanwhile" {
  play(() => {
    (team, is_redone) = (team_with_check(), each(true, false))
    tab = team.rita.open_tab("/jobs/{team.job}")
    tab.click("Review 1 check")
    end_session("rita")
    if is_redone { redo(team) }
    if each(true, false) {
      sign_in_by_form(tab, "rita", "a-password")
    } else {
      sign_in_by_form(open_tab("/", browser: team.rita.name), "rita", "a-password")
      wait(1m)
    }

    expect presses(team, tab, pass) == if is_redone { 2 } else { 1 }
    expect team.checks() == ["1-2 passed"]
  })
}

test "signing in again doesn't let an old form send back what was redone meanwhile" {
  play(() => {
    (team, button) = (team_with_check(), each(fix_myself_button, "Send back square 1"))
    tab = team.rita.open_tab("/jobs/{team.job}")
    tab.click("Square 1: finished")
    square_panel.write_note(tab, old_note)
    end_session("rita")
    redo(team)
    sign_in_by_form(tab, "rita", "a-password")
    expect is_stopped(team, tab, () => tab.click(button))
    expect team.checks() == ["1-2 waiting"] and tab.value(note_field) == old_note
    expect not is_stopped(team, tab, () => tab.click(button))
    expect tab.has_text(css(".fault"), old_note)
  })
}

// With --browser, as in real use, a page that nobody has touched reloads when its session ends.
test "signing in again is no warning, even if the page was reloaded for it" {
  play(() => {
    (team, is_redone) = (Team(), each(true, false))
    team.trace(team.ann, [1])
    has_check = each(true, false)
    if has_check { team.trace(team.ann, [2]) }
    tab = team.rita.open_tab("/jobs/{team.job}/seams/1/2")
    end_session("rita")
    if tab.is_visible("Continue as a visitor") { tab.click("Continue as a visitor") }
    expect not tab.screen().contains("Your session has ended.")
    if not has_check { team.trace(team.ann, [2]) }
    if is_redone { redo(team) }
    sign_in_by_form(tab, "rita", "a-password")
    expect presses(team, tab, pass) == if is_redone { 2 } else { 1 }

    // A reload that she asks for opens the panel afresh.
    redo(team)
    tab.reload()
    expect presses(team, tab, pass) == 1
  })
}

test "dismissing a notice doesn't let a reviewer decide on what was redone long before" {
  set_time_limit(2m)
  play(() => {
    (team, is_redone) = (team_with_check(), each(true, false))
    team.take_from(team.rita, 12)
    (panel, button) = each((seam_panel, pass), (square_panel, "Send back square 1"))
    tab = team.rita.open_tab(team.address(panel))
    if button != pass { panel.write_note(tab, old_note) }
    if is_redone { redo(team) }
    wait(11m)
    if each(false, true) {
      tab.hide()  // A day of following changes would be slow to simulate.
      wait(24h)
      tab.show()
    }

    tab.click("Dismiss the notice for square 12 of Delta")
    expect tab.count(css(".releases")) == 0
    if button != pass { expect tab.value(note_field) == old_note }
    expect presses(team, tab, button) == if is_redone { 2 } else { 1 }
  })
}

test "a colleague's pass stops the first press in that seam's form, and not in a square's" {
  play(() => {
    team = team_with_check()
    (panel, count) = each((square_panel, 1), (seam_panel, 2))
    tab = team.rita.open_tab(team.address(panel))
    panel.write_note(tab, old_note)
    team.lead.send(team.pass(1, 2))
    expect presses(team, tab, "Send back square 1") == count
  })
}

test "a Pass that a seam's first check has brought takes one press, unless a square was redone" {
  play(() => {
    team = Team()
    team.trace(team.ann, [1])
    tab = team.rita.open_tab("/jobs/{team.job}/seams/1/2")
    if each(true, false) { tab.hide() }
    team.take_from(team.bo, 2)
    team.trace(team.ann, [2])
    redone = each(none, some(1), some(2))
    if redone is some(number) {
      wait(5s)
      team.lead.send(team.send_back(number, beside: 3 - number))
      team.trace(team.ann, [number])
    }

    tab.show()
    expect presses(team, tab, pass) == if redone is none { 1 } else { 2 }
  })
}

test "a sending back from before a panel opened doesn't stop the Pass that its fix brings" {
  play(() => {
    team = Team()
    _ = team.lead.send(team.leave_out("1"))
    _ = team.lead.send(team.bring_back("1"))
    team.take_from(team.bo, 1)
    team.trace(team.ann, [1, 2])
    team.lead.send(team.pass(1, 2))
    team.lead.send(team.send_back(1, beside: 2))
    tab = team.rita.open_tab("/jobs/{team.job}/seams/1/2")
    team.trace(team.ann, [1])
    expect presses(team, tab, pass) == 1
  })
}

test "a lead's own fix doesn't stop the Pass that it brings, if it began before the panel opened" {
  play(() => {
    team = team_with_check()
    team.lead.send(team.fix_myself(1))
    tab = team.rita.open_tab("/jobs/{team.job}/seams/1/2")
    team.lead.send(team.finish(1))
    expect presses(team, tab, pass) == 1 and team.checks() == ["1-2 passed"]
  })
}

test "a lead's own fix stops the Pass of a seam's first check, if it began while the panel was open" {
  play(() => {
    team = Team()
    team.trace(team.ann, [1])
    tab = team.rita.open_tab("/jobs/{team.job}/seams/1/2")
    team.lead.send(team.fix_myself(1))
    team.lead.send(team.finish(1))
    team.trace(team.ann, [2])
    expect is_stopped(team, tab, () => tab.click(pass)) and team.checks() == ["1-2 waiting"]
    expect not is_stopped(team, tab, () => tab.click(pass)) and team.checks() == ["1-2 passed"]
  })
}

test "a Release that a claim has brought takes one press, unless the square changed hands" {
  play(() => {
    (team, has_changed_hands) = (Team(), each(true, false))
    tab = team.lead.open_tab("/jobs/{team.job}/squares/1")
    if each(true, false) { tab.hide() }
    if has_changed_hands { team.take_from(team.ann, 1) }
    team.bo.send(team.claim(1))
    tab.show()
    expect is_stopped(team, tab, () => Choice.release.press(tab)) == has_changed_hands
  })
}

test "a Release that a reviewer's own fix has brought is stopped, since that was two changes" {
  play(() => {
    team = Team()
    team.trace(team.ann, [1])
    tab = team.lead.open_tab("/jobs/{team.job}/squares/1")
    team.rita.send(team.fix_myself(1, note: "A track is missing."))
    expect is_stopped(team, tab, () => Choice.release.press(tab))
    expect tab.has_text(css(".standing"), "Claimed by Rita")

    expect not is_stopped(team, tab, () => Choice.release.press(tab))
    expect team.with_status(:sent_back) == [1]
      and tab.has_text(css(".standing"), "Last traced by Ann")
    expect tab.texts(css(".fault > *")) == ["A track is missing.", "Sent back by Rita"]
    expect team.rita.send(Server.notices.list()).map(lost => lost.version.number) == [1]
    expect team.ann.send(Server.notices.list()).is_empty()
    expect team.ann.open_tab("/").is_visible("Sent back to you: A track is missing.")
  })
}

test "someone's own steps in a panel don't stop their next one" {
  play(() => {
    team = team_with_check()
    tab = team.rita.open_tab("/jobs/{team.job}/seams/1/2")
    expect presses(team, tab, pass) == 1
    Panel.seam(2, beside: 1).write_note(tab, old_note)
    expect presses(team, tab, "Send back square 2") == 1

    tab.click("Square 1: finished")
    square_panel.write_note(tab, old_note)
    expect presses(team, tab, fix_myself_button) == 1
    expect not is_stopped(team, tab, () => Choice.release.press(tab))
    team.take_from(team.bo, 1)
    expect presses(team, tab, "Claim square 1") == 1
    expect not is_stopped(team, tab, () => Choice.finish.press(tab))
  })
}

test "a change that comes with the answer to one's own step isn't taken for part of it" {
  play(() => {
    team = team_with_check()
    tab = team.rita.open_tab("/jobs/{team.job}/seams/1/2")
    tab.set_network(:late_reply(2s))
    tab.click(pass)
    expect team.checks() == ["1-2 passed"]
    redo(team, pause: 0s)
    wait(10s)
    expect presses(team, tab, pass) == 2
  })
}

test "a double click isn't a second press, and each change needs a warning of its own" {
  play(() => {
    team = team_with_check()
    tab = team.rita.open_tab("/jobs/{team.job}/seams/1/2")
    redo(team)
    expect is_stopped(team, tab, () => tab.double_click(pass))
    redo(team)
    expect presses(team, tab, pass) == 2
  })
}

test "a page that's behind is stopped once, and not again when it has caught up" {
  play(() => {
    team = team_with_check()
    tab = team.rita.open_tab("/jobs/{team.job}/seams/1/2")
    tab.set_network(:late_request(2s))
    tab.click(pass)
    redo(team, pause: 0s)
    wait(10s)
    expect tab.screen().contains("has changed since") and team.checks() == ["1-2 waiting"]
    expect presses(team, tab, pass) == 1
  })
}

// Most scenes here have Ann redo square 1, which is its seam's first, after the note is written.
test "a press is stopped for either square of a seam, whoever redid it, though the note is newer" {
  set_time_limit(2m)
  play(() => {
    team = team_with_check()
    team.trace(team.ann, [6])
    (panel, button) = each(
      (Panel.square(2), "Send back square 2"),
      (Panel.square(2), fix_myself_button),
      (Panel.seam(2, beside: 1), "Send back square 2"),
      (Panel.seam(2, beside: 6), fix_myself_button),
      (Panel.seam(2, beside: 1), pass),
    )

    tab = team.rita.open_tab(team.address(panel))
    if button != pass { panel.open_form(tab) }
    if each(true, false) { tab.hide() }
    team.lead.send(team.send_back(2, beside: 1))
    wait(1m)
    team.trace(each(team.ann, team.bo), [2])
    tab.show()
    wait(1m)

    if button != pass { tab.type(note_field, "The bypass is missing.") }
    expect is_stopped(team, tab, () => tab.click(button))
    expect tab.address() == team.address(panel) and team.checks() == ["1-2 waiting", "2-6 waiting"]
    expect not is_stopped(team, tab, () => tab.click(button))
    expect team.checks() == if button == pass { ["1-2 passed", "2-6 waiting"] } else { [] }
  })
}

test "a square that changes hands while its dialog is open isn't finished or released" {
  play(() => {
    team = Team()
    team.ann.send(team.claim(6))
    (person, button, answer) =
      each((team.ann, "Mark finished", "Yes, it's finished"), (team.lead, "Release", "Release it"))
    tab = person.open_tab("/jobs/{team.job}/squares/6")
    tab.click(button)
    is_watching = each(true, false)
    if not is_watching { tab.hide() }
    team.lead.send(team.release(6))
    wait(1m)
    team.ann.send(team.claim(6))
    tab.show()
    wait(1m)

    // A page that saw the square released has withdrawn its question.
    expect tab.is_visible(answer) != is_watching
    if not is_watching {
      tab.click(answer)
      expect tab.screen().contains("has changed since")
    }

    expect team.board().tiles[5].status is :in_progress
  })
}

test "a note is quoted while its square is sent back, and is dropped by Cancel" {
  play(() => {
    team = team_with_check()
    panel = each(both_panels(1, beside: 2))
    tab = team.rita.open_tab(team.address(panel))
    panel.write_note(tab, old_note)
    team.lead.send(team.send_back(1, beside: 2))
    wait(5s)
    expect tab.has_text(css("#notices"), old_note)
    team.trace(team.ann, [1])
    wait(5s)
    tab.click("Cancel")
    panel.open_form(tab)
    expect tab.value(note_field) == ""
  })
}

// ## Whatever happens while a panel is open

// Every way to decide on square 1. `answer` is a dialog's button.
table Choice      | panel: Panel | has_note: Bool | button: Str          | answer: Str? {
  pass            | seam_panel   | false          | pass                 | none
  seam_send_back  | seam_panel   | true           | "Send back square 1" | none
  seam_fix_myself | seam_panel   | true           | fix_myself_button    | none
  send_back       | square_panel | true           | "Send back square 1" | none
  fix_myself      | square_panel | true           | fix_myself_button    | none
  release         | square_panel | false          | "Release"            | "Release it"
  finish          | square_panel | false          | "Mark finished"      | "Yes, it's finished"
}

fn Choice.press(self, tab: BrowserTab) {
  tab.click(@button)
  if @answer is some(answer) { tab.click(answer) }
}

// Brings square 1 to where the choice can be made. Lee is the lead who makes it.
fn Choice.prepare(self, team: Team, lee: TestClient) {
  match self {
    :release => team.bo.send(team.claim(1))
    :finish => lee.send(team.claim(1))
    else => team.trace(team.ann, [1])
  }
}

fn Choice.undo(self, team: Team) {
  team.lead.send(if self is :release | :finish { team.release(1) } else { team.send_back(1, 2) })
}

// Only the first of these changes square 1.
type Happening =
  | redone
  | work_elsewhere
  | minutes_pass
  | notice_dismissed
  | square_pressed
  | network_lost
  | comes_back
  | tab_hidden
  | session_ends

type Happenings = List<Happening> where it.size <= 6

// Puts Lee in front of a page that's signed in and up to date.
fn come_back(tab: BrowserTab) {
  tab.show()
  tab.set_network(:ok)
  wait(1m)
  if tab.is_visible("Sign in") { sign_in_by_form(tab, "lee", "a-password") }
  wait(1s)
}

fn check_first_press(choice: Choice, happenings: [Happening]) {
  team = Team()
  (first_device, lee_id) = invited("Lee", :lead)
  var lee = signed_in("lee")
  team.trace(team.ann, [2])
  choice.prepare(team, lee)
  tab = first_device.open_tab(team.address(choice.panel))
  if choice.has_note { choice.panel.write_note(tab, old_note) }

  for happening in happenings {
    match happening {
      :redone => {
        choice.undo(team)
        wait(5s)
        choice.prepare(team, lee)
      }
      :work_elsewhere => team.take_from(team.bo, 8)
      :minutes_pass => wait(11m)
      :session_ends => {
        for is_disabled in [true, false] {
          team.lead.send(Server.people.set_disabled(lee_id, is_disabled))
        }

        lee = signed_in("lee")
      }
      :tab_hidden => tab.hide()
      :network_lost => tab.set_network(:offline)
      :comes_back => come_back(tab)
      :notice_dismissed => {
        team.take_from(lee, 12)
        come_back(tab)
        tab.click("Dismiss the notice for square 12 of Delta")
      }
      :square_pressed => {
        come_back(tab)
        tab.click(if choice.panel is :square(_) { css("#square-1") } else { "Seam 1–2: waiting" })
      }
    }

    wait(5s)
  }

  come_back(tab)
  if choice.has_note { expect tab.value(note_field) == old_note }
  was_stopped = is_stopped(team, tab, () => choice.press(tab))
  expect was_stopped == happenings.has(:redone)
  if was_stopped { expect not is_stopped(team, tab, () => choice.press(tab)) }
}

test "a first press is stopped just if its square was redone, whatever else happened" (
  choice: Choice,
  happenings: Happenings,
) {
  set_time_limit(5m)
  play(() => check_first_press(choice, happenings))
}

// Few generated cases are run, so these two try every choice with every happening.
test "nothing that happens round a change counts as being told of it" {
  set_time_limit(5m)
  play(() => {
    (choice, other) = (each(Choice.all), each(Happening.all))
    check_first_press(choice, [other, :redone, other])
  })
}

test "a change still stops a press after all else has happened, and nothing else does" {
  set_time_limit(5m)
  play(() => check_first_press(each(Choice.all), Happening.all[each(0, 1)..]))
}
