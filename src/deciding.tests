// Decisions from a panel that was open while its square or its seam changed.
import test_tabs { BrowserTab, css }
import server/scenarios { wait }
import ./account { sign_in_by_form, signed_in }
import ./main { play }
import ./team { Team }
import ./history
import ./squares

with scenarios, test_tabs

const field = "What has to be fixed?"
const pass = "Pass: the roads meet"
const take_over = "Send back and fix it myself"

// Ann has finished squares 1 and 2.
fn team_with_check() -> Team {
  team = Team()
  team.trace(team.ann, [1, 2])
  team
}

fn redo(team: Team) {
  team.lead.send(team.send_back(1, beside: 2))
  wait(5s)
  team.trace(team.ann, [1])
  wait(5s)
}

// A change of password ends someone's sessions on their other devices.
fn end_session(name: Str) {
  signed_in(name).send(Server.account.change_password("a-password", "a-password"))
  wait(1m)
}

fn write_reason(tab: BrowserTab, opener: Str) {
  tab.click(opener)
  tab.type(field, "Old fault")
}

fn newest_entry(team: Team) -> Text {
  copy team.lead.send(Server.history.of_job(team.job, none)).entries[0].id
}

// Either the press is saved, or it's stopped with a warning and saves nothing.
fn is_stopped(team: Team, tab: BrowserTab, press: fn()) -> Bool {
  wait(1s)
  (board, entry) = (team.board(), newest_entry(team))
  press()
  is_warned = tab.screen().contains("has changed since")
  expect is_warned == (team.board() == board and newest_entry(team) == entry)
  is_warned
}

// How many presses it takes for a button to work.
fn presses(team: Team, tab: BrowserTab, button: Str) -> Int {
  if not is_stopped(team, tab, () => tab.click(button)) { return 1 }
  expect not is_stopped(team, tab, () => tab.click(button))
  2
}

test "signing in again doesn't let a reviewer pass what was redone meanwhile" {
  play(() => {
    (team, is_redone) = (team_with_check(), each(true, false))
    tab = team.rita.open_tab("/jobs/{team.job}")
    tab.click("Review 1 check")
    end_session("rita")
    if is_redone { redo(team) }
    sign_in_by_form(tab, "rita", "a-password")
    expect presses(team, tab, pass) == if is_redone { 2 } else { 1 }
    expect team.checks() == ["1-2 passed"]
  })
}

test "signing in again doesn't let an old form send back what was redone meanwhile" {
  play(() => {
    (team, button) = (team_with_check(), each(take_over, "Send back square 1"))
    tab = team.rita.open_tab("/jobs/{team.job}")
    tab.click("Square 1: finished")
    write_reason(tab, "Send back…")
    end_session("rita")
    redo(team)
    sign_in_by_form(tab, "rita", "a-password")
    expect is_stopped(team, tab, () => tab.click(button))
    expect team.checks() == ["1-2 waiting"] and tab.value(field) == "Old fault"
    expect not is_stopped(team, tab, () => tab.click(button))
    expect tab.has_text(css(".fault"), "Old fault")
  })
}

test "dismissing a notice doesn't let a reviewer decide on what was redone long before" {
  play(() => {
    (team, is_redone) = (team_with_check(), each(true, false))
    team.take_from(team.rita, 12)
    (panel, button) = each(("seams/1/2", pass), ("squares/1", "Send back square 1"))
    tab = team.rita.open_tab("/jobs/{team.job}/{panel}")
    if button != pass { write_reason(tab, "Send back…") }
    if is_redone { redo(team) }
    wait(each(11m, 24h))
    tab.click("Dismiss the notice for square 12 of Delta")
    expect tab.count(css(".releases")) == 0
    if button != pass { expect tab.value(field) == "Old fault" }
    expect presses(team, tab, button) == if is_redone { 2 } else { 1 }
  })
}

test "a colleague's pass stops the first press in that seam's form, and not in a square's" {
  play(() => {
    team = team_with_check()
    (panel, opener, count) = each(("squares/1", "Send back…", 1), ("seams/1/2", "Send back 1…", 2))
    tab = team.rita.open_tab("/jobs/{team.job}/{panel}")
    write_reason(tab, opener)
    team.lead.send(team.pass(1, 2))
    expect presses(team, tab, "Send back square 1") == count
  })
}
