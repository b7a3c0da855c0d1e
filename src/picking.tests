// How a lead chooses the squares to leave out or bring back.
import test_tabs { BrowserTab, css }
import server/scenarios { becomes_true, wait }
import ./jobs { new_job }
import ./main { play }
import ./team { Team }

with scenarios, test_tabs

const numbers_field = "Numbers and ranges"
const reason_field = "Why are they left out?"

fn leaving_out(team: Team) -> BrowserTab {
  tab = team.lead.open_tab("/jobs/{team.job}")
  tab.click("Leave out squares…")
  tab
}

// The numbers of the squares that are marked on the map.
fn marked(tab: BrowserTab) -> List<Text> {
  tab.texts(css("[aria-pressed=true] text:not(.caption)"))
}

test "what's typed is marked on the map and counted, and then left out or brought back" {
  play(() => {
    team = Team()
    tab = leaving_out(team)
    expect tab.is_visible("0 squares chosen")
    tab.type(numbers_field, "1-4, 9, 2")
    expect marked(tab) == ["1", "2", "3", "4", "9"] and tab.is_visible("5 squares chosen")
    tab.type(reason_field, "Sea")
    expect team.with_status(:left_out).is_empty()
    tab.click("Leave out")
    expect tab.is_visible("Left out 5 squares.") and marked(tab).is_empty()
    expect tab.texts(css(".tile.is-left_out")) == ["1", "2", "3", "4", "9"]

    tab.click("Bring back…")
    expect tab.value(numbers_field) == ""
    tab.type(numbers_field, "4-8")
    tab.click("Bring back")
    expect tab.is_visible("Brought back 1 square.") and team.with_status(:left_out) == [1, 2, 3, 9]
  })
}

test "a refusal keeps the choice and the reason on the screen" {
  play(() => {
    team = Team()
    tab = leaving_out(team)
    (typed, reason, message) = each(
      ("5-6", "Sea", "Square 6 is in progress, so it can't be left out."),
      ("5-6, 13", "Sea", "This job has no square 13."),
      ("5-6", " ", "Say why, in up to 500 characters."),
    )

    tab.type(numbers_field, typed)
    tab.type(reason_field, reason)
    team.ann.send(team.start(6))
    wait(5s)
    tab.click("Leave out")
    expect tab.is_visible(message) and team.with_status(:left_out).is_empty()
    expect tab.value(numbers_field) == typed and tab.value(reason_field) == reason
    expect marked(tab) == ["5", "6"]
  })
}

test "a choice outlasts a link and Back, but not Cancel, and never reaches another job" {
  play(() => {
    team = Team()
    other = new_job(team.lead, "Highlands", 3, 4)
    tab = team.lead.open_tab("/jobs/{other}/leave-out")
    tab.click("Jobs")
    tab.click("Delta")
    tab.click("Leave out squares…")
    tab.type(numbers_field, "1-2")
    tab.type(reason_field, "Sea")
    tab.click("History")
    tab.back()
    expect marked(tab) == ["1", "2"] and tab.screen().contains("Sea")

    if each(true, false) {
      tab.click("Cancel")
      tab.click("Leave out squares…")
    } else {
      for _ in 0..3 { tab.back() }
      expect tab.address() == "/jobs/{other}/leave-out"
    }

    expect marked(tab).is_empty() and tab.value(numbers_field) == ""
  })
}

test "only a lead is offered the panels, and not in an archived job" {
  play(() => {
    team = Team()
    _ = team.lead.send(team.leave_out("1"))
    for person in [team.ann, team.rita] {
      tab = person.open_tab("/jobs/{team.job}")
      expect not tab.is_visible("Leave out squares…") and not tab.is_visible("Bring back…")
      tab.visit("/jobs/{team.job}/{each("leave-out", "bring-back")}")
      expect not tab.is_visible(numbers_field)
    }

    office = team.lead.open_tab("/jobs/{team.job}")
    expect office.is_visible("Bring back…")
    team.lead.send(Server.jobs.set_archived(team.job, true))
    expect becomes_true(5s, () => office.count(css(".actions")) == 0)
  })
}
