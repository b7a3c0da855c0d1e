// How a lead chooses the squares to leave out or bring back.
import test_tabs { BrowserTab, css }
import server/scenarios { becomes_true, kill, start, wait }
import ./main { play }
import ./team { Team, new_job, refusal }
import ./jobs

with scenarios, test_tabs

const numbers_field = "Numbers and ranges"
const reason_field = "Why are they left out?"

fn leaving_out(team: Team) -> BrowserTab {
  tab = team.lead.open_tab("/jobs/{team.job}")
  tab.click("Leave out squares…")
  tab
}

// The numbers of the squares that are marked on the map.
fn marked(tab: BrowserTab) -> List<Text> {
  tab.texts(css(".tile[aria-pressed=true] text:not(.caption)"))
}

test "what's typed is marked on the map and counted, and then left out or brought back" {
  play(() => {
    team = Team()
    tab = leaving_out(team)
    expect tab.is_visible("0 squares chosen")
    tab.type(numbers_field, "1-4, 9, 2")
    expect marked(tab) == ["1", "2", "3", "4", "9"] and tab.is_visible("5 squares chosen")
    tab.type(reason_field, "Sea")
    expect team.with_status(:left_out).is_empty()
    tab.click("Leave out")
    expect tab.is_visible("Left out 5 squares.") and marked(tab).is_empty()
    expect tab.texts(css(".tile.is-left_out")) == ["1", "2", "3", "4", "9"]

    tab.click("Bring back…")
    expect tab.value(numbers_field) == ""
    tab.type(numbers_field, "4-8")
    tab.click("Bring back")
    expect tab.is_visible("Brought back 1 square.") and team.with_status(:left_out) == [1, 2, 3, 9]
  })
}

test "a refusal keeps the choice and the reason on the screen" {
  play(() => {
    team = Team()
    tab = leaving_out(team)
    (typed, reason, message) = each(
      ("5-6", "Sea", "Square 6 is in progress, so it can't be left out."),
      ("5-6, 13", "Sea", "This job has no square 13."),
      ("5-6", " ", "Say why, in up to 500 characters."),
      ("5-6", "", "Say why, in up to 500 characters."),
    )

    tab.type(numbers_field, typed)
    tab.type(reason_field, reason)
    team.ann.send(team.claim(6))
    wait(5s)
    tab.click("Leave out")
    expect tab.is_visible(message) and team.with_status(:left_out).is_empty()
    expect tab.value(numbers_field) == typed and tab.value(reason_field) == reason
    expect marked(tab) == ["5", "6"]
  })
}

test "a choice outlasts a link and Back, but not Cancel, and never reaches another job" {
  play(() => {
    team = Team()
    other = new_job(team.lead, "Highlands", 3, 4)
    tab = team.lead.open_tab("/jobs/{other}/leave-out")
    tab.click("Jobs")
    tab.click("Delta")
    tab.click("Leave out squares…")
    tab.type(numbers_field, "1")
    tab.click("Square 2: open")
    tab.type(reason_field, "Sea")
    tab.click("History")
    tab.back()
    expect marked(tab) == ["1", "2"] and tab.screen().contains("Sea")

    if each(true, false) {
      tab.click("Cancel")
      tab.click("Leave out squares…")
    } else {
      for _ in 0..3 { tab.back() }
      expect tab.address() == "/jobs/{other}/leave-out"
    }

    expect marked(tab).is_empty() and tab.value(numbers_field) == ""
  })
}

test "only a lead is offered the panels, and not in an archived job" {
  play(() => {
    team = Team()
    _ = team.lead.send(team.leave_out("1"))
    for person in [team.ann, team.rita] {
      tab = person.open_tab("/jobs/{team.job}")
      expect not tab.is_visible("Leave out squares…") and not tab.is_visible("Bring back…")
      tab.visit("/jobs/{team.job}/{each("leave-out", "bring-back")}")
      expect not tab.is_visible(numbers_field)
    }

    office = team.lead.open_tab("/jobs/{team.job}")
    expect office.is_visible("Bring back…")
    team.lead.send(Server.jobs.set_archived(team.job, true))
    expect becomes_true(5s, () => office.count(css(".actions")) == 0)
  })
}

// ## On the map

fn pick(tab: BrowserTab, numbers: [Int]) {
  for number in numbers { tab.click(css("#square-{number}")) }
}

test "a block is left out, and everyone sees that, even after a restart" {
  play(() => {
    team = Team()
    anns = team.ann.open_tab("/jobs/{team.job}")
    tab = leaving_out(team)
    tab.click("Blocks")
    pick(tab, [8])
    expect tab.is_visible("The block starts at 8. Pick its opposite corner.")
    pick(tab, [3])
    expect marked(tab) == ["3", "4", "7", "8"] and tab.is_visible("4 squares chosen")
    tab.type(reason_field, "Sea")
    tab.click("Leave out")
    expect becomes_true(5s, () => anns.count(css(".tile.is-left_out")) == 4)

    if each(true, false) {
      kill()
      start([])
      anns.reload()
    }

    expect anns.texts(css(".tile.is-left_out")) == ["3", "4", "7", "8"]
    expect anns.is_visible("0 of 9 seams passed")
    expect anns.texts(css(".deed")) == ["Lead left out squares 3–4, 7–8"]
    anns.click("Square 7: left out")
    expect anns.has_text(css(".standing"), "Left out by Lead")
      and anns.has_text(css(".reason"), "Sea")
    expect anns.texts(css(".deed")) == ["Lead left out squares 3–4, 7–8"]
    expect refusal(team.ann, team.claim(7)) == "Square 7 is left out of this job."

    tab.click("Settings")
    tab.click("Delete job")
    tab.click("Delete")
    expect tab.address() == "/" and tab.count(css(".card")) == 0
  })
}

test "picks add to what's typed, and picking what's all chosen takes it off" {
  play(() => {
    tab = leaving_out(Team())
    tab.type(numbers_field, "12, 1-2")
    pick(tab, [3, 1, 5])
    expect tab.value(numbers_field) == "2-3, 5, 12"

    tab.click("Blocks")
    pick(tab, each([2, 7], [7, 2], [3, 6], [6, 3]))
    expect tab.value(numbers_field) == "2-3, 5-7, 12"
    pick(tab, [7, 3])
    expect tab.value(numbers_field) == "2, 5-6, 12"

    pick(tab, [1])
    tab.click("Single squares")  // This drops the corner.
    pick(tab, [11])
    expect marked(tab) == ["2", "5", "6", "11", "12"] and tab.count(css(".corner")) == 0
  })
}

test "bringing back asks for no reason, and a refusal keeps the choice to add to" {
  play(() => {
    team = Team()
    _ = team.lead.send(team.leave_out("3-4, 7-8"))
    tab = team.lead.open_tab("/jobs/{team.job}")
    tab.click("Bring back…")
    expect not tab.is_visible(reason_field) and tab.count(css("textarea")) == 0
    tab.click("Blocks")
    pick(tab, [1, 6])
    tab.click("Bring back")
    expect tab.is_visible("All that you chose is in the job already.")
    expect tab.value(numbers_field) == "1-2, 5-6" and tab.is_visible("4 squares chosen")

    tab.click("Single squares")
    pick(tab, [3])
    expect tab.value(numbers_field) == "1-3, 5-6"
    tab.click("Bring back")
    expect tab.is_visible("Brought back 1 square.")
    expect tab.texts(css(".deed")).first() == "Lead brought back square 3"
    expect team.with_status(:left_out) == [4, 7, 8]
  })
}

test "squares and blocks can be picked by keyboard" {
  play(() => {
    team = Team()
    tab = leaving_out(team)
    tab.focus(css("#square-1"))
    tab.press("space")
    tab.press_in("Blocks", "enter")
    tab.focus(css("#square-1"))
    for key in ["right", "right", "enter", "right", "down", "enter"] { tab.press(key) }
    expect marked(tab) == ["1", "3", "4", "7", "8"] and tab.is_focused(css("#square-8"))
    tab.type(reason_field, "Sea")
    tab.press_in(numbers_field, "enter")
    expect team.with_status(:left_out) == [1, 3, 4, 7, 8]
  })
}

test "on a phone, taps pick squares, and the map and the count are in view together" {
  set_time_limit(2m)
  play(() => {
    team = Team()
    team.trace(team.ann, [1, 2])
    tab = team.touch_screen(390, 800)
    tab.tap("Leave out squares…")
    (map, count) = (tab.bounding_box(css(".map")), tab.bounding_box(css(".chosen")))
    expect map.y >= 0.0 and count.y + count.height < 700.0

    for target in [
      css("#square-9"), css("#square-10"), "Blocks", css("#square-8"), css("#square-3"),
    ] {
      tab.tap(target)
    }

    expect tab.value(numbers_field) == "3-4, 7-10"

    // A tap on a seam goes to the square under it, and doesn't leave the panel.
    tab.tap("Single squares")
    box = tab.bounding_box(css("#square-2"))
    tab.finger_down(css("#square-2"), 3.0, box.height / 2.0)
    tab.finger_up()
    expect tab.value(numbers_field) == "2-4, 7-10"
  })
}
