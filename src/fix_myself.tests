// "Send back and fix it myself", which sends a square back and claims it in one step.
import calls { ExportCall }
import test_tabs { BrowserTab, css }
import server/scenarios { TestClient, becomes_true, wait }
import ./history
import ./main { play }
import ./team { Panel, Team, both_panels, fix_myself_button, note_field, refusal }
import ./notices
import ./squares
import ./work
import ./jobs

with scenarios

// Squares 1, 2, 5 and 6 are Ann's, and 1 is settled. Only the check 2–6 is waiting.
fn corner_team() -> Team {
  team = Team()
  team.trace(team.ann, [1, 2, 5, 6])
  for (first, second) in [(1, 2), (1, 5), (5, 6)] { team.rita.send(team.pass(first, second)) }
  team
}

fn list_of(person: TestClient) -> List<Int> {
  person.send(Server.work.own_squares()).map(square => square.number)
}

// Returns what the person is told. The job has to be as it was.
fn refusal_in(team: Team, person: TestClient, call: ExportCall<()>) -> Text {
  var message = ""
  expect team.is_unchanged_by(() => { message = refusal(person, call) })
  message
}

test "someone else passes the checks of a square that a reviewer has fixed" {
  play(() => {
    team = corner_team()
    team.rita.send(team.send_back(2, beside: 6, fixer: :myself))
    team.rita.send(team.finish(2))
    expect team.checks() == ["1-2 waiting", "1-5 passed", "2-6 waiting", "5-6 passed"]
    for call in [team.pass(1, 2), team.pass(2, 6)] {
      expect refusal(team.rita, call).starts_with("You traced one of these squares")
      team.lead.send(call)
    }

    expect team.with_status(:settled) == [1]
    figures = team.bo.send(Server.history.contributions(team.job))
    expect figures.map(it => (it.name, it.finished, it.sent_back, it.reviews)).sorted()
      == [("Ann", 4, 1, 0), ("Lead", 0, 0, 2), ("Rita", 1, 0, 4)]
  })
}

test "a square whose fixer releases it is its tracer's to redo" {
  play(() => {
    team = corner_team()
    team.rita.send(team.send_back(2, beside: 6, fixer: :myself))
    expect list_of(team.rita) == [2] and list_of(team.ann) == []
    team.rita.send(team.release(2))

    square = team.bo.send(Server.squares.detail(team.job, 2))
    expect square.tile.status is :sent_back and square.tile.analyst?.name == "Ann"
    expect square.fault?.note == "The river road stops short." and square.fault?.reviewer == "Rita"
    expect list_of(team.rita) == [] and list_of(team.ann) == [2]
    for person in [team.lead, team.rita, team.ann, team.bo] {
      expect person.send(Server.notices.list()).is_empty()
    }

    expect team.ann.send(Server.work.start_next(team.job)) == 2
  })
}

test "fixing a square oneself clears one's notice about it, and losing it leaves another" {
  play(() => {
    team = Team()
    team.take_from(team.rita, 1)
    team.trace(team.ann, [1])
    team.rita.send(team.fix_myself(1))
    expect team.rita.send(Server.notices.list()).is_empty()
    team.lead.send(team.release(1))
    expect team.rita.send(Server.notices.list()).size == 1
    expect team.ann.send(Server.notices.list()).is_empty()
  })
}

test "fixing a square oneself is refused whenever sending back is, and changes nothing" {
  play(() => {
    team = Team()
    team.trace(team.ann, [1, 2])
    is_at_seam = each(true, false)
    late = if is_at_seam {
      team.send_back(1, beside: 2, fixer: :myself)
    } else {
      team.fix_myself(1)
    }

    for analyst in [team.ann, team.bo] {
      expect refusal_in(team, analyst, late) == "Only a reviewer or a lead can send a square back."
    }

    team.lead.send(Server.jobs.set_archived(team.job, true))
    expect refusal_in(team, team.rita, late).starts_with("This job is archived")
    team.lead.send(Server.jobs.set_archived(team.job, false))

    team.lead.send(team.send_back(1, beside: 2))
    expect refusal_in(team, team.rita, late).starts_with("Square 1 isn't finished now")
    team.trace(team.ann, [1])
    expect refusal_in(team, team.rita, late).contains("has changed since")
  })
}

test "a square beside one that's in progress can be sent back, but not to fix oneself" {
  play(() => {
    team = corner_team()
    (holder, name) = each((team.bo, "Bo"), (team.rita, "Rita"))
    holder.send(team.claim(3))
    for call in [team.fix_myself(2), team.send_back(2, beside: 6, fixer: :myself)] {
      expect refusal_in(team, team.rita, call)
        == "You can't fix square 2 yourself yet, since {name} is tracing square 3 next to it."
    }

    team.rita.send(team.fix_myself(6))  // It only meets 3 at a corner.
    team.rita.send(Server.squares.send_back(team.square(2), "A gap."))
    expect team.with_status(:in_progress) == [3, 6] and team.with_status(:sent_back) == [2]
  })
}

// ## Through the page

const panels = both_panels(2, beside: 6)

// Rita's tab, with the form for sending square 2 back.
fn filled_in(team: Team, panel: Panel, note: Str = "The river road stops short") -> BrowserTab {
  tab = team.rita.open_tab(team.address(panel))
  panel.write_note(tab, note)
  tab
}

test "one press at a seam sends a square back, claims it and opens its panel" with test_tabs {
  play(() => {
    team = corner_team()
    earlier = team.entries().size
    tab = filled_in(team, :seam(2, beside: 6))
    tab.click(fix_myself_button)
    for is_restarted in [false, true] {
      if is_restarted {
        scenarios.kill()
        scenarios.start([])
        tab.reload()
      }

      expect tab.address() == "/jobs/{team.job}/squares/2"
      expect tab.has_text(css(".standing"), "Claimed by Rita")
      expect tab.texts(css(".fault > *"))
        == ["The river road stops short", "Sent back by Rita, from the seam with 6"]
      expect tab.texts(css(".deed"))[..2]
        == ["Rita claimed square 2", "Rita sent back square 2, canceling 2 checks"]
      expect team.entries().size == earlier + 2
      expect team.checks() == ["1-5 passed", "5-6 passed"]
      expect team.with_status(:finished) == [1, 5, 6]
      expect list_of(team.rita) == [2] and list_of(team.ann) == []
    }
  })
}

test "a lead fixes a settled square from its panel, and settles the job again" with test_tabs {
  play(() => {
    team = Team()
    _ = team.lead.send(team.leave_out("2-12"))
    team.trace(team.ann, [1])
    ann = team.ann.open_tab("/jobs/{team.job}")
    expect ann.texts(css(".headway b")) == ["100% settled"]

    tab = team.lead.open_tab("/jobs/{team.job}/squares/1")
    tab.click("Send back…")
    tab.type(note_field, "A track is missing")
    tab.click(fix_myself_button)
    expect tab.has_text(css(".standing"), "Claimed by Lead")
    expect tab.texts(css(".fault > *")) == ["A track is missing", "Sent back by Lead"]
    expect becomes_true(5s, () => ann.texts(css(".headway b")) == ["0% settled"])

    tab.click("Mark finished")
    tab.click("Yes, it's finished")
    expect becomes_true(5s, () => ann.texts(css(".headway b")) == ["100% settled"])
  })
}

test "a note that's blank or too long is refused, and the plain button then claims nothing"
    with test_tabs {
  play(() => {
    (team, panel) = (corner_team(), each(panels))
    tab = filled_in(team, panel, note: each(" ", "x".repeat(501)))
    expect team.is_unchanged_by(() => tab.click(fix_myself_button))
    expect tab.is_visible("Say what's wrong, in up to 500 characters.")

    tab.type(note_field, "x".repeat(500))
    tab.click("Send back square 2")
    expect team.with_status(:sent_back) == [2] and list_of(team.ann) == [2]
    expect tab.address() == team.address(panel)
  })
}

test "an analyst isn't offered the button, and nor is anyone in an archived job" with test_tabs {
  play(() => {
    (team, panel) = (corner_team(), each(panels))
    for analyst in [team.ann, team.bo] {
      expect not analyst.open_tab(team.address(panel)).screen().contains("Send back")
    }

    tab = filled_in(team, panel)
    team.lead.send(Server.jobs.set_archived(team.job, true))
    expect becomes_true(5s, () => not tab.screen().contains("Send back"))
  })
}

test "each of a seam's forms has its own square's checks and neighbors" with test_tabs {
  play(() => {
    team = Team()
    team.trace(team.ann, [1, 2, 3])
    team.bo.send(team.claim(4))
    tab = team.rita.open_tab("/jobs/{team.job}/seams/2/3")
    tab.click("Send back 3…")
    expect tab.is_visible("This cancels the check on its edge, and no other.")
    expect tab.is_disabled(fix_myself_button)
    expect tab.is_visible(
      "You can't fix square 3 yourself yet, since Bo is tracing square 4 next to it."
    )

    tab.click("Cancel")
    tab.click("Send back 2…")
    expect tab.is_visible("This cancels the 2 checks on its edges, and no others.")
    expect tab.is_enabled(fix_myself_button)
    tab.type(note_field, "A gap")
    tab.click(fix_myself_button)
    expect tab.address() == "/jobs/{team.job}/squares/2"
    expect tab.texts(css(".fault > *")) == ["A gap", "Sent back by Rita, from the seam with 3"]
    expect team.with_status(:in_progress) == [2, 4] and team.checks().is_empty()
  })
}

test "the button waits for a neighbor that's in progress, and keeps the note" with test_tabs {
  play(() => {
    (team, panel) = (corner_team(), each(panels))
    tab = filled_in(team, panel)
    tab.set_network(:late_request(2s))
    tab.click(fix_myself_button)
    team.bo.send(team.claim(3))
    wait(10s)
    tab.set_network(:ok)
    refused = "You can't fix square 2 yourself yet, since Bo is tracing square 3 next to it."
    expect tab.texts(css(".form-error")) == [refused]
    expect tab.is_disabled(fix_myself_button) and tab.texts(css(".fix-myself small")) == [refused]
    expect tab.is_enabled("Send back square 2") and team.with_status(:in_progress) == [3]

    team.bo.send(team.release(3))
    expect becomes_true(5s, () => tab.is_enabled(fix_myself_button))
    tab.click(fix_myself_button)
    expect tab.has_text(css(".fault"), "The river road stops short")
    expect list_of(team.rita) == [2]
  })
}

test "the button works once and the square is shown as held, whatever the network does"
    with test_tabs {
  play(() => {
    (team, panel) = (corner_team(), each(panels))
    earlier = team.entries().size
    tab = filled_in(team, panel)
    tab.set_network(each(:lost_request(1), :lost_reply(1), :repeat(5s)))
    tab.click(fix_myself_button)
    wait(45s)
    expect team.entries().size == earlier + 2 and tab.is_visible("Mark finished")
    expect not tab.screen().contains("isn't finished now")
  })
}

test "the plain button comes first by keyboard, and both fit on a phone" with test_tabs {
  set_time_limit(2m)
  play(() => {
    tab = filled_in(corner_team(), each(panels))
    tab.resize(320, 700)
    expect tab.texts(css(".fix-myself small"))
      == ["Whoever finishes it can't pass its checks, so someone else will have to."]

    tab.focus(note_field)
    for label in ["Cancel", "Send back square 2", fix_myself_button] {
      tab.press("tab")
      box = tab.bounding_box(label)
      expect tab.is_focused(label) and box.x >= 0.0 and box.x + box.width <= 320.0
    }

    expect not tab.overflows_horizontally(css("html, .panel, form button"))
    tab.press("enter")
    expect tab.is_visible("Mark finished")
  })
}
