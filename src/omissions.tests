import test_tabs { BrowserTab, css }
import server/scenarios { becomes_true, wait }
import ./main { play }
import ./team { Team, dismissal, refusal }
import ./jobs
import ./notices

with scenarios, test_tabs

// Each line of a history, followed by its note or reason if it has one.
const history_lines = ".timeline :is(.deed, q)"

test "a square that's in progress or finished stops the whole request, and the lowest is named" {
  play(() => {
    team = Team()
    team.trace(team.bo, [4])
    team.ann.send(team.claim(6))
    expect refusal(team.lead, team.leave_out(each("3-6", "6, 5, 4, 3")))
      == "Square 4 is finished, so it can't be left out."
    expect refusal(team.lead, team.leave_out("5, 6"))
      == "Square 6 is in progress, so it can't be left out."
    expect team.with_status(:open) == [1, 2, 3, 5, 7, 8, 9, 10, 11, 12]

    expect team.lead.send(team.leave_out("5, 7")) == 2
    expect team.with_status(:left_out) == [5, 7] and team.with_status(:in_progress) == [6]
    expect refusal(team.bo, team.claim(5)) == "Square 5 is left out of this job."

    expect team.lead.send(team.bring_back("5")) == 1
    expect team.with_status(:open).has(5)
    expect refusal(team.bo, team.claim(5)).starts_with("Square 5 has to wait, since Ann")
  })
}

test "squares that are already as asked are skipped, and a refusal adds nothing to the history" {
  play(() => {
    team = Team()
    expect team.lead.send(team.leave_out("1-2, 2")) == 2
    expect team.lead.send(team.leave_out("2-3", reason: "Cloud")) == 1
    for (chosen, message) in [
      ("2", "All that you chose is left out already."),
      ("4-12", "At least one square has to stay in the job."),
      ("0", "This job has no square 0."),
      ("4, 13", "This job has no square 13."),
      ("6-5", "The range 6-5 is backward. Put the lower number first."),
      ("six", "Can't read “six”. Type numbers and ranges, such as 1-4, 9."),
      ("", "Choose at least one square."),
    ] {
      expect refusal(team.lead, team.leave_out(chosen)) == message
    }

    expect refusal(team.lead, team.bring_back("4")) == "All that you chose is in the job already."
    expect refusal(team.lead, team.bring_back("1, 13")) == "This job has no square 13."
    both = [team.leave_out("4"), team.bring_back("1")]
    for call in both {
      for person in [team.ann, team.rita] {
        expect person.send(call) fails e and e.kind is :forbidden
      }
    }

    team.lead.send(Server.jobs.set_archived(team.job, true))
    for call in both {
      expect refusal(team.lead, call).starts_with("This job is archived")
    }

    expect team.with_status(:left_out) == [1, 2, 3]
    tab = team.ann.open_tab("/jobs/{team.job}/history")
    expect tab.texts(css(history_lines))
      == ["Lead left out square 3", "Cloud", "Lead left out squares 1–2", "Sea"]
    tab.visit("/jobs/{team.job}/squares/2")
    expect tab.texts(css(history_lines)) == ["Lead left out squares 1–2", "Sea"]
  })
}

test "a reason can't be blank or over 500 characters" {
  play(() => {
    team = Team()
    for (reason, status) in [(" ", 400), ("é".repeat(501), 400), ("é".repeat(500), 200)] {
      body = `{"job_id": "` + team.job + `", "squares": "4", "reason": "` + reason + `"}`
      expect team.lead.post("/_calls/omissions/leave_out", body).status() == status
    }
  })
}

test "a notice stays when its square is left out, and can be dismissed" {
  play(() => {
    team = Team()
    team.take_from(team.bo, 12)
    _ = team.lead.send(team.leave_out("12"))
    expect team.bo.send(Server.notices.list()).map(lost => lost.version.number) == [12]
    team.bo.send(dismissal(team.bo))
    expect team.bo.send(Server.notices.list()).is_empty()
  })
}

test "leaving out the squares of one job leaves those of another" {
  play(() => {
    team = Team()
    other = team.on_new_job("Highlands", 3, 4)
    _ = team.lead.send(team.leave_out("1-11"))
    expect other.with_status(:left_out).is_empty()
    expect team.lead.send(other.leave_out("12")) == 1
    expect team.lead.send(other.bring_back("1-12")) == 1
    expect team.with_status(:open) == [12]
  })
}

test "a job can be deleted with its left-out squares, even if it's archived, until one is claimed" {
  play(() => {
    team = Team()
    other = team.on_new_job("Highlands", 3, 4)
    for job in [team, other] {
      _ = team.lead.send(job.leave_out("3-4"))
      _ = team.lead.send(job.bring_back("3"))
    }

    other.take_from(team.ann, 3)
    _ = team.lead.send(other.leave_out("3"))
    expect refusal(team.lead, Server.jobs.delete(other.job))
      .starts_with("Work on this job has begun")

    team.lead.send(Server.jobs.set_archived(team.job, each(true, false)))
    team.lead.send(Server.jobs.delete(team.job))
    expect team.board() fails e and e.kind is :not_found
    expect other.with_status(:left_out) == [3, 4]
    expect other.entries().size == 5
  })
}

// ## What the screens show

// This gives an open screen time to follow.
fn shows_headway(tab: BrowserTab, percent: Int, seams: Str) {
  expected = ["{percent}% settled", "{seams} seams passed"]
  _ = becomes_true(5s, () => tab.texts(css(".headway p > *")) == expected)
  expect tab.texts(css(".headway p > *")) == expected
}

test "leaving out settles a square's neighbors, and bringing it back undoes that" {
  play(() => {
    team = Team()
    tab = team.bo.open_tab("/jobs/{team.job}")
    _ = team.lead.send(team.leave_out("3-4, 7-8"))
    team.trace(team.ann, [1, 2, 5, 6])
    for (first, second) in [(1, 2), (1, 5), (2, 6), (5, 6)] {
      team.rita.send(team.pass(first, second))
    }

    expect team.with_status(:settled) == [1, 2]
    shows_headway(tab, 25, "4 of 9")

    _ = team.lead.send(team.leave_out("9-12"))
    shows_headway(tab, 100, "4 of 4")
    expect tab.screen().contains("This job is settled.")
    expect tab.is_visible("4 squares, on a grid 4 across and 3 down")
    expect tab.texts(css(".key b")) == ["4", "0", "0", "0", "0", "8", "0"]
    expect tab.count(css(".tally-bar .is-left_out")) == 0

    _ = team.lead.send(team.bring_back("7"))
    shows_headway(tab, 60, "4 of 5")
    expect team.with_status(:finished) == [6] and not tab.screen().contains("This job is settled.")

    tab.click("Claim the next square")
    expect tab.address() == "/jobs/{team.job}/squares/7"
    team.bo.send(team.finish(7))
    expect team.checks() == ["1-2 passed", "1-5 passed", "2-6 passed", "5-6 passed", "6-7 waiting"]
  })
}

test "a sent-back square is off its tracer's list while it's left out, and comes back as it was" {
  play(() => {
    team = Team()
    team.trace(team.ann, [1, 2, 5])
    team.rita.send(team.pass(1, 5))
    team.rita.send(team.send_back(2, beside: 1))
    _ = team.lead.send(team.leave_out("2", reason: "Cloud"))
    expect team.with_status(:settled) == [1]

    tab = team.ann.open_tab("/")
    expect tab.count(css(".own-squares")) == 0
    tab.visit("/jobs/{team.job}/seams/1/2")
    expect tab.is_visible("There's no seam here, since square 2 is left out.")
    tab.click("Close")
    expect tab.count(css("[aria-label='Your squares']")) == 0
    tab.click("Claim the next square")
    expect tab.address() == "/jobs/{team.job}/squares/6"

    tab.visit("/")
    _ = team.lead.send(team.bring_back("2"))
    waiting = "Waiting for a neighbor that's in progress"
    expect becomes_true(5s, () => tab.is_visible(waiting))
    expect tab.texts(css(".own-squares li:has(small + small) b")) == ["2"]
    team.ann.send(team.release(6))
    expect becomes_true(5s, () => not tab.is_visible(waiting))

    tab.visit("/jobs/{team.job}/squares/2")
    expect tab.has_text(css(".standing"), "Last traced by Ann")
    expect tab.texts(css(".fault :is(p, small)"))
      == ["The river road stops short.", "Sent back by Rita, from the seam with 1"]
    expect team.with_status(:sent_back) == [2] and team.with_status(:finished) == [1, 5]
    expect team.checks() == ["1-5 passed"]
  })
}

test "a left-out square's panel says who left it out, when and why, and offers nothing" {
  play(() => {
    team = Team()
    _ = team.lead.send(team.leave_out("1-2"))
    wait(2h)
    _ = team.lead.send(team.leave_out("2-3", reason: "Cloud"))
    team.bo.send(team.claim(6))
    tab = team.rita.open_tab("/jobs/{team.job}")
    tab.click("Square 2: left out")
    expect tab.texts(css(".panel :is(.badge, .standing, .reason, .actions, .sides)"))
      == ["Left out", "Left out by Lead 2 hours ago", "Sea"]
    expect tab.texts(css(".tile:has(.blocked)")) == ["5", "7", "10"]

    tab.visit("/jobs/{team.job}/squares/6")
    expect tab.texts(css(".sides small")) == ["Left out", "Open", "Open", "Open"]
    tab.visit("/jobs/{team.job}/seams/2/3")
    expect tab.texts(css(".panel :is(.badge, .standing)"))
      == ["No seam", "There's no seam here, since squares 2 and 3 are left out."]
  })
}

test "a job's card shows what's left out, and counts only what's in it, as the archive does" {
  play(() => {
    team = Team()
    tab = team.bo.open_tab("/")
    team.trace(team.ann, [1])
    _ = team.lead.send(team.leave_out("2-10"))
    expect becomes_true(5s, () => tab.count(css(".mini-map .is-left_out")) == 9)
    expect tab.texts(css(".card :is(small, b)"))
      == ["3 squares, on a grid 4 across and 3 down", "33% settled"]

    team.lead.send(Server.jobs.set_archived(team.job, true))
    tab.reload()
    tab.click("Archived (1)")
    expect tab.texts(css("details small")) == ["3 squares, on a grid 4 across and 3 down"]
  })
}

test "all but one square of the largest job go out and come back, in a line each" {
  set_time_limit(3m)
  play(() => {
    team = Team().on_new_job("Largest", 40, 40)
    tab = team.ann.open_tab("/jobs/{team.job}")
    expect team.lead.send(team.leave_out("2-1600")) == 1_599
    team.trace(team.ann, [1])
    shows_headway(tab, 100, "0 of 0")
    expect tab.screen().contains("This job is settled.") and team.checks().is_empty()

    expect team.lead.send(team.bring_back("1-1600")) == 1_599
    shows_headway(tab, 0, "0 of 3,120")
    expect team.with_status(:finished) == [1]
    tab.click("History")
    expect tab.texts(css(history_lines)) == [
      "Lead brought back squares 2–1600", "Ann finished square 1", "Ann claimed square 1",
      "Lead left out squares 2–1600", "Sea",
    ]

    expect tab.texts(css("tbody td:not(:first-child)")) == ["1", "0", "0"]
    expect tab.texts(css("tbody .person"))[0].ends_with("Ann")
  })
}
