import test_tabs { css }
import server/scenarios
import ./jobs { new_job }
import ./main { play }
import ./notices { dismissal }
import ./team { Team, refusal }
import ./history

with scenarios, test_tabs

// Each line of a history, followed by its reason if it has one.
const history_lines = ".timeline :is(.deed, q)"

test "a square that's in progress or finished stops the whole request, and the lowest is named" {
  play(() => {
    team = Team()
    team.trace(team.bo, [4])
    team.ann.send(team.start(6))
    expect refusal(team.lead, team.leave_out(each("3-6", "6, 5, 4, 3")))
      == "Square 4 is finished, so it can't be left out."
    expect refusal(team.lead, team.leave_out("5, 6"))
      == "Square 6 is in progress, so it can't be left out."
    expect team.with_status(:open) == [1, 2, 3, 5, 7, 8, 9, 10, 11, 12]

    expect team.lead.send(team.leave_out("5, 7")) == 2
    expect team.with_status(:left_out) == [5, 7] and team.with_status(:in_progress) == [6]
    expect refusal(team.bo, team.start(5)) == "Square 5 is left out of this job."

    expect team.lead.send(team.bring_back("5")) == 1
    expect team.with_status(:open).has(5)
    expect refusal(team.bo, team.start(5)).starts_with("Square 5 has to wait, since Ann")
  })
}

test "squares that are already as asked are skipped, and a refusal adds nothing to the history" {
  play(() => {
    team = Team()
    expect team.lead.send(team.leave_out("1-2, 2")) == 2
    expect team.lead.send(team.leave_out("2-3", reason: "Cloud")) == 1
    for (chosen, message) in [
      ("2", "All that you chose is left out already."),
      ("4-12", "At least one square has to stay in the job."),
      ("0", "This job has no square 0."),
      ("4, 13", "This job has no square 13."),
      ("6-5", "The range 6-5 is backward. Put the lower number first."),
      ("six", "Can't read “six”. Type numbers and ranges, such as 1-4, 9."),
      ("", "Choose at least one square."),
    ] {
      expect refusal(team.lead, team.leave_out(chosen)) == message
    }

    expect refusal(team.lead, team.bring_back("4")) == "All that you chose is in the job already."
    expect refusal(team.lead, team.bring_back("1, 13")) == "This job has no square 13."
    both = [team.leave_out("4"), team.bring_back("1")]
    for call in both {
      for person in [team.ann, team.rita] {
        expect person.send(call) fails e and e.kind is :forbidden
      }
    }

    team.lead.send(Server.jobs.set_archived(team.job, true))
    for call in both {
      expect refusal(team.lead, call).starts_with("This job is archived")
    }

    expect team.with_status(:left_out) == [1, 2, 3]
    tab = team.ann.open_tab("/jobs/{team.job}/history")
    expect tab.texts(css(history_lines))
      == ["Lead left out square 3", "Cloud", "Lead left out squares 1–2", "Sea"]
    tab.visit("/jobs/{team.job}/squares/2")
    expect tab.texts(css(history_lines)) == ["Lead left out squares 1–2", "Sea"]
  })
}

test "a reason can't be blank or over 500 characters" {
  play(() => {
    team = Team()
    for (reason, status) in [(" ", 400), ("é".repeat(501), 400), ("é".repeat(500), 200)] {
      body = `{"job_id": "` + team.job + `", "squares": "4", "reason": "` + reason + `"}`
      expect team.lead.post("/_calls/omissions/leave_out", body).status() == status
    }
  })
}

test "a notice stays when its square is left out, and can be dismissed" {
  play(() => {
    team = Team()
    team.take_from(team.bo, 12)
    _ = team.lead.send(team.leave_out("12"))
    expect team.bo.send(Server.notices.list()).map(lost => lost.version.number) == [12]
    team.bo.send(dismissal(team.bo))
    expect team.bo.send(Server.notices.list()).is_empty()
  })
}

test "leaving out the squares of one job leaves those of another" {
  play(() => {
    team = Team()
    other = Team { ..team, job: new_job(team.lead, "Highlands", 3, 4) }
    _ = team.lead.send(team.leave_out("1-11"))
    expect other.with_status(:left_out).is_empty()
    expect team.lead.send(other.leave_out("12")) == 1
    expect team.lead.send(other.bring_back("1-12")) == 1
    expect team.with_status(:open) == [12]
  })
}

test "a job can be deleted with its left-out squares, even if it's archived, until one is claimed" {
  play(() => {
    team = Team()
    other = Team { ..team, job: new_job(team.lead, "Highlands", 3, 4) }
    for job in [team, other] {
      _ = team.lead.send(job.leave_out("3-4"))
      _ = team.lead.send(job.bring_back("3"))
    }

    other.take_from(team.ann, 3)
    _ = team.lead.send(other.leave_out("3"))
    expect refusal(team.lead, Server.jobs.delete(other.job))
      .starts_with("Work on this job has begun")

    team.lead.send(Server.jobs.set_archived(team.job, each(true, false)))
    team.lead.send(Server.jobs.delete(team.job))
    expect team.board() fails e and e.kind is :not_found
    expect other.with_status(:left_out) == [3, 4]
    expect team.lead.send(Server.history.of_job(other.job, none)).entries.size == 5
  })
}
