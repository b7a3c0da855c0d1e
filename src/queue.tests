import test_tabs { css }
import server/scenarios { becomes_true, wait }
import ./main { play }
import ./team { Team, refusal }
import ./jobs

with scenarios, test_tabs

test "the queue has every job's waiting checks, oldest first, and its badge counts one's own share" {
  play(() => {
    team = Team()
    team.trace(team.ann, [11, 12, 8])
    team.rita.send(team.pass(8, 12))
    wait(2h)
    hills = team.on_new_job("Highlands", 2, 2)
    hills.trace(team.bo, [1])
    hills.trace(team.rita, [3])
    wait(1h)
    team.trace(team.ann, [1])
    team.trace(team.bo, [2])
    wait(5m)

    tab = team.rita.open_tab("/checks")
    expect tab.texts(css("tbody td")) == [
      "Seam 11–12", "Delta", "Ann", "3 hours ago", "You to review",
      "Seam 1–3", "Highlands", "Bo and Rita", "1 hour ago", "Someone else, since you traced it",
      "Seam 1–2", "Delta", "Ann and Bo", "5 minutes ago", "You to review",
    ]

    expect tab.texts(css("nav .badge")) == ["2"]
    team.lead.send(Server.jobs.set_archived(team.job, true))
    expect becomes_true(5s, () => tab.texts(css("tbody a")) == ["Seam 1–3"])
    expect tab.count(css("nav .badge")) == 0
    tab.click("Seam 1–3")
    expect tab.address() == "/jobs/{hills.job}/seams/1/3"
  })
}

test "the queue is for reviewers, and says when it's empty" {
  play(() => {
    team = Team()
    expect team.rita.open_tab("/checks").is_visible("No checks are waiting.")
    expect not team.ann.open_tab("/").is_visible("Checks")
    expect refusal(team.ann, Server.queue.list()) == "Only a reviewer or a lead has checks to do."
  })
}

test "a search for a square's number finds its checks, and no others" {
  play(() => {
    team = Team()
    team.trace(team.ann, [1, 2, 3, 7, 11, 12])
    tab = team.rita.open_tab("/checks")
    tab.type("Search", "7")
    expect tab.texts(css("tbody a")) == ["Seam 3–7", "Seam 7–11"]
  })
}
