import test_tabs { BrowserTab, css }
import server/scenarios { anonymous, becomes_true }
import ./main { play }
import ./people { accepting, id_of, invitation, invited }
import ./roles { Role }
import ./team { Team, refusal }
import ./jobs

with scenarios

// The job's stuck checks, on which both queries have to agree.
fn stuck_in(team: Team) -> List<(Int, Int)> {
  found = team.bo.send(Server.stuck.of_job(team.job))
  expect team.lead.send(Server.stuck.by_job()).get(team.job) == found
  found
}

fn give_role(team: Team, name: Str, role: Role) {
  team.lead.send(Server.people.set_role(id_of(team.lead, name), role))
}

test "a check is stuck until someone who traced neither square is an active reviewer" {
  play(() => {
    team = Team()
    team.trace(team.rita, [1])
    team.trace(team.lead, [2])
    team.trace(team.ann, [3, 5])
    expect team.checks() == ["1-2 waiting", "1-5 waiting", "2-3 waiting"]
    expect stuck_in(team) == [(1, 2)]
    expect team.lead.send(Server.jobs.list())[0].checks_waiting == 3
    expect refusal(team.lead, team.pass(1, 2)).starts_with("You traced one of these squares")
    team.rita.send(team.pass(2, 3))
    team.lead.send(team.pass(1, 5))

    link = invitation(team.lead, "Sam", :reviewer)
    expect stuck_in(team) == [(1, 2)]
    anonymous().send(accepting(link))
    expect stuck_in(team).is_empty()
    team.lead.send(Server.people.set_disabled(id_of(team.lead, "Sam"), true))
    expect stuck_in(team) == [(1, 2)]
  })
}

test "which checks are stuck follows people's roles" {
  play(() => {
    team = Team()
    give_role(team, "Rita", :analyst)
    team.trace(team.lead, [6])
    team.trace(team.ann, [2, 3, 7])
    expect team.checks().size == 4 and stuck_in(team) == [(2, 6), (6, 7)]
    give_role(team, "Ann", :reviewer)
    expect stuck_in(team) == [(2, 6), (6, 7)]
    give_role(team, "Bo", :reviewer)
    expect stuck_in(team).is_empty()
  })
}

test "a check that has passed isn't stuck, nor is another job's, and archiving changes neither" {
  play(() => {
    team = Team()
    hills = team.on_new_job("Highlands", 3, 4)
    team.trace(team.lead, [1, 2, 3])
    team.trace(team.ann, [4, 8])
    hills.trace(team.ann, [2, 3])
    team.rita.send(team.pass(1, 2))
    give_role(team, "Rita", :analyst)
    expect stuck_in(team) == [(2, 3), (3, 4)] and stuck_in(hills).is_empty()

    team.lead.send(Server.jobs.set_archived(team.job, true))
    expect team.ann.send(Server.stuck.of_job(team.job)) == [(2, 3), (3, 4)]
    expect team.lead.send(Server.stuck.by_job()).keys() == [hills.job]
  })
}

// ## Through the page

const warning = "Nobody on the team can pass this"

fn summary(tab: BrowserTab) -> List<Text> { tab.texts(css(".stuck")) }

test "a stuck check's panel, its row and the overview say so, and follow the team" with test_tabs {
  play(() => {
    team = Team()
    team.trace(team.rita, [1])
    team.trace(team.lead, [2])
    team.trace(team.ann, [3, 5])
    team.on_new_job("Highlands", 3, 4).trace(team.ann, [1, 2])
    panel = team.ann.open_tab("/jobs/{team.job}/seams/1/2")
    (list, overview) = (team.rita.open_tab("/checks"), team.lead.open_tab("/jobs/{team.job}"))
    expect panel.is_visible(warning)
    expect not team.lead.open_tab("/jobs/{team.job}/seams/2/3").is_visible(warning)
    expect list.texts(css("tbody td:is(:first-child, :last-child)")) == [
      "Seam 1–2", warning,
      "Seam 2–3", "You to review",
      "Seam 1–5", "Someone else, since you traced it",
      "Seam 1–2", "You to review",
    ]
    expect summary(overview) == [
      "1 check is stuck, at seam 1–2. Nobody on the team can pass it. A lead can add another reviewer.",
    ]
    expect overview.texts(css(".key .pill ~ b")) == ["3"]

    (tabs, (_, sam_id)) = ([panel, list, overview], invited("Sam", :reviewer))
    expect becomes_true(5s, () => tabs.all(tab => not tab.screen().contains("Nobody on the team")))
    team.lead.send(Server.people.set_disabled(sam_id, true))
    expect becomes_true(5s, () => tabs.all(tab => tab.screen().contains("Nobody on the team")))
    team.lead.send(team.send_back(1, beside: 2))
    expect becomes_true(5s, () => tabs.all(tab => not tab.screen().contains("Nobody on the team")))
  })
}

test "reviewers and leads see how many checks are stuck, with a link to the first" with test_tabs {
  play(() => {
    team = Team()
    give_role(team, "Rita", :analyst)
    team.trace(team.lead, [6])
    team.trace(team.ann, [7, 3, 2])
    (lee, ann) = (team.lead.open_tab("/jobs/{team.job}"), team.ann.open_tab("/jobs/{team.job}"))
    two: List<Text> = [
      "2 checks are stuck, starting with seam 2–6. Nobody on the team can pass them. A lead can add another reviewer.",
    ]
    expect summary(lee) == two and summary(ann).is_empty()

    give_role(team, "Ann", :reviewer)
    expect becomes_true(5s, () => summary(ann) == two)
    lee.click("seam 2–6")
    expect lee.address() == "/jobs/{team.job}/seams/2/6" and summary(lee).is_empty()
    give_role(team, "Bo", :reviewer)
    expect becomes_true(5s, () => summary(ann).is_empty() and not lee.is_visible(warning))
  })
}
