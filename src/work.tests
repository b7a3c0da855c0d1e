import tasks
import test_tabs { css }
import server/scenarios { TestClient, becomes_true, wait }
import ./main { play }
import ./team { Team, busy_team, refusal }

with scenarios

fn next_for(team: Team, analyst: TestClient) -> Int {
  analyst.send(Server.work.start_next(team.job))
}

test "the next square is one's own rework, then the best joined, and last someone else's rework" {
  play(() => {
    team = Team()
    team.trace(team.ann, [1, 2, 8, 11])
    team.rita.send(team.send_back(1, beside: 2))
    expect next_for(team, team.bo) == 7  // It has two finished neighbors, as 12 has.
    expect next_for(team, team.ann) == 1
    team.ann.send(team.release(1))
    expect [1, 2, 3, 4].map(_ => next_for(team, team.bo)) == [12, 4, 10, 5]
    team.bo.send(team.finish(5))
    expect next_for(team, team.bo) == 1
    expect refusal(team.bo, Server.work.start_next(team.job))
      == "No square is free to claim just now."
  })
}

test "people who ask for the next square together each get one, and no two are neighbors" {
  play(() => {
    team = Team()
    people = [team.ann, team.bo, team.rita, team.lead]
    simulate(only: [], () => {
      expect tasks.map_index(4, i => next_for(team, people[i])).sorted() == [1, 3, 6, 8]
    })
  })
}

// ## Through the page

test "the overview has one's own squares, and others' with the longest wait first" with test_tabs {
  play(() => {
    team = Team()
    team.trace(team.ann, [1, 2])
    team.bo.send(team.claim(12))
    wait(2h)
    team.rita.send(team.send_back(2, beside: 1))
    team.rita.send(team.claim(4))
    wait(1h)
    tab = team.ann.open_tab("/jobs/{team.job}")
    expect tab.texts(css("[aria-label='Your squares'] :is(a, .badge)")) == ["Square 2", "Sent back"]
    expect tab.texts(css("[aria-label='With others'] :is(a, small)"))
      == ["Square 12", "Bo · 3 hours ago", "Square 4", "Rita · 1 hour ago"]
    expect tab.texts(css(".deed a"))
      == ["square 4", "square 2", "square 12", "square 2", "square 2"]

    tab.click("Claim the next square")
    expect tab.address() == "/jobs/{team.job}/squares/2" and tab.is_visible("Mark finished")
  })
}

test "a reviewer is offered the checks that they may pass, and an analyst none" with test_tabs {
  play(() => {
    team = busy_team()
    team.ann.send(team.release(8))
    team.trace(team.rita, [4])
    expect not team.ann.open_tab("/jobs/{team.job}").screen().contains("Review ")
    expect team.lead.open_tab("/jobs/{team.job}").is_visible("Review 3 checks")
    tab = team.rita.open_tab("/jobs/{team.job}")
    tab.click("Review 2 checks")
    expect tab.address() == "/jobs/{team.job}/seams/2/3"
  })
}

test "the overview says why there's nothing to claim" with test_tabs {
  play(() => {
    team = Team()
    pair = team.on_new_job("Ferry", 1, 2)
    tab = team.bo.open_tab("/jobs/{pair.job}")
    team.ann.send(pair.claim(1))
    expect becomes_true(5s, () => tab.screen().contains("is beside one that's in progress."))
    team.ann.send(pair.finish(1))
    pair.trace(team.ann, [2])
    expect becomes_true(5s, () => tab.is_visible("There are no squares left to claim."))
    team.rita.send(pair.pass(1, 2))
    expect becomes_true(5s, () => tab.screen().contains("This job is settled."))
    expect tab.is_visible("100% settled")
  })
}

test "a square can be found by its number" with test_tabs {
  play(() => {
    team = Team()
    tab = team.ann.open_tab("/jobs/{team.job}")
    tab.type("Square number", "13")
    tab.click("Go")
    expect tab.is_visible("Enter a number from 1 to 12.")
    tab.type("Square number", "12")
    tab.click("Go")
    expect tab.is_visible("Row 3, column 4")
    tab.click("Close")
    expect tab.address() == "/jobs/{team.job}"
  })
}
