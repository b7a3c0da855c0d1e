import test_tabs { css }
import server/scenarios
import ./main { play }
import ./team { Team, new_job, refusal }
import ./squares

with scenarios, test_tabs

fn eventful_team() -> Team {
  team = Team()
  team.trace(team.ann, [1, 3])
  team.trace(team.bo, [2])
  team.rita.send(team.pass(1, 2))
  team.rita.send(team.send_back(3, beside: 2))
  team.bo.send(team.claim(3))
  _ = refusal(team.ann, team.claim(4))
  team.lead.send(team.release(3))
  team.ann.send(team.claim(4))
  team.ann.send(team.release(4))
  team.ann.send(Server.squares.start(new_job(team.lead, "Highlands", 2, 2), 2))
  team
}

test "a job's history has each step that was taken in it, newest first" {
  play(() => {
    team = eventful_team()
    tab = team.bo.open_tab("/jobs/{team.job}")
    tab.click("History")
    expect tab.texts(css(".deed")) == [
      "Ann released square 4",
      "Ann claimed square 4",
      "Lead released square 3 from Bo",
      "Bo claimed square 3",
      "Rita sent back square 3, canceling 1 check",
      "Rita passed seam 1–2",
      "Bo finished square 2, opening 2 checks",
      "Bo claimed square 2",
      "Ann finished square 3",
      "Ann claimed square 3",
      "Ann finished square 1",
      "Ann claimed square 1",
    ]

    expect tab.texts(css("q")) == ["The river road stops short."]
  })
}

test "a square's history has its own steps, and the passes on either side of it" {
  play(() => {
    team = eventful_team()
    tab = team.bo.open_tab("/jobs/{team.job}/squares/2")
    expect tab.texts(css(".deed"))
      == ["Rita passed seam 1–2", "Bo finished square 2, opening 2 checks", "Bo claimed square 2"]
    tab.click("Square 1: finished")
    expect tab.texts(css(".deed"))
      == ["Rita passed seam 1–2", "Ann finished square 1", "Ann claimed square 1"]
  })
}

test "the second page of a history starts where the first one ends" {
  play(() => {
    team = Team()
    strip = team.on_new_job("Coast", 1, 16)
    for number in 1..=16 { strip.trace(team.ann, [number]) }
    tab = team.ann.open_tab("/jobs/{strip.job}/history")
    expect tab.texts(css(".deed")).last() == "Ann claimed square 2"
    tab.click("Older")
    expect tab.texts(css(".deed")) == ["Ann finished square 1", "Ann claimed square 1"]
  })
}

test "each person's figures count what they finished, what came back, and what they reviewed" {
  play(() => {
    team = eventful_team()
    team.trace(team.ann, [3])
    tab = team.bo.open_tab("/jobs/{team.job}/history")
    expect tab.texts(css("tbody td:not(:first-child)"))
      == ["3", "1", "0", "1", "0", "0", "0", "0", "2"]
    expect tab.texts(css("tbody .person")).map(it => it.ends_with("Ann")) == [true, false, false]
  })
}
