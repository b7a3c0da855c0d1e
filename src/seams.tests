import tasks
import server/scenarios
import ./main { play }
import ./team { Team, refusal }

with scenarios

test "a check opens wherever two finished squares share an edge, and nowhere else" {
  play(() => {
    team = Team()
    team.trace(team.ann, [2, 4, 5, 7, 10])
    team.bo.send(team.start(6))
    expect team.checks().is_empty()
    team.bo.send(team.finish(6))
    expect team.checks() == ["2-6 waiting", "5-6 waiting", "6-7 waiting", "6-10 waiting"]
  })
}

test "a reviewer passes one check, and an analyst can't" {
  play(() => {
    team = Team()
    team.trace(team.ann, [1, 2, 3])
    expect refusal(team.bo, team.pass(1, 2)) == "Only a reviewer or a lead can pass a check."
    team.rita.send(team.pass(1, 2))
    expect team.checks() == ["1-2 passed", "2-3 waiting"]
  })
}

test "nobody passes a check on their own square, whichever side it's on" {
  play(() => {
    team = Team()
    team.trace(team.ann, [1, 3])
    team.trace(team.rita, [2])
    for call in [team.pass(1, 2), team.pass(2, 3)] {
      expect refusal(team.rita, call).starts_with("You traced one of these squares")
      team.lead.send(call)
    }
  })
}

test "there's nothing to pass beside an unfinished square, or between squares that are apart" {
  play(() => {
    team = Team()
    team.trace(team.ann, [1, 4, 5, 6])
    expect refusal(team.rita, team.pass(1, 2)).starts_with("There's no check here now")

    (first, second) = each((4, 5), (1, 6), (6, 5), (5, 5))
    forged = SeamVersion { ..team.seam(5, 6).value, first, second }
    expect refusal(team.rita, Server.seams.pass(Seen.of(forged)))
      == "This job has no seam {first}–{second}."
  })
}

test "of two reviewers who pass a check together, one is told that it's done" {
  play(() => {
    simulate(only: [], () => {
      team = Team()
      team.trace(team.ann, [1, 2])
      (reviewers, call) = ([team.rita, team.lead], team.pass(1, 2))
      replies = tasks.map_index(2, i => reviewers[i].post_call(call))
      expect replies.count(reply => reply.status() == 200) == 1
      expect replies.count(reply => reply.contains("has already passed this check")) == 1
    })
  })
}
