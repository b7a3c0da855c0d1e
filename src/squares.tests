import tasks
import server/scenarios
import ./jobs { new_job }
import ./main { play }
import ./team { Team, refusal }

with scenarios

test "a claim holds up the four squares beside it, and not those at its corners" {
  play(() => {
    team = Team()
    team.ann.send(team.start(6))
    for number in [2, 5, 7, 10] {
      reason = "Square {number} has to wait, since Ann is tracing square 6 next to it."
      expect refusal(team.bo, team.start(number)) == reason
      expect refusal(team.ann, team.start(number)) == reason
    }

    for number in [1, 3, 8, 9, 11] { team.bo.send(team.start(number)) }
  })
}

test "a claim doesn't reach round the end of a row, or into another job" {
  play(() => {
    team = Team()
    team.ann.send(team.start(4))
    team.bo.send(team.start(5))
    team.bo.send(Server.squares.start(new_job(team.lead, "Highlands", 3, 4), 3))
  })
}

test "finishing or releasing a square frees its neighbors" {
  play(() => {
    team = Team()
    team.ann.send(team.start(6))
    team.ann.send(each(team.finish(6), team.release(6)))
    team.bo.send(team.start(7))
  })
}

test "of people who claim neighbors or the same square together, just one succeeds" {
  play(() => {
    simulate(only: [], () => {
      team = Team()
      calls = [(team.ann, 6), (team.bo, 7), (team.rita, 6), (team.lead, 7)]
      replies = tasks.map_index(calls.size, i => calls[i].0.post_call(team.start(calls[i].1)))
      expect replies.count(reply => reply.status() == 200) == 1
      expect replies.count(reply => reply.contains("has to wait")) == 2
      expect replies.count(reply => reply.contains("has already claimed")) == 1
    })
  })
}

test "only its holder can finish a square, and only they or a lead can release it" {
  play(() => {
    team = Team()
    team.ann.send(team.start(6))
    for other in [team.bo, team.rita, team.lead] {
      expect refusal(other, team.finish(6)) == "Square 6 is with Ann, and not with you."
    }

    for other in [team.bo, team.rita] {
      expect refusal(other, team.release(6)) == "Square 6 is with Ann, and not with you."
    }

    late_finish = team.finish(6)
    team.lead.send(team.release(6))
    expect refusal(team.ann, late_finish) == "Nobody holds square 6 now."
  })
}

test "a finished square can't be claimed or released, and nor can one that's off the grid" {
  play(() => {
    team = Team()
    team.trace(team.ann, [6])
    expect refusal(team.bo, team.start(6)) == "Square 6 is already finished."
    expect refusal(team.lead, team.release(6)) == "Square 6 is already finished."
    for number in [0, 13] {
      expect refusal(team.bo, team.start(number)) == "This job has no square {number}."
    }
  })
}

test "a lead whose screen is behind doesn't release someone else's newer claim" {
  play(() => {
    team = Team()
    team.ann.send(team.start(6))
    late_release = team.release(6)
    team.ann.send(team.release(6))
    team.bo.send(team.start(6))
    expect team.lead.send(late_release) fails e and e.code == "changed_elsewhere"
    team.bo.send(team.finish(6))
  })
}

test "a claim outlasts a crash, and sending it again isn't an error" {
  play(() => {
    team = Team()
    same_call = team.ann.with_header("idempotency-key", "first-claim")
    _ = simulate(() => same_call.post_call(team.start(6)))
    same_call.send(team.start(6))
    scenarios.kill()
    scenarios.start([])
    expect refusal(team.bo, team.start(7)).contains("Ann is tracing square 6")
  })
}
