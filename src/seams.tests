import tasks
import test_tabs { css }
import server/scenarios { wait }
import ./main { play }
import ./people { invited }
import ./team { Team, busy_team, note_field, refusal }
import ./squares

with scenarios

test "a check opens wherever two finished squares share an edge, and nowhere else" {
  play(() => {
    team = Team()
    team.trace(team.ann, [2, 4, 5, 7, 10])
    team.bo.send(team.claim(6))
    expect team.checks().is_empty()
    team.bo.send(team.finish(6))
    expect team.checks() == ["2-6 waiting", "5-6 waiting", "6-7 waiting", "6-10 waiting"]
  })
}

test "a reviewer passes one check, and an analyst can't" {
  play(() => {
    team = Team()
    team.trace(team.ann, [1, 2, 3])
    expect refusal(team.bo, team.pass(1, 2)) == "Only a reviewer or a lead can pass a check."
    team.rita.send(team.pass(1, 2))
    expect team.checks() == ["1-2 passed", "2-3 waiting"]
  })
}

test "nobody passes a check on their own square, whichever side it's on" {
  play(() => {
    team = Team()
    team.trace(team.ann, [1, 3])
    team.trace(team.rita, [2])
    for call in [team.pass(1, 2), team.pass(2, 3)] {
      expect refusal(team.rita, call).starts_with("You traced one of these squares")
      team.lead.send(call)
    }
  })
}

test "there's nothing to pass beside an unfinished square, or between squares that are apart" {
  play(() => {
    team = Team()
    team.trace(team.ann, [1, 4, 5, 6])
    expect refusal(team.rita, team.pass(1, 2)).starts_with("There's no check here now")

    (first, second) = each((4, 5), (1, 6), (6, 5), (5, 5))
    forged = SeamVersion { ..team.seam(5, 6).value, first, second }
    expect refusal(team.rita, Server.seams.pass(Seen.of(forged)))
      == "This job has no seam {first}–{second}."
  })
}

test "of two reviewers who pass a check together, one is told that it's done" {
  play(() => {
    team = Team()
    team.trace(team.ann, [1, 2])
    (reviewers, call) = ([team.rita, team.lead], team.pass(1, 2))
    simulate(only: [], () => {
      replies = tasks.map_index(2, i => reviewers[i].post_call(call))
      expect replies.count(reply => reply.status() == 200) == 1
      expect replies.count(reply => reply.contains("has already passed this check")) == 1
    })
  })
}

// ## Sending back

test "sending a square back cancels its own checks, passed or not, and leaves the rest" {
  play(() => {
    team = Team()
    team.trace(team.ann, [1, 2, 3, 5, 6, 7, 10])
    for (first, second) in [(1, 2), (2, 6), (3, 7)] { team.rita.send(team.pass(first, second)) }
    team.rita.send(
      each(
        team.send_back(6, beside: 5),
        team.send_back(6, beside: 7),
        Server.squares.send_back(team.square(6), "Half of the town is missing."),
      )
    )
    expect team.checks() == ["1-2 passed", "1-5 waiting", "2-3 waiting", "3-7 passed"]
  })
}

test "a square that's finished again gets fresh checks, and loses its note" {
  play(() => {
    team = Team()
    team.trace(team.ann, [1, 2, 3])
    team.rita.send(team.pass(1, 2))
    team.rita.send(team.send_back(2, beside: 3))
    team.trace(team.bo, [2])
    expect team.checks() == ["1-2 waiting", "2-3 waiting"]
    expect team.bo.send(Server.squares.detail(team.job, 2)).fault is none
  })
}

test "a square that's sent back waits for a neighbor that's in progress" {
  play(() => {
    team = Team()
    team.trace(team.ann, [1, 2])
    team.bo.send(team.claim(3))
    team.rita.send(team.send_back(2, beside: 1))
    expect refusal(team.ann, team.claim(2)).contains("Bo is tracing square 3")
  })
}

test "a decision about a square's earlier tracing doesn't count for its new one" {
  play(() => {
    team = Team()
    team.trace(team.ann, [1, 2])
    (number, beside) = each((1, 2), (2, 1))
    late_calls = [
      team.pass(1, 2),
      team.send_back(1, beside: 2),
      team.send_back(2, beside: 1),
      Server.squares.send_back(team.square(number), "Half of the town is missing."),
    ]

    team.lead.send(team.send_back(number, beside))
    team.trace(team.ann, [number])
    for call in late_calls {
      expect team.rita.send(call) fails e and e.code == "changed_elsewhere"
    }

    expect team.checks() == ["1-2 waiting"]
  })
}

test "of reviewers who decide on one seam together, just one does" {
  play(() => {
    team = Team()
    team.trace(team.ann, [1, 2])
    calls = [team.pass(1, 2), team.send_back(1, beside: 2), team.send_back(2, beside: 1)]
    reviewers = [team.rita, team.lead, invited("Rob", :reviewer).0]
    simulate(only: [], () => {
      replies = tasks.map_index(3, i => reviewers[i].post_call(calls[i]))
      expect replies.count(reply => reply.status() == 200) == 1
      expect team.checks() == if replies[0].status() == 200 { ["1-2 passed"] } else { [] }
    })
  })
}

test "only a reviewer sends back, and only a finished square of the seam that they're checking" {
  play(() => {
    team = Team()
    team.trace(team.ann, [1, 2, 4])
    for call in [team.send_back(1, beside: 2), Server.squares.send_back(team.square(1), "No.")] {
      expect refusal(team.ann, call) == "Only a reviewer or a lead can send a square back."
    }

    expect refusal(team.rita, Server.seams.send_back(team.seam(1, 2), 4, "No."))
      == "Choose square 1 or square 2."
    expect refusal(team.rita, team.send_back(3, beside: 2)).starts_with("Square 3 isn't finished")
    expect refusal(team.rita, team.send_back(2, beside: 3)).starts_with("There's no check here")
    expect team.checks() == ["1-2 waiting"]
  })
}

// ## Through the page

test "a reviewer goes from check to check, passing one and sending a square back at another"
    with test_tabs {
  play(() => {
    team = busy_team()
    tab = team.rita.open_tab("/jobs/{team.job}")
    tab.click("Seam 5–6: waiting")
    expect tab.texts(css(".half > *")) == ["Square 5", "Ann", "Square 6", "Ann"]
    expect tab.is_visible("The east edge of square 5") and tab.count(css(".ring")) == 2
    wait(2h)
    expect tab.texts(css(".standing")) == ["Opened 2 hours ago"]
    tab.click("Pass: the roads meet")
    wait(5m)
    expect tab.texts(css(".standing")) == ["Passed by Rita 5 minutes ago"]

    tab.click("Next check: 2–3")
    tab.click("Send back 2…")
    expect tab.is_visible("This cancels the 3 checks on its edges, and no others.")
    tab.click("Cancel")
    tab.click("Send back 3…")
    expect tab.is_visible("This cancels the check on its edge, and no other.")
    tab.type(note_field, "The dike road is 30 m too far north.")
    tab.click("Send back square 3")
    expect tab.texts(css(".half > *")) == ["Square 2", "Ann", "Square 3", "Sent back"]
    expect team.checks() == ["1-2 passed", "1-5 passed", "2-6 passed", "5-6 passed"]
    expect not tab.screen().contains("Next check") and tab.count(css(".actions")) == 0
  })
}

test "the next check is further on, and is never one on the reviewer's own square" {
  play(() => {
    team = Team()
    team.trace(team.ann, [1, 2, 3, 5])
    team.trace(team.rita, [6])
    for (first, second, next) in [(1, 2, (1, 5)), (1, 5, (2, 3)), (2, 3, (1, 2))] {
      expect team.rita.send(Server.seams.detail(team.job, first, second)).next == next
    }
  })
}

test "someone who can't pass a check is told why" with test_tabs {
  play(() => {
    team = Team()
    team.trace(team.ann, [1])
    team.trace(team.rita, [5])
    analyst = team.bo.open_tab("/jobs/{team.job}/squares/5")
    analyst.click("Check waiting")
    expect analyst.is_visible("The south edge of square 1")
    expect analyst.is_visible("Only a reviewer or a lead can pass a check.")
    expect analyst.count(css(".actions")) == 0

    tracer = team.rita.open_tab(analyst.address())
    expect tracer.has_text(css(".alert"), "You traced one of these squares")
    expect tracer.texts(css(".actions button")) == ["Send back 1…", "Send back 5…"]
  })
}
