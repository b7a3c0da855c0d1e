import calls { Edit }
import tasks
import test_tabs { BrowserTab, css }
import server/scenarios { TestClient, becomes_true, wait }
import ./main { play }
import ./team { Panel, Team, busy_team, new_job, note_field, refusal }

with scenarios

test "a claim holds up the four squares beside it, and not those at its corners" {
  play(() => {
    team = Team()
    team.ann.send(team.claim(6))
    for number in [2, 5, 7, 10] {
      message = "Square {number} has to wait, since Ann is tracing square 6 next to it."
      expect refusal(team.bo, team.claim(number)) == message
      expect refusal(team.ann, team.claim(number)) == message
    }

    for number in [1, 3, 8, 9, 11] { team.bo.send(team.claim(number)) }
  })
}

test "a claim doesn't reach round the end of a row, or into another job" {
  play(() => {
    team = Team()
    team.ann.send(team.claim(4))
    team.bo.send(team.claim(5))
    team.bo.send(Server.squares.start(new_job(team.lead, "Highlands", 3, 4), 3))
  })
}

test "finishing or releasing a square frees its neighbors" {
  play(() => {
    team = Team()
    team.ann.send(team.claim(6))
    team.ann.send(each(team.finish(6), team.release(6)))
    team.bo.send(team.claim(7))
  })
}

test "of people who claim neighbors or the same square together, just one succeeds" {
  play(() => {
    team = Team()
    calls = [(team.ann, 6), (team.bo, 7), (team.rita, 6), (team.lead, 7)]
    simulate(only: [], () => {
      replies = tasks.map_index(calls.size, i => calls[i].0.post_call(team.claim(calls[i].1)))
      expect replies.count(reply => reply.status() == 200) == 1
      expect replies.count(reply => reply.contains("has to wait")) == 2
      expect replies.count(reply => reply.contains("has already claimed")) == 1
    })
  })
}

test "only its holder can finish a square, and only they or a lead can release it" {
  play(() => {
    team = Team()
    team.ann.send(team.claim(6))
    for other in [team.bo, team.rita, team.lead] {
      expect refusal(other, team.finish(6)) == "Square 6 is with Ann, and not with you."
    }

    for other in [team.bo, team.rita] {
      expect refusal(other, team.release(6)) == "Square 6 is with Ann, and not with you."
    }

    late_finish = team.finish(6)
    team.lead.send(team.release(6))
    expect refusal(team.ann, late_finish) == "Nobody holds square 6 now."
  })
}

test "a finished square can't be claimed or released, and nor can one that's off the grid" {
  play(() => {
    team = Team()
    team.trace(team.ann, [6])
    expect refusal(team.bo, team.claim(6)) == "Square 6 is already finished."
    expect refusal(team.lead, team.release(6)) == "Square 6 is already finished."
    for number in [0, 13] {
      expect refusal(team.bo, team.claim(number)) == "This job has no square {number}."
    }
  })
}

test "a lead whose screen is behind doesn't release someone else's newer claim" {
  play(() => {
    team = Team()
    team.ann.send(team.claim(6))
    late_release = team.release(6)
    team.ann.send(team.release(6))
    team.bo.send(team.claim(6))
    expect team.lead.send(late_release) fails e and e.code == "changed_elsewhere"
    team.bo.send(team.finish(6))
  })
}

test "a finish that arrives late doesn't count for a later claim of the same square" {
  play(() => {
    team = Team()
    team.ann.send(team.claim(6))
    late_finish = team.finish(6)
    team.lead.send(team.release(6))
    team.ann.send(team.claim(6))
    expect team.ann.send(late_finish) fails e and e.code == "changed_elsewhere"
    expect team.board().tiles[5].status is :in_progress
  })
}

test "a claim outlasts a crash, and sending it again isn't an error" {
  play(() => {
    team = Team()
    same_call = team.ann.with_header("idempotency-key", "first-claim")
    _ = simulate(() => same_call.post_call(team.claim(6)))
    same_call.send(team.claim(6))
    scenarios.kill()
    scenarios.start([])
    expect refusal(team.bo, team.claim(7)).contains("Ann is tracing square 6")
  })
}

// ## Through the page

fn offered(tab: BrowserTab) -> List<Text> { tab.texts(css(".actions button")) }

test "an analyst picks a square, claims it and marks it finished" with test_tabs {
  play(() => {
    team = Team()
    team.trace(team.bo, [2])
    tab = team.ann.open_tab("/jobs/{team.job}")
    tab.click("Square 3: open")
    expect tab.is_visible("Row 1, column 3") and tab.attribute(css(".ring"), "x") == "203"
    tab.click("Claim square 3")
    wait(2h)
    expect tab.texts(css(".standing")) == ["Claimed by Ann 2 hours ago"]
    tab.click("Mark finished")
    tab.click("Yes, it's finished")
    expect team.checks() == ["2-3 waiting"]
    expect tab.is_visible("Square 3 is finished.") and tab.is_visible("Claim the next square")
  })
}

test "a square's panel has its note, what holds it up, and each of its edges" with test_tabs {
  play(() => {
    team = busy_team()
    tab = team.bo.open_tab("/jobs/{team.job}/squares/4")
    expect tab.texts(css(".fault > *"))
      == ["The river road stops short.", "Sent back by Rita, from the seam with 3"]
    expect tab.is_visible("Square 4 has to wait, since Ann is tracing square 8 next to it.")
    expect offered(tab).is_empty()

    team.ann.send(team.release(8))
    expect becomes_true(5s, () => tab.is_visible("Claim square 4"))
    tab.click("Claim square 4")
    expect tab.is_visible("The river road stops short.")

    tab.click("Square 6: finished")
    expect tab.texts(css(".sides li > *")) == [
      "North", "Square 2", "Passed",
      "East", "Square 7", "Open",
      "South", "Square 10", "In progress",
      "West", "Square 5", "Check waiting",
    ]
  })
}

test "each person is offered just what the server allows them" with test_tabs {
  play(() => {
    team = busy_team()
    cases: List<(TestClient, Int, List<Text>)> = [
      (team.ann, 8, ["Mark finished", "Release"]),
      (team.bo, 8, []),
      (team.rita, 8, []),
      (team.lead, 8, ["Release"]),
      (team.ann, 1, []),
      (team.rita, 1, ["Send back…"]),
    ]

    for (person, number, buttons) in cases {
      expect offered(person.open_tab("/jobs/{team.job}/squares/{number}")) == buttons
    }
  })
}

test "a lead releases someone's square, and a reviewer sends one back with a note" with test_tabs {
  play(() => {
    team = busy_team()
    office = team.lead.open_tab("/jobs/{team.job}/squares/8")
    office.click("Release")
    office.click("Release it")
    expect office.is_visible("Square 8: open")

    tab = team.rita.open_tab("/jobs/{team.job}/squares/2")
    tab.click("Send back…")
    expect tab.is_visible("This cancels the 3 checks on its edges, and no others.")
    tab.type(note_field, " ")
    tab.click("Send back square 2")
    expect tab.is_visible("Say what's wrong, in up to 500 characters.")
    tab.type(note_field, "The bypass is missing.")
    tab.click("Send back square 2")
    expect tab.is_visible("Sent back by Rita") and team.checks() == ["1-5 passed", "5-6 waiting"]
  })
}

test "a form and its note stay behind when another square's panel opens" with test_tabs {
  play(() => {
    team = Team()
    team.trace(team.ann, [1, 2, 3])
    tab = team.rita.open_tab("/jobs/{team.job}/squares/1")
    Panel.square(1).write_note(tab, "Old fault")
    tab.click("Square 3: finished")
    expect offered(tab) == ["Send back…"] and not tab.is_visible(note_field)
    tab.click("Send back…")
    expect tab.value(note_field) == ""
    tab.type(note_field, "A gap")
    tab.click("Send back square 3")
    expect tab.texts(css(".fault p")) == ["A gap"] and team.with_status(:sent_back) == [3]
    expect team.with_status(:finished) == [1, 2] and team.checks() == ["1-2 waiting"]
  })
}

test "of two analysts who both see their squares as free, the second is told why not"
    with test_tabs {
  play(() => {
    team = Team()
    ann = team.ann.open_tab("/jobs/{team.job}/squares/6")
    bo = team.bo.open_tab("/jobs/{team.job}/squares/7")
    bo.set_network(:late_request(2s))
    bo.click("Claim square 7")
    ann.click("Claim square 6")
    wait(10s)
    expect bo.has_text(css("#notices"), "Square 7 has to wait, since Ann is tracing square 6")
    expect offered(ann) == ["Mark finished", "Release"] and offered(bo).is_empty()
  })
}

test "a claim is made once and shown as made, whatever the network does" with test_tabs {
  play(() => {
    team = Team()
    tab = team.ann.open_tab("/jobs/{team.job}/squares/6")
    tab.set_network(each(:lost_request(1), :lost_reply(1), :repeat(5s)))
    tab.click("Claim square 6")
    wait(45s)
    expect team.square(6).value.revision == 1 and tab.is_visible("Mark finished")
    expect not tab.screen().contains("already claimed")
  })
}

test "the arrow keys move over the map and stop at its sides, and Enter opens a square"
    with test_tabs {
  play(() => {
    team = Team()
    tab = team.ann.open_tab("/jobs/{team.job}")
    tab.focus("Square 1: open")
    for key in ["left", "down", "down", "down", "right", "up", "enter"] { tab.press(key) }
    expect tab.address() == "/jobs/{team.job}/squares/6"
  })
}

test "a name in Arabic doesn't split the time that follows it" with test_tabs {
  set_time_limit(2m)
  play(() => {
    team = Team()
    team.ann.send(team.claim(6))
    wait(2h)
    tab = team.bo.open_tab("/jobs/{team.job}/squares/6")
    whole = tab.bounding_box(css(".standing time")).width
    _ = team.ann.send(Server.account.rename(Edit.of("Ann", "ليلى حداد")))
    tab.reload()
    expect (tab.bounding_box(css(".standing time")).width - whole).abs() < 1.0
  })
}

test "a long name doesn't push a square's buttons off a phone's screen" with test_tabs {
  set_time_limit(2m)
  play(() => {
    team = Team()
    team.trace(team.ann, [6])
    long_name = "annamaria.fernandezdelacruz@mapping.northernsatellite.example"
    _ = team.ann.send(Server.account.rename(Edit.of("Ann", long_name)))
    tab = team.rita.open_tab("/jobs/{team.job}/squares/6")
    tab.resize(390, 800)
    button = tab.bounding_box("Send back…")
    expect button.x + button.width <= 390.0
  })
}
