import calls { Edit }
import test_tabs { BrowserTab, css }
import server/scenarios { TestClient, becomes_true, wait }
import ./main { play }
import ./people { id_of, invited }
import ./team { Team, dismissal, new_job }
import ./work
import ./squares
import ./jobs

with scenarios

// Someone's notices, as in "Delta 6".
fn lost_by(person: TestClient) -> List<Text> {
  person.send(Server.notices.list()).map(lost => "{lost.job_name} {lost.version.number}")
}

test "a notice goes when its square is claimed again, and can be dismissed in an archived job" {
  play(() => {
    team = Team()
    for number in [1, 3] { team.ann.send(team.claim(number)) }
    team.lead.send(team.release(1))
    wait(1m)
    team.lead.send(team.release(3))
    expect lost_by(team.ann) == ["Delta 3", "Delta 1"]

    if each(true, false) {
      team.ann.send(team.claim(1))
    } else {
      expect team.ann.send(Server.work.start_next(team.job)) == 1
    }

    expect lost_by(team.ann) == ["Delta 3"]
    team.ann.send(team.release(1))
    team.lead.send(Server.jobs.set_archived(team.job, true))
    expect lost_by(team.ann) == ["Delta 3"]
    team.ann.send(dismissal(team.ann))
    expect lost_by(team.ann).is_empty()
  })
}

test "a lead who releases their own square gets no notice, and one who loses theirs does" {
  play(() => {
    (team, (max, _)) = (Team(), invited("Max", :lead))
    team.take_from(team.lead, 6)
    team.take_from(max, 6)
    expect lost_by(team.lead).is_empty() and lost_by(max) == ["Delta 6"]
  })
}

test "a notice outlasts whatever else happens to its square and its holder" {
  play(() => {
    team = Team()
    team.take_from(team.ann, 6)
    team.take_from(team.bo, 6)
    team.trace(team.bo, [6])
    team.trace(team.ann, [7])
    team.rita.send(team.send_back(6, beside: 7))
    team.ann.send(Server.squares.start(new_job(team.lead, "Highlands", 3, 4), 6))
    team.lead.send(Server.people.set_role(id_of(team.lead, "Ann"), :reviewer))
    team.bo.send(team.claim(2))
    expect team.ann.send(team.claim(6)) fails _  // A claim that's refused doesn't count.
    expect lost_by(team.ann) == ["Delta 6"] and lost_by(team.bo).is_empty()
  })
}

test "only its holder dismisses a notice, and a late dismissal leaves a newer one" {
  play(() => {
    team = Team()
    team.take_from(team.ann, 6)
    late = dismissal(team.ann)
    for other in [team.bo, team.rita, team.lead] {
      other.send(late)
      expect lost_by(other).is_empty() and lost_by(team.ann) == ["Delta 6"]
    }

    team.take_from(team.ann, 6)
    expect team.ann.send(late) fails e and e.code == "changed_elsewhere"
    expect lost_by(team.ann) == ["Delta 6"]

    current = dismissal(team.ann)
    for _ in 0..2 { team.ann.send(current) }
    expect lost_by(team.ann).is_empty()
  })
}

// ## Through the page

fn shown(tab: BrowserTab) -> List<Text> { tab.texts(css(".releases p")) }

test "an analyst is told at once of a release, until she dismisses it in any tab" with test_tabs {
  play(() => {
    team = Team()
    _ = team.lead.send(Server.account.rename(Edit.of("Lead", "Lee")))
    team.ann.send(team.claim(6))
    panel = team.ann.open_tab("/jobs/{team.job}/squares/6")
    team.lead.send(team.release(6))
    told: List<Text> = ["Lee released square 6 of Delta. Stop tracing it."]
    expect becomes_true(1s, () => shown(panel) == told)

    team.trace(team.bo, [6])
    scenarios.kill()
    scenarios.start([])
    wait(2h)
    first_screen = team.ann.open_tab("/")
    expect shown(first_screen) == told and shown(panel) == told
    expect first_screen.texts(css(".releases time")) == ["2 hours ago"]
    for other in [team.bo, team.lead] { expect shown(other.open_tab("/")).is_empty() }

    first_screen.click("Dismiss the notice for square 6 of Delta")
    expect shown(first_screen).is_empty() and becomes_true(5s, () => shown(panel).is_empty())
    expect team.entries().size == 4
  })
}

test "a notice is beside its own job's map whichever panel is open, and links to its square"
    with test_tabs {
  play(() => {
    team = Team()
    team.take_from(team.ann, 3)
    hills = team.on_new_job("Highlands", 2, 2)
    hills.take_from(team.ann, 4)
    team.lead.send(Server.jobs.set_archived(team.job, true))

    tab = team.ann.open_tab("/")
    (in_delta, in_hills) = (
      "Lead released square 3 of Delta. Stop tracing it.",
      "Lead released square 4 of Highlands. Stop tracing it.",
    )
    expect shown(tab).sorted() == [in_delta, in_hills]
    tab.click("square 3")
    expect tab.address() == "/jobs/{team.job}/squares/3"
    for panel in ["", "/squares/12", "/seams/1/2"] {
      tab.visit("/jobs/{team.job}{panel}")
      expect shown(tab) == [in_delta]
    }

    tab.click("Dismiss the notice for square 3 of Delta")
    expect shown(tab).is_empty() and lost_by(team.ann) == ["Highlands 4"]
  })
}
