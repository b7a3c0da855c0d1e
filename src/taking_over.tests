// "Send back and fix it myself", which the code calls taking a square over.
import calls { ExportCall }
import server/scenarios { TestClient }
import ./history { Entry }
import ./main { play }
import ./team { Team, refusal }
import ./notices
import ./squares
import ./work
import ./jobs

with scenarios

// Squares 1, 2, 5 and 6 are Ann's, and 1 is settled. Only the check 2–6 is waiting.
fn corner_team() -> Team {
  team = Team()
  team.trace(team.ann, [1, 2, 5, 6])
  for (first, second) in [(1, 2), (1, 5), (5, 6)] { team.rita.send(team.pass(first, second)) }
  team
}

fn list_of(person: TestClient) -> List<Int> {
  person.send(Server.work.own_squares()).map(square => square.number)
}

fn entries(team: Team) -> List<Entry> {
  team.lead.send(Server.history.of_job(team.job, none)).entries
}

// Returns what the person is told. The job has to be as it was.
fn refusal_in(team: Team, person: TestClient, call: ExportCall<()>) -> Text {
  before = (team.board(), entries(team))
  message = refusal(person, call)
  expect (team.board(), entries(team)) == before
  message
}

test "someone else passes the checks of a square that a reviewer has fixed" {
  play(() => {
    team = corner_team()
    team.rita.send(team.send_back(2, beside: 6, fixer: :myself))
    team.rita.send(team.finish(2))
    expect team.checks() == ["1-2 waiting", "1-5 passed", "2-6 waiting", "5-6 passed"]
    for call in [team.pass(1, 2), team.pass(2, 6)] {
      expect refusal(team.rita, call).starts_with("You traced one of these squares")
      team.lead.send(call)
    }

    expect team.with_status(:settled) == [1]
    figures = team.bo.send(Server.history.contributions(team.job))
    expect figures.map(it => (it.name, it.finished, it.sent_back, it.reviews)).sorted()
      == [("Ann", 4, 1, 0), ("Lead", 0, 0, 2), ("Rita", 1, 0, 4)]
  })
}

test "a square that's taken over and released is its tracer's to redo" {
  play(() => {
    team = corner_team()
    team.rita.send(team.send_back(2, beside: 6, fixer: :myself))
    expect list_of(team.rita) == [2] and list_of(team.ann) == []
    team.rita.send(team.release(2))

    square = team.bo.send(Server.squares.detail(team.job, 2))
    expect square.tile.status is :sent_back and square.tile.analyst?.name == "Ann"
    expect square.fault?.note == "The river road stops short." and square.fault?.reviewer == "Rita"
    expect list_of(team.rita) == [] and list_of(team.ann) == [2]
    for person in [team.lead, team.rita, team.ann, team.bo] {
      expect person.send(Server.notices.list()).is_empty()
    }

    expect team.ann.send(Server.work.start_next(team.job)) == 2
  })
}

test "taking a square over clears one's notice about it, and losing it leaves another" {
  play(() => {
    team = Team()
    team.take_from(team.rita, 1)
    team.trace(team.ann, [1])
    team.rita.send(team.take_over(1))
    expect team.rita.send(Server.notices.list()).is_empty()
    team.lead.send(team.release(1))
    expect team.rita.send(Server.notices.list()).size == 1
    expect team.ann.send(Server.notices.list()).is_empty()
  })
}

test "taking over is refused whenever sending back is, and changes nothing" {
  play(() => {
    team = Team()
    team.trace(team.ann, [1, 2])
    is_at_seam = each(true, false)
    late = if is_at_seam { team.send_back(1, beside: 2, fixer: :myself) } else { team.take_over(1) }
    for analyst in [team.ann, team.bo] {
      expect refusal_in(team, analyst, late) == "Only a reviewer or a lead can send a square back."
    }

    team.lead.send(Server.jobs.set_archived(team.job, true))
    expect refusal_in(team, team.rita, late).starts_with("This job is archived")
    team.lead.send(Server.jobs.set_archived(team.job, false))

    team.lead.send(team.send_back(1, beside: 2))
    expect refusal_in(team, team.rita, late).starts_with("Square 1 isn't finished now")
    team.trace(team.ann, [1])
    expect refusal_in(team, team.rita, late).contains("has changed since")
  })
}

test "a square beside one that's in progress isn't taken over, though it can be sent back" {
  play(() => {
    team = corner_team()
    (holder, name) = each((team.bo, "Bo"), (team.rita, "Rita"))
    holder.send(team.start(3))
    for call in [team.take_over(2), team.send_back(2, beside: 6, fixer: :myself)] {
      expect refusal_in(team, team.rita, call)
        == "You can't fix square 2 yourself yet, since {name} is tracing square 3 next to it."
    }

    team.rita.send(team.take_over(6))  // It only meets 3 at a corner.
    team.rita.send(Server.squares.send_back(team.square(2), "A gap."))
    expect team.with_status(:in_progress) == [3, 6] and team.with_status(:sent_back) == [2]
  })
}
