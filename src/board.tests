import server/scenarios { anonymous }
import ./jobs { new_job }
import ./main { play }
import ./team { Team }
import ./squares

with scenarios

fn settled(team: Team) -> List<Int> {
  team.board().tiles.filter(tile => tile.status is :settled).map(tile => tile.number)
}

test "a square is settled once all of its seams have passed, until a neighbor is sent back" {
  play(() => {
    team = Team()
    team.trace(team.ann, [1, 2])
    team.rita.send(team.pass(1, 2))
    expect settled(team).is_empty()  // Square 1's only check has passed, but 5 isn't traced.

    team.trace(team.ann, [5])
    expect settled(team).is_empty()
    team.rita.send(team.pass(1, 5))
    expect settled(team) == [1]

    team.rita.send(Server.squares.send_back(team.square(5), "A bridge is missing."))
    expect settled(team).is_empty()
  })
}

test "a job of one square has no seams, so it's settled when it's finished" {
  play(() => {
    team = Team()
    island = Team { ..team, job: new_job(team.lead, "Island", 1, 1) }
    island.trace(team.ann, [1])
    expect settled(island) == [1]
  })
}

test "the squares that are shown as blocked are the open ones beside a claim" {
  play(() => {
    team = Team()
    team.trace(team.ann, [3])
    team.bo.send(team.start(4))
    team.bo.send(team.start(5))
    expect team.board().tiles.filter(tile => tile.is_blocked).map(it => it.number) == [1, 6, 8, 9]
  })
}

test "a visitor can't see a job" {
  play(() => {
    expect anonymous().send(Server.board.show(Team().job)) fails e and e.kind is :signed_out
  })
}
