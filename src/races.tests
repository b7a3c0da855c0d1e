// A simulation only has time for a few orders of a race, since each run starts a server. These
// tests share one server among all the orders in which the calls can arrive. Its disk is slow, so
// every call comes while the first is still being saved.
import calls { ExportCall }
import tasks
import server/scenarios { Reply, TestClient, anonymous, set_disk_fault, wait }
import ./main { play }
import ./notices
import ./people { accepting, invitation, invited }
import ./team { Team }
import ./work
import ./squares
import ./jobs

with scenarios

// Each order lists the calls' indexes, from the first to arrive to the last.
fn orders(count: Int) -> List<List<Int>> {
  if count == 0 { return [[]] }
  var found = List<List<Int>>()
  for shorter in orders(count - 1) {
    for at in 0..count { found.push(shorter[..at] + [count - 1] + shorter[at..]) }
  }

  found
}

expect orders(4).size == 24 and Set.of(orders(4)).size == 24

// Runs `race` once for each order, on a new job each time.
fn in_every_order(count: Int, race: fn(Team, [Int])) {
  play(() => {
    team = Team()
    for order in orders(count) { race(team.on_new_job("Race", 3, 4), order) }
  })
}

fn arrive<T: Owned>(order: [Int], calls: [(TestClient, ExportCall<T>)]) -> List<Reply> {
  arrive_by(order, i => calls[i].0.post_call(calls[i].1))
}

// For calls whose results have different types. `send` makes the one with that index.
fn arrive_by(order: [Int], send: fn(Int) -> Reply) -> List<Reply> {
  set_disk_fault(:slow(1s))
  replies = tasks.map_index(order.size, i => {
    wait(50ms * (order.find(i) else panic("an order has every call")))
    sent = Clock.monotonic()
    reply = send(i)
    expect i != order[0] or Clock.monotonic() - sent >= 1s  // or else there was no race
    reply
  })

  set_disk_fault(:ok)
  expect replies.all(reply => reply.status() < 500)
  replies
}

// The indexes of the calls that were accepted.
fn winners(replies: [Reply]) -> List<Int> {
  var found = List<Int>()
  for i, reply in replies {
    if reply.status() == 200 { found.push(i) }
  }

  found
}

test "of claims for a square and its neighbor, the first to arrive wins" {
  in_every_order(4, (team, order) => {
    numbers = [6, 7, 6, 7]
    people = [team.ann, team.bo, team.rita, team.lead]
    replies = arrive(order, [0, 1, 2, 3].map(i => (people[i], team.claim(numbers[i]))))
    expect winners(replies) == [order[0]]
    expect team.with_status(:in_progress) == [numbers[order[0]]]
  })
}

test "a claim that's refused doesn't hold up its other neighbor" {
  in_every_order(3, (team, order) => {
    _ = arrive(order, [
      (team.ann, team.claim(2)),
      (team.bo, team.claim(6)),
      (team.rita, team.claim(10)),
    ])
    expect team.with_status(:in_progress) == if order[0] == 1 { [6] } else { [2, 10] }
  })
}

test "people who ask for the next square get them in the order that they asked" {
  in_every_order(4, (team, order) => {
    people = [team.ann, team.bo, team.rita, team.lead]
    replies = arrive(order, people.map(person => (person, Server.work.start_next(team.job))))
    expect order.map(i => replies[i].body) == ["1", "3", "6", "8"]
    expect team.with_status(:in_progress) == [1, 3, 6, 8]
  })
}

test "a square is either finished or released, by whoever is first" {
  in_every_order(3, (team, order) => {
    team.trace(team.bo, [2])
    team.ann.send(team.claim(6))
    calls = [(team.ann, team.finish(6)), (team.ann, team.release(6)), (team.lead, team.release(6))]
    expect winners(arrive(order, calls)) == [order[0]]
    expect team.checks() == if order[0] == 0 { ["2-6 waiting"] } else { [] }
    is_told = team.ann.send(Server.notices.list()).any(lost => lost.version.job_id == team.job)
    expect is_told == (order[0] == 2)
  })
}

test "of the decisions on one seam, the first to arrive stands" {
  in_every_order(4, (team, order) => {
    team.trace(team.ann, [1, 2])
    replies = arrive(order, [
      (team.rita, team.pass(1, 2)),
      (team.lead, team.pass(1, 2)),
      (team.rita, team.send_back(1, beside: 2)),
      (team.lead, team.send_back(2, beside: 1)),
    ])

    expect winners(replies) == [order[0]]
    expect team.checks() == if order[0] < 2 { ["1-2 passed"] } else { [] }
  })
}

test "sending a square back leaves it no check with a neighbor that's just being finished" {
  in_every_order(3, (team, order) => {
    team.trace(team.ann, [1, 2, 3])
    team.bo.send(team.claim(5))
    replies = arrive(order, [
      (team.rita, team.send_back(1, beside: 2)),
      (team.bo, team.finish(5)),
      (team.lead, team.pass(2, 3)),
    ])

    expect winners(replies) == [0, 1, 2]
    expect team.checks() == ["2-3 passed"]
  })
}

test "of two who ask to fix a square together, the first holds it, and a claim can't get between" {
  in_every_order(3, (team, order) => {
    team.trace(team.ann, [1])
    (names, notes) = (["Rita", "Lead"], ["A road is missing.", "A track is missing."])
    replies = arrive(order, [
      (team.rita, team.fix_myself(1, note: notes[0])),
      (team.lead, team.fix_myself(1, note: notes[1])),
      (team.bo, team.claim(1)),
    ])

    first = order.first_where(i => i != 2) else panic("an order has every call")
    expect winners(replies) == [first]
    square = team.bo.send(Server.squares.detail(team.job, 1))
    expect square.tile.status is :in_progress and square.tile.analyst?.name == names[first]
    expect square.fault?.note == notes[first]
    entries = team.entries()
    expect entries.map(entry => (entry.person, entry.deed)) == [
      (names[first], :claimed),
      (names[first], :sent_back(notes[first], 0)),
      ("Ann", :finished(0)),
      ("Ann", :claimed),
    ]
  })
}

test "a fix of a square races a fix or a claim of its neighbor, and the first to arrive wins" {
  in_every_order(3, (team, order) => {
    team.trace(team.ann, [1, 2])
    replies = arrive(order, [
      (team.rita, team.fix_myself(2)),
      (team.lead, team.fix_myself(1)),
      (team.bo, team.claim(3)),
    ])

    expect winners(replies) == if order[0] == 0 { [0] } else { [1, 2] }
    expect team.with_status(:in_progress) == if order[0] == 0 { [2] } else { [1, 3] }
    expect team.with_status(:finished) == if order[0] == 0 { [1] } else { [2] }
  })
}

test "a job isn't deleted from under its first claim" {
  in_every_order(2, (team, order) => {
    calls = [(team.ann, team.claim(6)), (team.lead, Server.jobs.delete(team.job))]
    expect winners(arrive(order, calls)) == [order[0]]
    expect team.lead.send(Server.jobs.list()).any(job => job.id == team.job) == (order[0] == 0)
  })
}

test "a claim that arrives just after its job is archived is refused" {
  in_every_order(2, (team, order) => {
    calls = [(team.ann, team.claim(6)), (team.lead, Server.jobs.set_archived(team.job, true))]
    expect winners(arrive(order, calls)) == if order[0] == 0 { [0, 1] } else { [1] }
    expect team.with_status(:in_progress) == if order[0] == 0 { [6] } else { [] }
  })
}

test "a square is either claimed or left out with the rest, by whoever is first" {
  in_every_order(2, (team, order) => {
    replies = arrive_by(order, i => {
      if i == 0 {
        team.ann.post_call(team.claim(6))
      } else {
        team.lead.post_call(team.leave_out("5-7"))
      }
    })

    expect winners(replies) == [order[0]]
    expect team.with_status(:in_progress) == if order[0] == 0 { [6] } else { [] }
    expect team.with_status(:left_out) == if order[0] == 0 { [] } else { [5, 6, 7] }
  })
}

test "two requests that would together leave no square don't both go through" {
  in_every_order(2, (team, order) => {
    calls = [(team.lead, team.leave_out("1-8")), (team.lead, team.leave_out("5-12"))]
    expect winners(arrive(order, calls)) == [order[0]]
    expect team.with_status(:open) == if order[0] == 0 { [9, 10, 11, 12] } else { [1, 2, 3, 4] }
  })
}

test "a lead who is being removed leaves no invitation, though one that's accepted first stands" {
  is_demoted = each(true, false)
  in_every_order(3, (team, order) => {
    round = "{order[0]}{order[1]}"
    (max, max_id) = invited("max{round}", :lead)
    removal = if is_demoted {
      Server.people.set_role(max_id, :analyst)
    } else {
      Server.people.set_disabled(max_id, true)
    }

    replies = arrive(order, [
      (team.lead, removal),
      (anonymous(), accepting(invitation(max, "nia{round}", :lead))),
      (max, Server.people.invite("oz", "oz@example.com", :lead)),
    ])

    is_in_time = order.first_where(i => i != 2) == 1
    everyone = team.lead.send(Server.people.list())
    expect replies[0].status() == 200 and (replies[1].status() == 200) == is_in_time
    expect everyone.any(person => person.name == "nia{round}") == is_in_time
    expect not everyone.any(person => person.is_invited)
  })
}
