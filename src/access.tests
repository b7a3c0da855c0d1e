import server/access_test { Customer }
import server/scenarios { anonymous }
import server/two_worlds
import ./account { signed_in }
import ./main { play }
import ./people { invited }
import ./team { Team, dismissal, new_job }
import ./squares

// This fails if a user can see or change what's another's, or use what's only for a lead or a
// reviewer. It finds each export by itself. The whole team works on the same jobs, so those routes
// are listed as shared.
test "each route keeps users apart" with scenarios {
  set_time_limit(5m)
  access_test.run(play, set_up_users, [
    :shared("/_calls/account/join"),
    :shared("/_calls/reset/*"),
    :shared("/_calls/board/show"),
    :shared("/_calls/history/*"),
    :shared("/_calls/jobs/list /_calls/jobs/archived"),
    :shared("/_calls/queue/*"),
    :shared("/_calls/seams/*"),
    :shared("/_calls/squares/detail"),
    :shared("/_calls/squares/send_back"),
    :shared("/_calls/squares/start"),
    :shared("/_calls/stuck/*"),
    :shared("/_calls/work/*"),

    // Anyone may name any job, and that only reaches their own notices in it.
    :shared_input("POST /_calls/notices/dismiss", "job_id"),

    // A refusal says who holds the square, as the grid does.
    :shared_reply("/_calls/squares/release /_calls/squares/finish"),
  ])
}

// The test above lets a `:shared` route send anything. This one plays a scene twice, changing only
// a secret, and fails if any route then sends an outsider something different.
test "only a lead can tell what a member's email address is" with scenarios {
  set_time_limit(5m)
  two_worlds.run(play, worlds => {
    team = Team()
    _ = worlds.secretly_either(
      owner: team.lead,
      outsiders: [team.rita, team.ann, anonymous()],
      () => team.lead.post_call(Server.people.invite("Cy", "cy@example.com", :analyst)),
      () => team.lead.post_call(Server.people.invite("Cy", "cyrus@example.com", :analyst)),
    )

    use_each_export(team)
  })
}

const for_reviewers = "/_calls/queue/list /_calls/seams/pass /_calls/seams/send_back /_calls/squares/send_back /_calls/stuck/by_job"

// This is called for each of two users, on one server. If the test can't make an export work, it
// prints a line to add here, and a release waits for that.
fn set_up_users(name: Str) -> Customer {
  (lead, (signed_out, _)) = (signed_in("admin"), invited("old-{name}"))
  expect signed_out.post("/_calls/sign_out", "").status() == 204
  (leaver, leaver_id) = invited("left-{name}", :lead)
  team = Team {
    lead,
    ann: invited(name).0,
    bo: invited("bo-{name}").0,
    rita: invited("rita-{name}", :reviewer).0,
    job: new_job(lead, name, 3, 4),
  }

  use_each_export(team)
  Customer {
    people: [team.rita, team.ann],
    staff: [lead],
    staff_only: [
      "/_calls/people/*",
      "/_calls/omissions/*",
      "/_calls/jobs/* except /_calls/jobs/list /_calls/jobs/archived",
    ],
    refused: [(signed_out, "/_calls/account/me"), (team.bo, for_reviewers)],
    leavers: [(leaver, lead.new_call(Server.people.set_disabled(leaver_id, true)))],
  }
}

// The tests copy these calls, since they couldn't guess a square's revision.
fn use_each_export(team: Team) {
  team.trace(team.ann, [1, 2])
  team.rita.send(team.pass(1, 2))
  team.rita.send(team.send_back(2, beside: 1))
  team.rita.send(Server.squares.send_back(team.square(1), "The tracks are missing."))
  team.ann.send(team.claim(3))
  team.ann.send(team.release(3))
  for number in [1, 3] { team.take_from(team.ann, number) }
  team.ann.send(dismissal(team.ann))
  _ = team.lead.send(team.leave_out("2-3"))
  _ = team.lead.send(team.bring_back("3"))
}
