// What becomes of a lead's invitations when they're disabled or demoted.
import server/scenarios { TestClient, anonymous }
import ./account { signed_in }
import ./main { play }
import ./people { accepting, id_of, invitation, invited }

with scenarios

// This uses the link up, if it works.
fn is_accepted(code: Str) -> Bool {
  reply = anonymous().post_call(accepting(code))
  expect reply.status() == 200 or reply.contains("wrong or has expired")
  reply.status() == 200
}

fn listed(lead: TestClient) -> List<Text> {
  lead.send(Server.people.list()).map(person => person.name).sorted()
}

test "disabling a lead withdraws their invitations for good, and leaves the rest" {
  play(() => {
    (lee, (max, max_id)) = (signed_in("admin"), invited("Max", :lead))
    (nia, oz) = (invitation(max, "Nia", :lead), invitation(max, "Oz"))
    expect is_accepted(invitation(max, "Pat", :reviewer))
    quin = invitation(lee, "Quin")
    scenarios.kill()
    scenarios.start([])

    lee.send(Server.people.set_disabled(max_id, true))
    expect listed(lee) == ["Lead", "Max", "Pat", "Quin"]
    expect not is_accepted(nia) and not is_accepted(oz)
    expect signed_in("Pat").send(Server.account.me()).role is :reviewer
    expect is_accepted(quin)

    lee.send(Server.people.set_disabled(max_id, false))
    expect not is_accepted(nia)
    expect is_accepted(invitation(lee, "Nia"))
  })
}

test "demoting a lead withdraws just the invitations that they were the last to send" {
  play(() => {
    (lee, (max, max_id)) = (signed_in("admin"), invited("Max", :lead))
    (nia, _) = (invitation(max, "Nia"), invitation(max, "Oz"))
    newer = invitation(lee, "Oz")
    lee.send(Server.people.set_role(max_id, :reviewer))
    expect not is_accepted(nia)
    expect is_accepted(newer)
  })
}
