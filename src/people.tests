import calls { ExportCall }
import test_tabs { css, open_tab }
import server/scenarios { TestClient, anonymous, checkpoint }
import ./account { mailed_code, signed_in }
import ./main { play }
import ./people
import ./reset
import ./roles { Role }

// Returns someone whom the first lead has invited, and their account's id.
pub fn invited(name: Str, role: Role = :analyst) -> (TestClient, Text) {
  admin = signed_in("admin")
  anonymous().send(accepting(invitation(admin, name, role)))
  (signed_in(name), id_of(admin, name))
}

// Has a lead invite someone, and returns the code in the link that they're mailed.
pub fn invitation(lead: TestClient, name: Str, role: Role = :analyst) -> Text {
  since = checkpoint()
  lead.send(Server.people.invite(name, "{name.lower_ascii()}@example.com", role))
  mailed_code(name, since)
}

pub fn accepting(code: Str) -> ExportCall<()> { Server.reset.set_password(code, "a-password") }

pub fn id_of(lead: TestClient, name: Str) -> Text {
  everyone = lead.send(Server.people.list())
  copy (everyone.first_where(it => it.email == "{name.lower_ascii()}@example.com")
    else panic("not listed")).id
}

test "a lead invites someone as a lead, demotes them, and disables them" with scenarios, test_tabs {
  play(() => {
    (office, since) = (signed_in("admin").open_tab("/account"), checkpoint())
    office.click("People")
    office.click("Invite someone")
    office.type("Their name", "ann")
    office.type("Their email", "ann@example.com")
    office.type("Their role", "lead")
    office.click("Invite")
    anonymous().send(Server.reset.set_password(mailed_code("ann", since), "a-password"))

    ann = signed_in("ann")
    expect ann.send(Server.people.list()).size == 2
    office.click("Change ann@example.com")
    office.click("Make reviewer")
    expect ann.send(Server.account.me()).role is :reviewer
    expect ann.send(Server.people.list()) fails e and e.kind is :forbidden
    office.click("Change ann@example.com")
    office.click("Disable account")
    expect office.is_visible("Disabled")
    expect ann.send(Server.people.list()) fails e and e.kind is :signed_out
  })
}

test "only a lead can list people, invite them, give a role or disable them" with scenarios {
  play(() => {
    ((ann, _), (_, bo_id)) = (invited("ann", each(:analyst, :reviewer)), invited("bo"))
    inviting = Server.people.invite("cy", "cy@example.com", :analyst)
    expect ann.send(inviting) fails e and e.kind is :forbidden
    expect ann.send(Server.people.list()) fails e and e.kind is :forbidden
    expect ann.send(Server.people.set_role(bo_id, :reviewer)) fails e and e.kind is :forbidden
    expect ann.send(Server.people.set_disabled(bo_id, true)) fails e and e.kind is :forbidden
  })
}

test "a lead can disable another, even the first, but not themselves" with scenarios {
  play(() => {
    ((ann, ann_id), first) = (invited("ann", :lead), signed_in("admin"))
    ann.send(Server.people.set_disabled(id_of(ann, "admin"), true))
    expect first.send(Server.people.list()) fails e and e.kind is :signed_out
    expect ann.send(Server.people.set_disabled(ann_id, true)) fails e and e.kind is :forbidden
  })
}

test "a lead finds who has yet to accept by searching for that" with scenarios, test_tabs {
  play(() => {
    (lead, _) = (signed_in("admin"), invited("ann"))
    lead.send(Server.people.invite("bo", "bo@example.com", :analyst))
    office = lead.open_tab("/people")
    office.type("Search", "invited")
    expect office.texts(css("tbody .status")) == ["Invited"]
  })
}
