// What becomes of a lead's invitations when they're disabled or demoted.
import server/scenarios { TestClient, anonymous, checkpoint }
import ./account { mailed_code, signed_in }
import ./main { play }
import ./people { accepting, id_of, invitation, invited }
import ./roles { Role }
import ./reset

with scenarios

// This uses the link up, if it works.
fn is_accepted(code: Str) -> Bool {
  reply = anonymous().post_call(accepting(code))
  expect reply.status() == 200 or reply.contains("This link has been used or has expired.")
  reply.status() == 200
}

fn listed(lead: TestClient) -> List<Text> {
  lead.send(Server.people.list()).map(person => person.name).sorted()
}

test "disabling a lead withdraws their invitations for good, and leaves the rest" {
  play(() => {
    (lee, (max, max_id)) = (signed_in("admin"), invited("Max", :lead))
    (nia, oz) = (invitation(max, "Nia", :lead), invitation(max, "Oz"))
    expect is_accepted(invitation(max, "Pat", :reviewer))
    quin = invitation(lee, "Quin")
    scenarios.kill()
    scenarios.start([])

    lee.send(Server.people.set_disabled(max_id, true))
    expect listed(lee) == ["Lead", "Max", "Pat", "Quin"]
    expect not is_accepted(nia) and not is_accepted(oz)
    expect signed_in("Pat").send(Server.account.me()).role is :reviewer
    expect is_accepted(quin)

    lee.send(Server.people.set_disabled(max_id, false))
    expect not is_accepted(nia)
    expect is_accepted(invitation(lee, "Nia"))
  })
}

test "demoting a lead withdraws just the invitations that they were the last to send" {
  play(() => {
    (lee, (max, max_id)) = (signed_in("admin"), invited("Max", :lead))
    (nia, _) = (invitation(max, "Nia"), invitation(max, "Oz"))
    newer = invitation(lee, "Oz")
    lee.send(Server.people.set_role(max_id, :reviewer))
    expect not is_accepted(nia)
    expect is_accepted(newer)
  })
}

test "a withdrawn invitation doesn't come back by a forgotten password, or by being enabled" {
  play(() => {
    (lee, (max, max_id)) = (signed_in("admin"), invited("Max", :lead))
    _ = [invitation(max, "Nia", :lead), invitation(max, "Oz", :lead)]
    oz_id = id_of(lee, "Oz")
    max.send(Server.people.set_disabled(oz_id, true))
    scenarios.move_clock(1h)
    since = checkpoint()
    anonymous().send(Server.reset.send_link("nia@example.com"))
    second_link = mailed_code("Nia", since)

    lee.send(
      each(Server.people.set_disabled(max_id, true), Server.people.set_role(max_id, :analyst))
    )
    expect listed(lee) == ["Lead", "Max"] and not is_accepted(second_link)
    expect lee.send(Server.people.set_disabled(oz_id, false)) fails e and e.kind is :not_found
  })
}

test "an invitation whose address is then made ADMIN_EMAIL doesn't keep its sender from being removed" {
  play(() => {
    (lee, (max, max_id)) = (signed_in("admin"), invited("Max", :lead))
    nia = invitation(max, "Nia", :lead)
    scenarios.kill()
    scenarios.start(["ADMIN_EMAIL=nia@example.com"])
    lee.send(Server.people.set_disabled(max_id, true))
    expect listed(lee) == ["Lead", "Max"] and not is_accepted(nia)
  })
}

// ## Any changes to the team

// They all start as leads. Lee makes the changes to the other two.
type Sender = lee | max | kim
type Guest = nia | oz | pat

type Change =
  | invite(Sender, Guest, Role)
  | accept(Guest)
  | withdraw(Guest)
  | set_role(Sender, Role)
  | set_disabled(Sender, Bool)
  | restart

type Changes = List<Change> where it.size <= 12

data Sent { sender: Sender, code: Text }

data Model {
  open: Map<Guest, Sent> = Map(),
  joined: Set<Guest> = Set(),
  demoted: Set<Sender> = Set(),
  disabled: Set<Sender> = Set(),
  codes: List<Text> = [],  // every one that was mailed
}

fn Model.is_lead(self, sender: Sender) -> Bool {
  not @demoted.has(sender) and not @disabled.has(sender)
}

// Makes the change on the server and in the model, unless it makes no sense just now.
fn Model.make(edit self, lee: TestClient, change: Change) {
  match change {
    :invite(sender, guest, role) => if @is_lead(sender) and not @joined.has(guest) {
      code = invitation(if sender is :lee { lee } else { signed_in(sender.name) }, guest.name, role)
      @open[guest] = Sent { sender, code }
      @codes.push(code)
    }
    :accept(guest) => if @open.swap_remove(guest) is some(sent) {
      expect is_accepted(sent.code)
      _ = @joined.add(guest)
    }
    :withdraw(guest) => if @open.swap_remove(guest) is not none {
      lee.send(Server.people.withdraw(id_of(lee, guest.name)))
    }
    :set_role(:lee, _) | :set_disabled(:lee, _) => {}
    :set_role(sender, role) => {
      lee.send(Server.people.set_role(id_of(lee, sender.name), role))
      if role is :lead { _ = @demoted.swap_remove(sender) } else { _ = @demoted.add(sender) }
    }
    :set_disabled(sender, is_disabled) => {
      lee.send(Server.people.set_disabled(id_of(lee, sender.name), is_disabled))
      if is_disabled { _ = @disabled.add(sender) } else { _ = @disabled.swap_remove(sender) }
    }
    :restart => {
      scenarios.kill()
      scenarios.start([])
    }
  }

  leads = Sender.all.filter(sender => @is_lead(sender))
  @open.retain((_, sent) => leads.has(sent.sender))
}

test "an invitation lasts just while whoever last sent it stays a lead" (changes: Changes) {
  set_time_limit(3m)
  play(() => {
    lee = signed_in("admin")
    for name in ["max", "kim"] { _ = invited(name, :lead) }
    var model = Model {}
    model.make(lee, :invite(:max, :nia, :lead))
    model.make(lee, :invite(:kim, :oz, :analyst))
    for change in changes {
      model.make(lee, change)
      guests = Guest.all.filter(guest => model.open.has(guest) or model.joined.has(guest))
      expect listed(lee) == ["Lead", "kim", "max"] + guests.map(guest => Text(guest.name))
    }

    for code in model.codes {
      expect is_accepted(code) == model.open.any((_, sent) => sent.code == code)
    }
  })
}
