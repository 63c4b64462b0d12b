import test_tabs { open_tab }
import server/scenarios { TestClient, anonymous, checkpoint, kill, set_peer, start, wait }
import ./account { mailed_code, signed_in }
import ./helpers { Cast, latest, taken_order }
import ./main { play }
import ./notices { mail_to, quiet_checkpoint }
import ./people
import ./reset
import ./roles { Role }
import ./work

// Returns the code in their link.
pub fn send_invitation(staff: TestClient, name: Str, role: Role) -> Text {
  since = checkpoint()
  staff.send(Server.people.invite(name, "{name}@example.com", role))
  mailed_code(name, since)
}

pub fn accept_invitation(code: Str) {
  anonymous().send(Server.reset.set_password(code, "a-password"))
}

// Returns someone who has accepted the first animator's invitation, and their account's id.
pub fn invited(name: Str, role: Role = :client) -> (TestClient, Text) {
  admin = signed_in("admin")
  accept_invitation(send_invitation(admin, name, role))
  (signed_in(name), id_of(admin, name))
}

pub fn id_of(staff: TestClient, name: Str) -> Text {
  copy (listed(staff, name) else panic("not listed")).id
}

pub fn listed(staff: TestClient, name: Str) -> Person? {
  copy staff.send(Server.people.list()).first_where(it => it.email == "{name}@example.com")
}

test "the animator invites a guardian, demotes them, and disables them" with scenarios, test_tabs {
  play(() => {
    (office, since) = (signed_in("admin").open_tab("/account"), checkpoint())
    office.click("People")
    office.type("Their name", "ann")
    office.type("Their email", "ann@example.com")
    office.type("Their role", "guardian")
    office.click("Invite")
    accept_invitation(mailed_code("ann", since))

    ann = signed_in("ann")
    expect ann.send(Server.people.list()).size == 2
    office.click("Make ann@example.com client")
    expect ann.send(Server.people.list()) fails e and e.kind is :forbidden
    office.click("Disable ann@example.com")
    expect ann.send(Server.people.list()) fails e and e.kind is :signed_out
  })
}

test "a guardian invites a client and disables them, but can't promote them" with scenarios {
  play(() => {
    (mum, _) = invited("mum", :guardian)
    accept_invitation(send_invitation(mum, "ann", :client))
    (ann, ann_id) = (signed_in("ann"), id_of(mum, "ann"))
    expect mum.send(Server.people.set_role(ann_id, :guardian)) fails e and e.kind is :forbidden
    expect ann.send(Server.account.me()).role == :client
    mum.send(Server.people.set_disabled(ann_id, true))
    expect ann.send(Server.account.me()) fails e and e.kind is :signed_out
  })
}

test "a guardian can't give a role, or change their equals or the animator" with scenarios {
  play(() => {
    ((ann, _), _) = (invited("ann", :guardian), invited("bo", :guardian))
    inviting = Server.people.invite("cy", "cy@example.com", :guardian)
    expect ann.send(inviting) fails e and e.kind is :forbidden
    for person in ann.send(Server.people.list()) {
      expect ann.send(Server.people.set_disabled(person.id, true)) fails e and e.kind is :forbidden
    }
  })
}

test "an animator can disable another, even the first, but not themselves" with scenarios {
  play(() => {
    ((ann, ann_id), first) = (invited("ann", :animator), signed_in("admin"))
    ann.send(Server.people.set_disabled(id_of(ann, "admin"), true))
    expect first.send(Server.people.list()) fails e and e.kind is :signed_out
    expect ann.send(Server.people.set_disabled(ann_id, true)) fails e and e.kind is :forbidden
  })
}

test "a client is only given a role once the animator has confirmed it" with scenarios, test_tabs {
  play(() => {
    ((ann, _), office) = (invited("ann"), signed_in("admin").open_tab("/people"))
    office.click("Make ann@example.com guardian")
    expect ann.send(Server.people.list()) fails e and e.kind is :forbidden
    office.click("Give the role")
    expect ann.send(Server.people.list()).size == 2
  })
}

test "a guardian or the animator can enable a client whom the other disabled"
    with scenarios, test_tabs {
  play(() => {
    (cast, (mum, _)) = (taken_order(), invited("mum", :guardian))
    (disabler, enabler) = each((copy cast.kit, copy mum), (copy mum, copy cast.kit))
    ann_id = id_of(mum, "ann")
    disabler.send(Server.people.set_disabled(ann_id, true))
    expect anonymous().send(Server.account.sign_in("ann@example.com", "a-password")) fails _
    enabler.send(Server.people.set_disabled(ann_id, false))
    expect signed_in("ann").open_tab("/commissions/{cast.id}").is_visible("Next up: Sketch")
  })
}

test "a client who is made an animator is still the client of their own commission" with scenarios {
  play(() => {
    cast = taken_order()
    Cast { kit, ann, id } = cast
    kit.send(Server.people.set_role(id_of(kit, "ann"), :animator))
    expect ann.send(Server.work.finish(latest(ann, id), none, "")) fails e
      and e.message == "Only the animator can do that."
    cast.get_through(1)
    expect cast.phase() == :drawing(:motion)
  })
}

test "a new ADMIN_EMAIL adds an animator once, even while another can sign in" with scenarios {
  play(() => {
    for _ in 0..2 {
      start(["ADMIN_EMAIL=lee@example.com"])
      for name in ["admin", "lee"] {
        everyone = signed_in(name).send(Server.people.list())
        expect everyone.map(it => copy it.email).sorted()
          == ["admin@example.com", "lee@example.com"]
        expect everyone.all(it => it.role is :animator)
      }
    }
  })
}

// ## Telling a guardian or an animator

const was_disabled =
  "Your account on Retake has been disabled, so you can no longer watch over its commissions."

const was_demoted =
  "You've been made a client on Retake, so you can no longer watch over its commissions."

test "a guardian is mailed once if they're disabled or made a client, and a client isn't"
    with scenarios {
  play(() => {
    ((_, mum), (_, dad)) = (invited("mum", :guardian), invited("dad", :guardian))
    ((_, ann), kit, since) = (invited("ann"), signed_in("admin"), quiet_checkpoint())
    kit.send(Server.people.set_role(dad, :client))
    for id in [copy mum, mum, ann] { kit.send(Server.people.set_disabled(id, true)) }
    expect mail_to("mum", since) == [was_disabled]
    expect mail_to("dad", since) == [was_demoted]
    expect mail_to("ann", since) == []
  })
}

test "an animator is mailed if they're disabled or made a client, but not if made a guardian"
    with scenarios {
  play(() => {
    ((_, mum), (_, dad)) = (invited("mum", :guardian), invited("dad", :animator))
    ((_, heir), kit, since) = (invited("heir", :animator), signed_in("admin"), quiet_checkpoint())
    kit.send(Server.people.set_role(mum, :animator))
    kit.send(Server.people.set_disabled(mum, true))
    kit.send(Server.people.set_role(dad, :guardian))
    kit.send(Server.people.set_role(heir, :client))
    expect kit.send(Server.people.set_disabled(id_of(kit, "admin"), true)) fails e
      and e.kind is :forbidden
    expect mail_to("mum", since) == [was_disabled]
    expect mail_to("heir", since) == [was_demoted]
    expect mail_to("dad", since) == [] and mail_to("admin", since) == []
  })
}

// Is tried with each thing that the animator can do to an account, whether or not that's refused.
pub fn change_account(kit: TestClient, person: Person) {
  _ = kit.post_call(match each(0..4) {
    0 => Server.people.set_role(person.id, each(Role.client, :guardian, :animator))
    1 => Server.people.set_disabled(person.id, each(true, false))
    2 => Server.people.invite(person.name, person.email, :client)
    else => Server.people.withdraw(person.id)
  })
}

test "after any two changes to an account, just staff who were shut out have been told"
    with scenarios {
  set_time_limit(3m)
  play(() => {
    (kit, role) = (signed_in("admin"), each(Role.client, :guardian, :animator))
    if each(true, false) {
      _ = invited("mum", role)
    } else {
      kit.send(Server.people.invite("mum", "mum@example.com", role))
    }

    for _ in 0..2 {
      was = listed(kit, "mum") else return
      since = quiet_checkpoint()
      change_account(kit, was)
      became = listed(kit, "mum")

      var news = List<Text>()
      if was.role is :guardian | :animator and not was.is_invited and not was.is_disabled {
        if became?.is_disabled != false { news.push(was_disabled) }
        if became?.role == some(:client) { news.push(was_demoted) }
      }

      expect mail_to("mum", since).filter(text => not text.contains("being invited")) == news
    }
  })
}

test "a guardian is told even after a crash, and not of an attempt that was refused"
    with scenarios {
  play(() => {
    ((_, mum), (dad, _)) = (invited("mum", :guardian), invited("dad", :guardian))
    (kit, since) = (signed_in("admin"), quiet_checkpoint())
    expect dad.send(Server.people.set_disabled(mum, true)) fails e and e.kind is :forbidden
    expect mail_to("mum", since) == []

    // A crash while the relay has the mail would send it twice, so this one comes before that.
    set_peer("smtp", :down)
    kit.send(Server.people.set_disabled(mum, true))
    wait(1m)
    kill()
    start([])
    set_peer("smtp", :ok)
    wait(15m)
    expect mail_to("mum", since) == [was_disabled]
  })
}
