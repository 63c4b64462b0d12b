// Which invitations end when an animator is removed.
import test_tabs { css }
import server/scenarios { TestClient, kill, start, wait }
import ./account { signed_in }
import ./helpers { Lag, race }
import ./main { play }
import ./people { accept_invitation, change_account, id_of, invited, listed, send_invitation }
import ./roles { Role }

with scenarios

fn link_works(code: Str) -> Bool {
  accept_invitation(code) catch error {
    expect error.kind is :invalid
    return false
  }

  true
}

test "removing an animator ends the invitations for staff, which can be sent again" with test_tabs {
  play(() => {
    ((bo, bo_id), kit) = (invited("bo", :animator), signed_in("admin"))
    (cy, di) = (send_invitation(bo, "cy", :animator), send_invitation(bo, "di", :client))
    mum = send_invitation(kit, "mum", :guardian)
    kit.send(
      each(
        Server.people.set_disabled(bo_id, true),
        Server.people.set_role(bo_id, :guardian),
        Server.people.set_role(bo_id, :client),
      )
    )

    match each(0..3) {
      0 => wait(96h)
      1 => kit.send(Server.people.set_disabled(bo_id, false))
      else => {
        kill()
        start([])
      }
    }

    expect not link_works(cy) and not link_works(mum)
    office = kit.open_tab("/people")
    for name in ["bo", "cy", "di", "mum"] {
      expect office.has_text(css(".list"), "{name}@example.com") == (name is "bo" | "di")
    }

    expect link_works(di) and link_works(send_invitation(kit, "mum", :guardian))
    expect signed_in("mum").send(Server.account.me()).role == :guardian
  })
}

test "disabling a guardian ends no invitation" {
  play(() => {
    ((bo, _), (_, dad), kit) =
      (invited("bo", :animator), invited("dad", :guardian), signed_in("admin"))
    codes = [
      send_invitation(bo, "cy", :animator),
      send_invitation(bo, "di", :client),
      send_invitation(kit, "mum", :guardian),
    ]
    kit.send(Server.people.set_disabled(dad, true))
    for code in codes { expect link_works(code) }
  })
}

fn can_act_as_animator(kit: TestClient, name: Str) -> Bool {
  listed(kit, name) is some(person)
    and person.role is :animator
    and not person.is_invited
    and not person.is_disabled
}

test "whatever is done to an account, invitations for staff end just if an animator is lost" {
  set_time_limit(3m)
  play(() => {
    (kit, role) = (signed_in("admin"), each(Role.client, :guardian, :animator))
    if each(true, false) { _ = invited("bo", role) } else { _ = send_invitation(kit, "bo", role) }
    if each(true, false) { kit.send(Server.people.set_disabled(id_of(kit, "bo"), true)) }

    // Eve's role is raised while she's waiting. Fay is disabled, but could be enabled again.
    for_staff = [
      send_invitation(kit, "cy", :animator),
      send_invitation(kit, "mum", :guardian),
      send_invitation(kit, "eve", :client),
    ]
    kit.send(Server.people.set_role(id_of(kit, "eve"), :animator))
    _ = send_invitation(kit, "fay", :animator)
    kit.send(Server.people.set_disabled(id_of(kit, "fay"), true))
    for_client = send_invitation(kit, "di", :client)
    (dad, _) = invited("dad", :guardian)

    was_animator = can_act_as_animator(kit, "bo")
    change_account(kit, listed(kit, "bo") else panic("not listed"))
    is_lost = was_animator and not can_act_as_animator(kit, "bo")

    for name in ["cy", "mum", "eve", "fay"] { expect (listed(kit, name) is none) == is_lost }
    for code in for_staff { expect link_works(code) == not is_lost }
    expect link_works(for_client) and dad.send(Server.account.me()).role == :guardian
  })
}

test "an invitation that's sent as its sender is removed doesn't survive" (lags: [Lag; 3]) {
  set_time_limit(3m)
  play(() => {
    ((bo, bo_id), kit) = (invited("bo", :animator), signed_in("admin"))
    _ = send_invitation(bo, "di", :client)
    removal =
      each(Server.people.set_disabled(bo_id, true), Server.people.set_role(bo_id, :guardian))
    entrants = [
      (copy kit, removal),
      (copy bo, Server.people.invite("cy", "cy@example.com", :animator)),
      (copy bo, Server.people.set_role(id_of(kit, "di"), :animator)),
    ]

    expect race(entrants, lags)[0].status() == 200
    expect kit.send(Server.people.list()).all(it => not it.is_invited or it.role is :client)
  })
}
