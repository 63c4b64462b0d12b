// Which invitations end when an animator is removed.
import test_tabs { css }
import server/scenarios { TestClient, anonymous, checkpoint, kill, start, wait }
import ./account { mailed_code, signed_in }
import ./main { play }
import ./people { invited }
import ./reset
import ./roles { Role }

with scenarios

// Returns the code in their link.
fn invite(staff: TestClient, name: Str, role: Role) -> Text {
  since = checkpoint()
  staff.send(Server.people.invite(name, "{name}@example.com", role))
  mailed_code(name, since)
}

fn link_works(code: Str) -> Bool {
  anonymous().send(Server.reset.set_password(code, "a-password")) catch error {
    expect error.kind is :invalid
    return false
  }

  true
}

test "removing an animator ends the invitations for staff, which can be sent again" with test_tabs {
  play(() => {
    ((bo, bo_id), kit) = (invited("bo", :animator), signed_in("admin"))
    (cy, di) = (invite(bo, "cy", :animator), invite(bo, "di", :client))
    mum = invite(kit, "mum", :guardian)
    kit.send(
      each(
        Server.people.set_disabled(bo_id, true),
        Server.people.set_role(bo_id, :guardian),
        Server.people.set_role(bo_id, :client),
      )
    )

    match each(0..3) {
      0 => wait(96h)
      1 => kit.send(Server.people.set_disabled(bo_id, false))
      else => {
        kill()
        start([])
      }
    }

    expect not link_works(cy) and not link_works(mum)
    office = kit.open_tab("/people")
    for name in ["bo", "cy", "di", "mum"] {
      expect office.has_text(css(".list"), "{name}@example.com") == (name is "bo" | "di")
    }

    expect link_works(di) and link_works(invite(kit, "mum", :guardian))
    expect signed_in("mum").send(Server.account.me()).role == :guardian
  })
}

test "disabling a guardian ends no invitation" {
  play(() => {
    ((bo, _), (_, dad), kit) =
      (invited("bo", :animator), invited("dad", :guardian), signed_in("admin"))
    codes = [invite(bo, "cy", :animator), invite(bo, "di", :client), invite(kit, "mum", :guardian)]
    kit.send(Server.people.set_disabled(dad, true))
    for code in codes { expect link_works(code) }
  })
}
