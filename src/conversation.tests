import calls { Edit }
import test_tabs { css }
import server/scenarios
import ./account
import ./changes
import ./helpers { Cast, cancel_by, latest, shows, taken_order }
import ./main { play }
import ./payments
import ./people { id_of, invited }
import ./roles { Role }

with scenarios

test "the history tells the whole story, and a guardian can read it but not act" with test_tabs {
  play(() => {
    cast = taken_order()
    cast.get_through(1)
    cast.ask([:two_characters, :cel_shaded])
    cast.finish()
    cast.ann.send(Server.changes.confirm(cast.id, cast.quote([:two_characters, :cel_shaded])))
    cast.accept()
    cast.ask([:three_characters, :cel_shaded])
    cast.kit.send(Server.changes.decline(latest(cast.kit, cast.id), "Three won't fit."))

    tab = invited("mum", :guardian).0.open_tab("/commissions/{cast.id}")
    expect tab.texts(css(".what")).reversed() == [
      "ann placed the order",
      "Animator took the order",
      "Animator marked sketch done",
      "ann approved sketch",
      "ann asked to change Characters to Two, Shading to Cel shaded (+$24)",
      "Animator marked motion done",
      "ann confirmed a new quote (+$36)",
      "Animator accepted the change (+$36), reopening sketch, motion",
      "ann asked to change Characters to Three (+$12)",
      "Animator declined the change",
    ]

    expect tab.texts(css(".note")) == ["Three won't fit."]
    expect tab.count(css("main button")) == 0
  })
}

test "a message reaches the other side, and doesn't get in the way of a decision" with test_tabs {
  play(() => {
    cast = taken_order()
    address = "/commissions/{cast.id}"
    (desk, tab) = (cast.kit.open_tab(address), cast.ann.open_tab(address))
    tab.type("Message", "Could it wink?")
    tab.click("Send")
    expect tab.value("Message") == "" and shows(desk, "Could it wink?")
    desk.click("Mark sketch done")
    expect cast.phase() == :reviewing(:sketch)
  })
}

test "a client who takes the animator's name can't pass their words off as the animator's"
    with test_tabs {
  play(() => {
    Cast { kit, ann, id } = taken_order()
    for author in [kit, copy ann] {
      author.send(Server.conversation.write(id, "This one's free."))
    }

    _ = ann.send(Server.account.rename(Edit.of("ann", "Animator")))
    entries = invited("mum", :guardian).0.open_tab("/commissions/{id}").texts(css(".timeline li"))
    expect entries[0] != entries[1]
  })
}

test "each entry shows which side made it, whatever their names and roles have become"
    with test_tabs {
  play(() => {
    cast = taken_order()
    Cast { kit, ann, id } = cast
    cast.get_through(1)
    cast.ask([:two_characters])
    cast.accept()
    kit.send(Server.payments.record(latest(kit, id), 5, false))
    for author in [copy ann, copy kit] { author.send(Server.conversation.write(id, "Hello")) }
    cancel_by(ann, id)

    _ = ann.send(Server.account.rename(Edit.of("ann", each("ann", "Animator"))))
    _ = kit.send(Server.account.rename(Edit.of("Animator", each("ann", "Animator"))))
    (heir, _) = invited("heir", :animator)
    (name, role) = (each("ann", "admin"), each(Role.client, :guardian, :animator))
    heir.send(Server.people.set_role(id_of(heir, name), role))

    (client, animator) = ("client", "animator")
    expect heir.open_tab("/commissions/{id}").texts(css(".timeline .author-side")).reversed()
      == [client, animator, animator, client, client, animator, animator, client, animator, client]
  })
}
