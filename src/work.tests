import test_tabs { css }
import server/scenarios
import ./main { play }
import ./helpers { Cast, details, latest, shows, taken_order }
import ./shop

with scenarios

test "a stage can't be approved before it's done, or done before the last is approved" {
  play(() => {
    cast = taken_order()
    expect cast.approve() fails e and e.message == "There's no stage waiting for approval."
    cast.finish()
    expect cast.finish() fails e and e.message.contains("has to approve the last stage")
    cast.approve()
    cast.get_through(3)
    expect cast.finish() fails e and e.message == "Every stage is done."
    expect cast.ann.send(Server.shop.front()).free_slots == 5
  })
}

test "an old screen can't mark the next stage done, or approve art that has been replaced" {
  play(() => {
    cast = taken_order()
    Cast { kit, ann, id } = cast
    before_sketch = latest(kit, id)
    cast.finish()
    first_sketch = latest(ann, id)
    kit.send(Server.work.unfinish(latest(kit, id)))
    cast.finish()
    expect ann.send(Server.work.approve(first_sketch)) fails e and e.code == "changed_elsewhere"

    cast.approve()
    expect kit.send(Server.work.finish(before_sketch, none, "")) fails e
      and e.code == "changed_elsewhere"
    expect details(ann, id).summary.phase == :drawing(:motion)
  })
}

test "both sides follow a loop from sketch to color" with test_tabs {
  play(() => {
    cast = taken_order()
    address = "/commissions/{cast.id}"
    (desk, tab) = (cast.kit.open_tab(address), cast.ann.open_tab(address))
    desk.type("Link to the art (optional)", "https://art.example/sketch")
    desk.click("Mark sketch done")
    expect shows(tab, "The sketch stage is ready for you")
    expect tab.attribute("See it on art.example", "href") == "https://art.example/sketch"
    tab.click("Approve sketch")
    expect shows(desk, "Next up: Motion") and desk.value("Link to the art (optional)") == ""
    expect tab.texts(css(".frame .state"))
      == ["Approved", "In progress", "Not started", "Not started"]

    for stage in ["motion", "clean lines", "color"] {
      expect shows(desk, "Mark {stage} done")
      desk.click("Mark {stage} done")
      expect shows(tab, "Approve {stage}")
      tab.click("Approve {stage}")
    }

    expect shows(desk, "That's a wrap!") and not tab.is_visible("Cancel commission")
    expect tab.attribute("See sketch", "href") == "https://art.example/sketch"
  })
}

test "a stage is marked done once, whatever the network does" with test_tabs {
  play(() => {
    cast = taken_order()
    desk = cast.kit.open_tab("/commissions/{cast.id}")
    desk.set_network(each(:lost_request(1), :lost_reply(1), :repeat(5s)))
    desk.click("Mark sketch done")
    scenarios.wait(45s)
    expect desk.texts(css(".frame .state"))[..2] == ["Done, to approve", "Not started"]
    expect details(cast.kit, cast.id).version.revision == 2
  })
}

test "a client who is about to cancel is stopped if a stage is finished meanwhile" with test_tabs {
  play(() => {
    cast = taken_order()
    tab = cast.ann.open_tab("/commissions/{cast.id}")
    tab.click("Cancel commission")
    cast.finish()
    tab.click("Yes, cancel it")
    expect shows(tab, "Approve sketch")
    tab.click("Cancel commission")
    expect tab.is_visible("The bill will be $6, for the work that's been finished.")
    tab.click("Yes, cancel it")
    expect details(cast.ann, cast.id).summary.total == 6
  })
}

test "a client who is about to approve is stopped if the art is replaced meanwhile" with test_tabs {
  play(() => {
    cast = taken_order()
    Cast { kit, ann, id } = cast
    kit.send(Server.work.finish(latest(kit, id), "https://art.example/first", ""))
    tab = ann.open_tab("/commissions/{id}")
    kit.send(Server.work.unfinish(latest(kit, id)))
    expect shows(tab, "Next up: Sketch")
    kit.send(Server.work.finish(latest(kit, id), "https://art.example/second", ""))
    expect shows(tab, "Approve sketch")
    tab.click("Approve sketch")
    expect cast.phase() == :reviewing(:sketch)
    tab.click("Approve sketch")
    expect cast.phase() == :drawing(:motion)
  })
}
