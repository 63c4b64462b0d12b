import test_tabs { css }
import server/scenarios { TestClient }
import ./account { joined, signed_in }
import ./changes
import ./helpers { Cast, cancel_by, latest, ordering, shows, taken_order }
import ./main { play }
import ./orders

with scenarios, test_tabs

fn another(kit: TestClient, name: Str, title: Str, choice_ids: [Int]) -> Cast {
  client = joined(name)
  id = client.send(ordering(title, choice_ids))
  kit.send(Server.orders.take_on(latest(kit, id)))
  Cast { kit, ann: client, id }
}

test "the board puts each commission under its stage, and leaves out those that are over" {
  play(() => {
    complete = taken_order()
    complete.get_through(4)
    kit = complete.kit
    (fox, owl) = (another(kit, "bo", "Fox", [12]), another(kit, "cy", "Owl", [22]))
    (eel, _) = (another(kit, "di", "Eel", []), another(kit, "ed", "Bat", []))
    _ = joined("flo").send(ordering("Yak", [42]))
    fox.get_through(1)
    fox.ask([13])
    owl.get_through(1)
    owl.ask([23])
    owl.finish()
    cancel_by(kit, eel.id)

    desk = kit.open_tab("/")
    expect desk.texts(css(".stats dd")) == ["2", "2", "1", "$177"]
    expect desk.texts(css(".lane-new small")) == ["#4 · flo · $42"]
    expect desk.texts(css(".lane-sketch strong")) == ["Bat"]
    expect desk.texts(css(".lane-motion small")) == ["#1 · bo · $48", "#2 · cy · $51"]
    expect desk.texts(css(".lane-motion .badge"))
      == ["To draw", "Change requested", "Awaiting approval", "New quote to confirm"]
    expect desk.count(css(".ticket")) == 4 and desk.is_visible("Open · 1 of 5 slots free")
  })
}

test "a client sees their own loops, and moves up the queue" {
  play(() => {
    first = taken_order()
    tab = another(first.kit, "bo", "Fox", [12]).ann.open_tab("/")
    expect tab.texts(css(".loop h3")) == ["Fox"]
    expect tab.texts(css(".facts")) == ["$48 · number 2 in the queue"]
    first.get_through(4)
    expect shows(tab, "number 1 in the queue")
    expect first.ann.open_tab("/", browser: "phone").texts(css(".facts")) == ["$36"]

    // A change puts a complete loop back in its old place.
    first.ask([42])
    first.accept()
    expect shows(tab, "number 2 in the queue")
  })
}

test "a client's tile pictures the stage that their loop has reached" {
  play(() => {
    cast = taken_order()
    cast.get_through(1)
    cast.finish()
    tab = cast.ann.open_tab("/")
    expect tab.count(css(".loop .art-motion")) == 1 and tab.is_visible("Motion to approve")
    expect tab.count(css(".step-approved")) == 1 and tab.count(css(".step-done")) == 1
  })
}

test "a change to a complete loop is on the board until it's declined" {
  play(() => {
    cast = taken_order()
    cast.get_through(4)
    cast.ask([42])
    desk = cast.kit.open_tab("/")
    expect desk.texts(css(".lane-color .badge")) == ["Complete", "Change requested"]
    expect desk.texts(css(".stats dd"))[0] == "1"
    cast.kit.send(Server.changes.decline(latest(cast.kit, cast.id), ""))
    expect shows(desk, "5 of 5 slots free") and desk.count(css(".ticket")) == 0
  })
}

test "a new animator is shown how to open the shop" {
  play(() => {
    desk = signed_in("admin").open_tab("/")
    expect desk.texts(css(".stats dd")) == ["0", "0", "0", "$0"]
    desk.click("Check your prices and open it")
    expect desk.address() == "/shop"
  })
}
