import test_tabs { css }
import server/scenarios { TestClient, kill, start }
import ./account { joined, signed_in }
import ./changes
import ./helpers { Cast, cancel_by, latest, ordering, shows, taken_order }
import ./main { play }
import ./orders

with scenarios, test_tabs

fn another(kit: TestClient, name: Str, title: Str, choice_ids: [Int]) -> Cast {
  client = joined(name)
  id = client.send(ordering(title, choice_ids))
  kit.send(Server.orders.take_on(latest(kit, id)))
  Cast { kit, ann: client, id }
}

test "the board puts each commission under its stage, and leaves out those that are over" {
  play(() => {
    complete = taken_order()
    complete.get_through(4)
    kit = complete.kit
    (fox, owl) = (another(kit, "bo", "Fox", [12]), another(kit, "cy", "Owl", [22]))
    (eel, _) = (another(kit, "di", "Eel", []), another(kit, "ed", "Bat", []))
    _ = joined("flo").send(ordering("Yak", [42]))
    fox.get_through(1)
    fox.ask([13])
    owl.get_through(1)
    owl.ask([23])
    owl.finish()
    cancel_by(kit, eel.id)

    desk = kit.open_tab("/")
    expect desk.texts(css(".stats dd")) == ["2", "2", "1", "$177"]
    expect desk.texts(css(".lane-new small")) == ["#4 · flo · $42"]
    expect desk.texts(css(".lane-sketch strong")) == ["Bat"]
    expect desk.texts(css(".lane-motion small")) == ["#1 · bo · $48", "#2 · cy · $51"]
    expect desk.texts(css(".lane-motion .badge"))
      == ["To draw", "Change requested", "Awaiting approval", "New quote to confirm"]
    expect desk.count(css(".ticket")) == 4 and desk.is_visible("Open · 1 of 5 slots free")
  })
}

test "a client sees their own loops, and moves up the queue" {
  play(() => {
    first = taken_order()
    tab = another(first.kit, "bo", "Fox", [12]).ann.open_tab("/")
    expect tab.texts(css(".loop h3")) == ["Fox"]
    expect tab.texts(css(".facts")) == ["$48 · number 2 in the queue"]
    first.get_through(4)
    expect shows(tab, "number 1 in the queue")
    expect first.ann.open_tab("/", browser: "phone").texts(css(".facts")) == ["$36"]

    // A change puts a complete loop back in its old place.
    first.ask([42])
    first.accept()
    expect shows(tab, "number 2 in the queue")
  })
}

fn clients_in_line(kit: TestClient) -> List<Text> {
  kit.send(Server.queue.board()).map(summary => copy summary.client)
}

test "a change to a complete loop joins the end of the queue, and keeps that place" {
  play(() => {
    cast = taken_order()
    kit = cast.kit
    (bo, _) = (another(kit, "bo", "Fox", []), another(kit, "cy", "Owl", []))
    cast.get_through(4)
    cast.ask([42])
    expect clients_in_line(kit) == ["bo", "cy", "ann"]
    _ = joined("di").send(ordering("Eel"))
    cast.accept()
    kill()
    start([])
    expect clients_in_line(kit) == ["bo", "cy", "ann", "di"]
    expect kit.open_tab("/").texts(css(".lane-color small")) == ["#3 · ann · $50"]
    expect cast.ann.open_tab("/").texts(css(".facts")) == ["$50 · number 3 in the queue"]
    expect bo.ann.open_tab("/").texts(css(".facts")) == ["$36 · number 1 in the queue"]
  })
}

test "a loop that's completed with a change waiting has never left the queue" {
  play(() => {
    cast = taken_order()
    _ = (another(cast.kit, "bo", "Fox", []), another(cast.kit, "cy", "Owl", []))
    cast.get_through(3)
    cast.finish()
    cast.ask([42])
    cast.approve()
    expect clients_in_line(cast.kit) == ["ann", "bo", "cy"]
    cast.accept()
    expect clients_in_line(cast.kit) == ["ann", "bo", "cy"]
  })
}

test "a client's tile pictures the stage that their loop has reached" {
  play(() => {
    cast = taken_order()
    cast.get_through(1)
    cast.finish()
    tab = cast.ann.open_tab("/")
    expect tab.count(css(".loop .art-motion")) == 1 and tab.is_visible("Motion to approve")
    expect tab.count(css(".step-approved")) == 1 and tab.count(css(".step-done")) == 1
  })
}

test "a change to a complete loop is on the board until it's declined" {
  play(() => {
    cast = taken_order()
    cast.get_through(4)
    cast.ask([42])
    desk = cast.kit.open_tab("/")
    expect desk.texts(css(".lane-color .badge")) == ["Complete", "Change requested"]
    expect desk.texts(css(".stats dd"))[0] == "1"
    cast.kit.send(Server.changes.decline(latest(cast.kit, cast.id), ""))
    expect shows(desk, "5 of 5 slots free") and desk.count(css(".ticket")) == 0
  })
}

test "a new animator is shown how to open the shop" {
  play(() => {
    desk = signed_in("admin").open_tab("/")
    expect desk.texts(css(".stats dd")) == ["0", "0", "0", "$0"]
    desk.click("Check your prices and open it")
    expect desk.address() == "/shop"
  })
}
