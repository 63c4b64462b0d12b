import random
import test_tabs { css }
import server/scenarios { TestClient, kill, move_clock, start, wait }
import ../share/loops { loop_with }
import ../share/storefront { Shop }
import ./account { joined, signed_in }
import ./changes
import ./helpers {
  Cast, Lag, cancel_by, details, latest, ordering, race, shows, taken_from, taken_order,
}
import ./main { play }
import ./shop { edit_shop, open_shop }

with scenarios, test_tabs

test "the board puts each commission under its stage, and leaves out those that are over" {
  play(() => {
    complete = taken_order()
    complete.get_through(4)
    kit = complete.kit
    (fox, owl) = (
      taken_from(kit, joined("bo"), "Fox", [:two_characters]),
      taken_from(kit, joined("cy"), "Owl", [:four_seconds]),
    )
    (eel, _) = (taken_from(kit, joined("di"), "Eel"), taken_from(kit, joined("ed"), "Bat"))
    _ = joined("flo").send(ordering("Yak", [:cel_shaded]))
    fox.get_through(1)
    fox.ask([:three_characters])
    owl.get_through(1)
    owl.ask([:six_seconds])
    owl.finish()
    cancel_by(kit, eel.id)

    desk = kit.open_tab("/")
    expect desk.texts(css(".stats dd")) == ["2", "2", "1", "$177"]
    expect desk.texts(css(".lane-new small")) == ["#4 · flo · $42"]
    expect desk.texts(css(".lane-sketch strong")) == ["Bat"]
    expect desk.texts(css(".lane-motion small")) == ["#1 · bo · $48", "#2 · cy · $51"]
    expect desk.texts(css(".lane-motion .badge"))
      == ["To draw", "Change requested", "Awaiting approval", "New quote to confirm"]
    expect desk.count(css(".ticket")) == 4 and desk.is_visible("Open · 1 of 5 slots free")
  })
}

test "a client sees their own loops, and moves up the queue" {
  play(() => {
    first = taken_order()
    tab = taken_from(first.kit, joined("bo"), "Fox", [:two_characters]).ann.open_tab("/")
    expect tab.texts(css(".loop h3")) == ["Fox"]
    expect tab.texts(css(".facts")) == ["$48 · number 2 in the queue"]
    first.get_through(4)
    expect shows(tab, "number 1 in the queue")
    expect first.ann.open_tab("/", browser: "phone").texts(css(".facts")) == ["$36"]

    // A change puts a complete loop back at the end.
    first.ask([:cel_shaded])
    first.accept()
    expect shows(tab, "3 of 5 slots free") and tab.has_text(css(".facts"), "number 1 in the queue")
  })
}

fn clients_in_line(kit: TestClient) -> List<Text> {
  kit.send(Server.queue.board()).map(summary => copy summary.client)
}

test "a change to a complete loop joins the end of the queue, and keeps that place" {
  play(() => {
    cast = taken_order()
    kit = cast.kit
    (bo, _) = (taken_from(kit, joined("bo"), "Fox"), taken_from(kit, joined("cy"), "Owl"))
    cast.get_through(4)
    cast.ask([:cel_shaded])
    expect clients_in_line(kit) == ["bo", "cy", "ann"]
    _ = joined("di").send(ordering("Eel"))
    cast.accept()
    kill()
    start([])
    expect clients_in_line(kit) == ["bo", "cy", "ann", "di"]
    expect kit.open_tab("/").texts(css(".lane-color small")) == ["#3 · ann · $50"]
    expect cast.ann.open_tab("/").texts(css(".facts")) == ["$50 · number 3 in the queue"]
    expect bo.ann.open_tab("/").texts(css(".facts")) == ["$36 · number 1 in the queue"]
  })
}

test "a loop that's completed with a change waiting has never left the queue" {
  play(() => {
    cast = taken_order()
    _ = (taken_from(cast.kit, joined("bo"), "Fox"), taken_from(cast.kit, joined("cy"), "Owl"))
    cast.get_through(3)
    cast.finish()
    cast.ask([:cel_shaded])
    cast.approve()
    expect clients_in_line(cast.kit) == ["ann", "bo", "cy"]
    cast.accept()
    expect clients_in_line(cast.kit) == ["ann", "bo", "cy"]
  })
}

test "a client's tile pictures the stage that their loop has reached" {
  play(() => {
    cast = taken_order()
    cast.get_through(1)
    cast.finish()
    tab = cast.ann.open_tab("/")
    expect tab.count(css(".loop .art-motion")) == 1 and tab.is_visible("Motion to approve")
    expect tab.count(css(".step-approved")) == 1 and tab.count(css(".step-done")) == 1
  })
}

test "a change to a complete loop is on the board until it's declined" {
  play(() => {
    cast = taken_order()
    cast.get_through(4)
    cast.ask([:cel_shaded])
    desk = cast.kit.open_tab("/")
    expect desk.texts(css(".lane-color .badge")) == ["Complete", "Change requested"]
    expect desk.texts(css(".stats dd"))[0] == "1"
    cast.kit.send(Server.changes.decline(latest(cast.kit, cast.id), ""))
    expect shows(desk, "5 of 5 slots free") and desk.count(css(".ticket")) == 0
  })
}

test "a new animator is shown how to open the shop" {
  play(() => {
    desk = signed_in("admin").open_tab("/")
    expect desk.texts(css(".stats dd")) == ["0", "0", "0", "$0"]
    desk.click("Check your prices and open it")
    expect desk.address() == "/shop"
  })
}

test "two changes at once both go behind those who are waiting" (lags: List<Lag>) {
  set_time_limit(2m)
  play(() => {
    cat = taken_order()
    (fox, owl) =
      (taken_from(cat.kit, joined("bo"), "Fox"), taken_from(cat.kit, joined("cy"), "Owl"))
    for cast in [copy cat, copy fox] { cast.get_through(4) }
    entrants =
      [cat, fox].map(it => (copy it.ann, Server.changes.ask(it.id, it.quote([:cel_shaded]), "")))
    expect race(entrants, lags).all(reply => reply.status() == 200)
    line = clients_in_line(owl.kit)
    expect line[0] == "cy" and line[1..].sorted() == ["ann", "bo"]
  })
}

// Takes one of the ways on that the commission has, and returns whether it's then in the queue.
fn move_on(cast: Cast, edit rng: random.Rng) -> Bool {
  Cast { kit, ann, id } = cast
  shown = details(ann, id)
  summary = shown.summary
  match (summary.phase, summary.change, rng.below(4)) {
    (:canceled, _, _) => {}
    (_, some(:needs_answer), 0) => cast.accept()
    (_, some(_), 1) => ann.send(Server.changes.withdraw(latest(ann, id)))
    (:complete, some(_), _) => kit.send(Server.changes.decline(latest(kit, id), ""))
    (:complete, none, _) | (_, none, 0) =>
      cast.ask(if shown.animation == loop_with([:flat]) { [:cel_shaded] } else { [:flat] })
    (:reviewing(_), _, _) => cast.approve()
    else => if rng.below(12) == 0 {
      cancel_by(ann, id)
    } else {
      cast.get_through(3 - summary.approved)
      cast.finish()
    }
  }

  after = details(ann, id).summary
  after.phase is :drawing(_) | :reviewing(_) or after.change is not none
}

test "whatever anyone does, the queue is a plain line that's joined at its end" (seed: u32) {
  set_time_limit(3m)
  play(() => {
    kit = open_shop()
    var rng = random.new(seed), casts = List<Cast>(), line = List<Text>()
    for step in 0..50 {
      if step % 10 == 0 {
        edit_shop(kit, shop => { shop = Shop { ..shop, is_open: true, slots: 5 } })
        cast = taken_from(kit, joined("client{step}"), "Cat")
        line.push(cast.id)
        casts.push(cast)

        // A change can be asked for even if the shop is closed or full.
        is_open = rng.below(2) == 0
        edit_shop(kit, shop => { shop = Shop { ..shop, is_open, slots: 1 } })
      }

      // This keeps each client within ten changes a day.
      if step % 10 == 5 { wait(48h, jumps: 1) }

      // Nobody gains by a restart, or by a clock that's set back.
      if rng.below(25) == 0 {
        move_clock(-10m)
        kill()
        start([])
      }

      cast = casts[rng.below(casts.size)]
      if not move_on(cast, edit rng) {
        line.retain(id => id != cast.id)
      } else if not line.has(cast.id) {
        line.push(cast.id)
      }

      expect kit.send(Server.queue.board()).map(summary => copy summary.id) == line
      for it in casts {
        expect it.ann.send(Server.queue.my_places()).first()?.number
          == line.find(it.id).map(position => position + 1)
      }
    }
  })
}
