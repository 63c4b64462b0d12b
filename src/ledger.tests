import test_tabs { css }
import server/scenarios { wait }
import ./account { joined, signed_in }
import ./helpers { Cast, latest, ordering, taken_order }
import ./main { play }
import ./orders
import ./payments

with scenarios, test_tabs

test "the ledger lists every commission, and adds up the work and the money" {
  play(() => {
    cast = taken_order()
    Cast { kit, id, .. } = cast
    cast.get_through(2)
    cast.ask([:four_seconds])
    cast.accept()
    kit.send(Server.payments.record(latest(kit, id), 5, false))

    // Bo pays in advance, and Cy's order is declined.
    wait(24h)
    fox = joined("bo").send(ordering("Fox", [:two_characters]))
    kit.send(Server.payments.record(latest(kit, fox), 20, false))
    wait(24h)
    owl = joined("cy").send(ordering("Owl"))
    kit.send(Server.orders.decline(latest(kit, owl), ""))

    desk = kit.open_tab("/ledger")
    expect desk.texts(css(".stats dd")) == ["$18", "$12", "$25", "$13"]
    expect desk.texts(css("tbody td")).chunks(8).map(cells => cells.join(" | ")) == [
      "Owl | cy | Mar 3, 2027 | Declined | $0 | $0 | $0 | $0",
      "Fox | bo | Mar 2, 2027 | New order | $0 | $48 | $20 | $28",
      "Hopping cat | ann | Mar 1, 2027 | Under way | $12 | $63 | $5 | $58",
    ]

    desk.click("Fox")
    expect desk.address() == "/commissions/{fox}"
  })
}

test "a new ledger says that it's empty, and a client can't open it" {
  play(() => {
    expect signed_in("admin").open_tab("/ledger").is_visible("Nobody has ordered a loop yet.")
    expect joined("ann")
      .open_tab("/ledger")
      .is_visible("Only the animator and guardians can see that.")
  })
}
