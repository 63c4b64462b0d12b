import test_tabs { css }
import server/scenarios
import ./helpers { Cast, bill_lines, cancel_by, details, latest, shows, taken_order }
import ./main { play }

with scenarios, test_tabs

test "the bill has each stage, each redo and what's left to pay" {
  play(() => {
    cast = taken_order()
    cast.ask([:cel_shaded])  // This comes before any work, so it has no redo line.
    cast.accept()
    cast.get_through(3)
    cast.ask([:four_seconds, :cel_shaded])
    cast.accept()
    desk = cast.kit.open_tab("/commissions/{cast.id}")
    desk.click("Record a payment")
    expect desk.is_visible("So far, ann has paid $0 of $79.")
    desk.type("Amount in dollars", "30.50")
    desk.click("Record")

    tab = cast.ann.open_tab(desk.address())
    expect bill_lines(tab) == [
      "Sketch $6", "Motion $17", "Clean lines $15", "Color $19", "Redo of motion, clean lines $22",
      "Total $79", "Paid $30.50", "Left to pay $48.50",
    ]

    expect tab.texts(css(".what"))[0] == "Animator recorded a payment of $30.50"
    expect not tab.is_visible("Record a payment")

    tab.click("Cancel commission")
    expect tab.is_visible("The bill will be $28, for the work that's been finished.")
    tab.click("Yes, cancel it")
    expect bill_lines(tab) == [
      "Sketch $6",
      "Redo of motion, clean lines $22",
      "Total $28",
      "Paid $30.50",
      "Overpaid by $2.50",
    ]
  })
}

test "a canceled commission's bill has a stage that was done but never approved" {
  play(() => {
    cast = taken_order()
    cast.get_through(1)
    cast.finish()
    cancel_by(cast.ann, cast.id)
    expect bill_lines(cast.ann.open_tab("/commissions/{cast.id}"))[..3]
      == ["Sketch $6", "Motion $12", "Total $18"]
  })
}

test "a refund can be recorded after a cancellation, but not for more than was paid" {
  play(() => {
    Cast { kit, ann, id } = taken_order()
    kit.send(Server.payments.record(latest(kit, id), 10, false))
    cancel_by(ann, id)
    desk = kit.open_tab("/commissions/{id}")
    desk.click("Record a payment")
    desk.click("This is a refund, or corrects a mistake")
    desk.type("Amount in dollars", "10.01")
    desk.click("Record")
    expect shows(desk, "That's more than has been paid.")
    desk.type("Amount in dollars", "10")
    desk.click("Record")
    expect bill_lines(desk) == ["Total $0", "Paid $0", "Left to pay $0"]
    expect desk.texts(css(".what"))[0] == "Animator recorded a refund of $10"
  })
}

test "a payment isn't recorded twice from two devices" {
  play(() => {
    Cast { kit, id, .. } = taken_order()
    recording = Server.payments.record(latest(kit, id), 10, false)
    kit.send(recording)
    expect kit.send(recording) fails e and e.code == "changed_elsewhere"
    expect details(kit, id).summary.paid == 10
  })
}
