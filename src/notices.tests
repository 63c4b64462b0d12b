import server/scenarios { Checkpoint, checkpoint, wait }
import ./account { joined }
import ./changes
import ./conversation
import ./helpers { Cast, cancel_by, latest, ordering, taken_order }
import ./main { play }
import ./orders
import ./payments
import ./people { invited }
import ./shop { open_shop }
import ./work

with scenarios

// The whole text of each mail to them, after waiting for it to be sent.
pub fn mail_to(name: Str, since: Checkpoint) -> List<Text> {
  wait(20s)
  since.outgoing_calls("MAIL {name}@example.com").map(call => Text(call.body.trim()))
}

// A notice's first line is its subject, and the rest is its link.
pub fn subjects(mails: [Text]) -> List<Text> { mails.map(text => Text(text.lines()[0])) }

pub fn quiet_checkpoint() -> Checkpoint {
  wait(20s)
  checkpoint()
}

test "each side is mailed what the other has done, and a guardian isn't" {
  play(() => {
    (cast, _) = (taken_order(), invited("mum", :guardian))
    since = quiet_checkpoint()
    cast.finish()
    cast.ask([:four_seconds])
    expect subjects(mail_to("ann", since)) == ["Ready for your approval: Sketch"]
    expect subjects(mail_to("admin", since)) == ["A change is waiting for your answer"]
    expect mail_to("mum", since) == []
    expect since.outgoing_calls("MAIL ann@example.com")[0].body
      .contains("https://app.example/commissions/{cast.id}")
  })
}

test "every step mails the other side, except a payment or a withdrawn change" {
  play(() => {
    (kit, ann, since) = (open_shop(), joined("ann"), quiet_checkpoint())
    kit.send(Server.orders.decline(latest(kit, ann.send(ordering("Dog"))), ""))
    id = ann.send(ordering("Cat"))
    cast = Cast { kit, ann, id }
    kit.send(Server.orders.take_on(latest(kit, id)))
    kit.send(Server.payments.record(latest(kit, id), 5, false))
    cast.ask([:four_seconds])
    cast.get_through(1)
    ann.send(Server.changes.confirm(id, cast.quote([:four_seconds])))
    cast.accept()
    cast.ask([:six_seconds])
    ann.send(Server.changes.withdraw(latest(ann, id)))
    cast.ask([:six_seconds])
    kit.send(Server.changes.decline(latest(kit, id), ""))
    cancel_by(kit, id)

    expect subjects(mail_to("ann", since)) == [
      "Your order was declined", "Your order has been taken", "Ready for your approval: Sketch",
      "Your change was accepted", "Your change was declined", "A commission was canceled",
    ]

    (order, change) = ("You have a new order", "A change is waiting for your answer")
    expect subjects(mail_to("admin", since))
      == [order, order, change, "Approved: Sketch", change, change, change]
  })
}

test "what a client does is mailed once to each animator who isn't disabled" {
  play(() => {
    (cast, _, (_, cy)) = (taken_order(), invited("bo", :animator), invited("cy", :animator))
    cast.kit.send(Server.people.set_disabled(cy, true))
    since = quiet_checkpoint()
    cast.get_through(1)
    for name in ["admin", "bo"] {
      expect subjects(mail_to(name, since)) == ["Approved: Sketch"]
    }

    expect mail_to("cy", since) == []
    expect subjects(mail_to("ann", since)) == ["Ready for your approval: Sketch"]
  })
}

test "an ask in words, each offer and the confirmation mail the other side" {
  play(() => {
    (cast, since) = (taken_order(), quiet_checkpoint())
    cast.ask_in_words("Give her a hat")
    cast.offer(:sketch, 2)
    cast.offer(:sketch, 1)
    cast.confirm_offer()
    expect subjects(mail_to("ann", since))
      == List.filled(2, Text("You have an offer for your change"))
    expect subjects(mail_to("admin", since))
      == ["A change is waiting for your offer", "Your offer was confirmed"]
  })
}

test "a client is mailed when a stage is taken back, since their change needs a new quote" {
  play(() => {
    cast = taken_order()
    cast.finish()
    cast.ask([:two_characters])
    since = quiet_checkpoint()
    cast.kit.send(Server.work.unfinish(latest(cast.kit, cast.id)))
    expect subjects(mail_to("ann", since)) == ["Back in progress: Sketch"]
  })
}

test "a run of messages from one person sends one mail" {
  play(() => {
    Cast { kit, ann, id } = taken_order()
    since = quiet_checkpoint()
    for author in [copy ann, copy ann, copy ann, kit, copy ann] {
      author.send(Server.conversation.write(id, "Hello"))
    }

    expect mail_to("admin", since).size == 2
    expect subjects(mail_to("ann", since)) == ["You have a new message"]

    wait(2h)
    ann.send(Server.conversation.write(id, "Are you there?"))
    expect mail_to("admin", since).size == 3
  })
}
