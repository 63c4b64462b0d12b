import server/scenarios { Checkpoint, checkpoint, wait }
import ./conversation
import ./helpers { Cast, latest, taken_order }
import ./main { play }
import ./people { invited }
import ./work

with scenarios

// The first line of each mail to them, after waiting for it to be sent.
fn mail_to(name: Str, since: Checkpoint) -> List<Text> {
  wait(20s)
  since.outgoing_calls("MAIL {name}@example.com").map(call => Text(call.body.lines()[0]))
}

fn quiet_checkpoint() -> Checkpoint {
  wait(20s)
  checkpoint()
}

test "each side is mailed what the other has done, and a guardian isn't" {
  play(() => {
    (cast, _) = (taken_order(), invited("mum", :guardian))
    since = quiet_checkpoint()
    cast.finish()
    cast.ask([22])
    expect mail_to("ann", since) == ["Ready for your approval: Sketch"]
    expect mail_to("admin", since) == ["A change is waiting for your answer"]
    expect mail_to("mum", since) == []
    expect since.outgoing_calls("MAIL ann@example.com")[0].body
      .contains("https://app.example/commissions/{cast.id}")
  })
}

test "a client is mailed when a stage is taken back, since their change needs a new quote" {
  play(() => {
    cast = taken_order()
    cast.finish()
    cast.ask([12])
    since = quiet_checkpoint()
    cast.kit.send(Server.work.unfinish(latest(cast.kit, cast.id)))
    expect mail_to("ann", since) == ["Back in progress: Sketch"]
  })
}

test "a run of messages from one person sends one mail" {
  play(() => {
    Cast { kit, ann, id } = taken_order()
    since = quiet_checkpoint()
    for author in [copy ann, copy ann, copy ann, kit, copy ann] {
      author.send(Server.conversation.write(id, "Hello"))
    }

    expect mail_to("admin", since).size == 2
    expect mail_to("ann", since) == ["You have a new message"]

    wait(2h)
    ann.send(Server.conversation.write(id, "Are you there?"))
    expect mail_to("admin", since).size == 3
  })
}
