import tasks
import server/scenarios { kill, start }
import ../share/loops { loop_with }
import ./helpers { Cast, details, latest, taken_order }
import ./main { play }
import ./work

with scenarios

// The plainest loop's stages cost $6, $12, $10 and $8. Choice 22 makes it 4 seconds long, which is
// settled at motion and costs $15 more.

test "an accepted change reopens the finished stages from its own onward, and adds their price" {
  play(() => {
    cast = taken_order()
    cast.get_through(2)
    cast.finish()
    cast.ask([22])
    expect cast.total() == 36
    cast.accept()
    kill()
    start([])
    expect cast.total() == 73 and cast.phase() == :drawing(:motion)

    cast.get_through(3)
    expect cast.total() == 73 and cast.phase() == :complete
  })
}

test "a change before its stage is done costs what ordering it would have" {
  play(() => {
    cast = taken_order()
    cast.get_through(1)
    cast.ask([22])
    cast.accept()
    expect cast.total() == 51 and cast.phase() == :drawing(:motion)
  })
}

test "a quote can't be confirmed once another stage is finished, even at the same price" {
  play(() => {
    cast = taken_order()
    cast.get_through(1)
    shown = cast.quote([each(22, 42)])
    cast.finish()
    expect cast.ann.send(Server.changes.ask(cast.id, shown, "")) fails e
      and e.message.contains("The work has moved on since that quote.")
    expect details(cast.ann, cast.id).request is none
  })
}

test "a stage that's finished before the animator answers needs a new quote too" {
  play(() => {
    cast = taken_order()
    cast.get_through(1)
    first = cast.quote([22])
    cast.ask([22])
    cast.finish()
    expect cast.accept() fails e and e.message == "The client has to confirm a new quote first."
    expect cast.ann.send(Server.changes.confirm(cast.id, first)) fails e
      and e.message.contains("moved on")
    expect cast.ann.send(Server.changes.confirm(cast.id, cast.quote([23]))) fails e
      and e.message.contains("a different change")

    cast.ann.send(Server.changes.confirm(cast.id, cast.quote([22])))
    cast.accept()
    expect cast.total() == 63
  })
}

test "a client isn't charged for a stage that the animator has taken back" {
  play(() => {
    cast = taken_order()
    cast.get_through(1)
    cast.finish()
    cast.ask([22])
    cast.kit.send(Server.work.unfinish(latest(cast.kit, cast.id)))
    expect cast.accept() fails e and e.message.contains("new quote")
    cast.ann.send(Server.changes.confirm(cast.id, cast.quote([22])))
    cast.accept()
    expect cast.total() == 51
  })
}

test "a made-up quote is refused" {
  play(() => {
    cast = taken_order()
    cast.get_through(2)
    var forged = copy cast.quote([22]).value
    match each(0..4) {
      0 => forged.finished = 0
      1 => forged.wanted.picks[1].choice.extra = 0
      2 => forged.was = loop_with([23])
      else => forged.wanted = loop_with([])
    }

    expect cast.ann.send(Server.changes.ask(cast.id, Seen.of(forged), "")) fails e
      and e.kind is :invalid
  })
}

test "the animator can't accept a change that has been swapped for another" {
  play(() => {
    cast = taken_order()
    cast.ask([22])
    expect cast.ask([13]) fails e and e.message == "A change is already waiting."
    shown = latest(cast.kit, cast.id)
    cast.ann.send(Server.changes.withdraw(latest(cast.ann, cast.id)))
    cast.ask([13])
    expect cast.kit.send(Server.changes.accept(shown)) fails e and e.code == "changed_elsewhere"
  })
}

test "if a client confirms just as the animator finishes, only one of them gets through" {
  play(() => {
    simulate(only: [], () => {
      cast = taken_order()
      cast.get_through(1)
      (quote, seen) = (cast.quote([22]), latest(cast.kit, cast.id))
      replies = tasks.map_index(2, i => match i {
        0 => cast.ann.post_call(Server.changes.ask(cast.id, quote, ""))
        else => cast.kit.post_call(Server.work.finish(seen, none, ""))
      })

      expect replies.count(reply => reply.status() == 200) == 1
    })
  })
}

test "a change is charged once, even if the server crashes or its disk fails" {
  play(() => {
    cast = taken_order()
    cast.get_through(2)
    cast.ask([22])
    seen = latest(cast.kit, cast.id)
    same_call = cast.kit.with_header("idempotency-key", "accepting")
    _ = simulate(() => same_call.post_call(Server.changes.accept(seen)))
    same_call.send(Server.changes.accept(seen))
    expect cast.total() == 63
  })
}
