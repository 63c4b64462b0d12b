import calls { Seen }
import random
import test_tabs
import server/scenarios { TestClient, kill, start, wait }
import ./account { joined, signed_in }
import ./actions { answer_in }
import ./changes
import ./conversation
import ./helpers { Cast, Lag, details, latest, race, taken_from, taken_order }
import ./main { play }
import ./model { Answer, Person, Sending, answer_by_limits }
import ./notices { mail_to, quiet_checkpoint }
import ./people { id_of, invited }
import ./wishes

with scenarios

fn write(author: TestClient, id: Str, count: Int = 1) {
  for _ in 0..count { author.send(Server.conversation.write(id, "Hello")) }
}

fn ask_and_withdraw(cast: Cast, count: Int) {
  for _ in 0..count {
    cast.ask([:four_seconds])
    cast.ann.send(Server.changes.withdraw(latest(cast.ann, cast.id)))
  }
}

fn history_size(cast: Cast) -> Int { cast.kit.send(Server.conversation.entries(cast.id)).size }

const messages_today = "You've reached the limit of 50 messages in 24 hours. Waiting will help, since each one stops counting when it's 24 hours old."
const asks_today = "You've reached the limit of 10 changes in 24 hours. Waiting will help, since each one stops counting when it's 24 hours old."

const messages_for_good =
  "You've reached the limit of 250 messages on this commission. Waiting won't help."

test "a client can send 50 messages in 24 hours, over all their commissions" {
  play(() => {
    cat = taken_order()
    dog = taken_from(cat.kit, cat.ann, "Dog")
    Cast { kit, ann, .. } = cat
    write(ann, cat.id, count: 30)
    write(ann, dog.id, count: 20)
    for id in [cat.id, dog.id] {
      expect write(ann, id) fails e and e.message == messages_today
    }

    cat.get_through(1)
    ann.send(Server.changes.ask(cat.id, cat.quote([:four_seconds]), "It's over too soon."))
    write(kit, cat.id)

    wait(23h + 59m)
    expect write(ann, cat.id) fails e and e.message == messages_today
    wait(1m)
    write(ann, cat.id)
  })
}

test "a client can ask for ten changes in 24 hours, and a new quote isn't one" {
  play(() => {
    cast = taken_order()
    ask_and_withdraw(cast, 9)
    cast.ask([:four_seconds])
    cast.finish()
    cast.ann.send(Server.changes.confirm(cast.id, cast.quote([:four_seconds])))
    cast.ann.send(Server.changes.withdraw(latest(cast.ann, cast.id)))

    (size, shown, since) = (history_size(cast), details(cast.ann, cast.id), quiet_checkpoint())
    expect cast.ask([:four_seconds]) fails e and e.message == asks_today
    expect history_size(cast) == size and details(cast.ann, cast.id) == shown
    expect mail_to("admin", since) == []
  })
}

test "an ask in words counts as a change, but not one that's refused, and an offer never does" {
  play(() => {
    cast = taken_order()
    Cast { ann, id, .. } = cast
    ask_and_withdraw(cast, 9)
    for words in ["", " \u{3000}", "🎩".repeat(201)] {
      body = `{"id":"` + id + `","words":"` + words + `","reason":""}`
      reply = ann.post("/_calls/wishes/ask", body)
      expect reply.status() == 400 and reply.contains("Describe it in up to 200 characters.")
    }

    cast.ask_in_words("🎩".repeat(200))
    for _ in 0..each(3, 300) { cast.offer(:sketch, 1, note: "How's this?") }
    cast.confirm_offer()
    expect cast.total() == 40
    expect cast.ask([:four_seconds]) fails e and e.message == asks_today
    expect cast.ask_in_words("And a scarf") fails e and e.message == asks_today
    write(cast.kit, id)
  })
}

test "a rewording counts as one of the day's messages, but not one that's refused" {
  play(() => {
    cast = taken_order()
    Cast { kit, ann, id } = cast
    write(ann, id, count: 49)
    ask_and_withdraw(cast, 9)
    cast.ask_in_words("Give her a hta")
    expect cast.reword("Give her a hta") fails e and e.message.contains("the same as before")
    cast.reword("Give her a hat")

    (size, shown, since) = (history_size(cast), details(ann, id), quiet_checkpoint())
    expect cast.reword("Give her a cap") fails e and e.message == messages_today
    expect write(ann, id) fails e and e.message == messages_today
    expect history_size(cast) == size and details(ann, id) == shown
    expect mail_to("admin", since) == []
    write(kit, id)
    ann.send(Server.changes.withdraw(latest(ann, id)))
  })
}

test "a rewording doesn't count as a change" {
  play(() => {
    cast = taken_order()
    ask_and_withdraw(cast, 8)
    cast.ask_in_words("Give her a hat")
    for count in 2..=4 { cast.reword("Give her {count} hats") }
    cast.ann.send(Server.changes.withdraw(latest(cast.ann, cast.id)))
    ask_and_withdraw(cast, 1)
    expect cast.ask([:four_seconds]) fails e and e.message == asks_today
  })
}

test "rewordings count toward a commission's 250 messages, but not the animator's" {
  set_time_limit(2m)
  play(() => {
    cast = taken_order()
    cast.ask_in_words("Give her a hat")
    for count in 0..250 {
      cast.reword("Give her {count} hats")
      if count % 50 == 49 { wait(24h) }
    }

    expect cast.reword("Give her a hat") fails e and e.message == messages_for_good
    expect write(cast.ann, cast.id) fails e and e.message == messages_for_good
    write(cast.kit, cast.id)
    cast.offer(:color, 1)
    cast.confirm_offer()
  })
}

test "each side has 250 messages of its own, and can still change the loop after those" {
  set_time_limit(2m)
  play(() => {
    cast = taken_order()
    Cast { kit, ann, id } = cast
    write(kit, id, count: 250)
    expect write(kit, id) fails e and e.message == messages_for_good
    wait(168h)
    expect write(kit, id) fails e and e.message == messages_for_good

    for _ in 0..5 {
      wait(24h)
      write(ann, id, count: 50)
    }

    // She has reached the day's limit too, but waiting for that to pass would be in vain.
    expect write(ann, id) fails e and e.message == messages_for_good
    wait(168h)
    expect write(ann, id) fails e and e.message == messages_for_good

    expect history_size(cast) == 502
    cast.ask([:four_seconds])
    cast.accept()
    cast.get_through(4)
  })
}

test "a message stops counting when it's exactly 24 hours old" {
  at = Moment.epoch()
  message = Event { at, author_id: "ann", what: :wrote, note: "Hello" }
  expect is_from_last_day(message, at + 24h - 1ms) and not is_from_last_day(message, at + 24h)
}

test "a limit outlasts a restart, a new role and a new animator" {
  set_time_limit(2m)
  play(() => {
    Cast { kit, ann, id } = taken_order()
    write(kit, id, count: 250)
    write(ann, id, count: 50)
    kit.send(Server.people.set_role(id_of(kit, "ann"), :animator))
    (heir, _) = invited("heir", :animator)
    kill()
    start([])
    expect write(ann, id) fails e and e.message == messages_today
    expect write(heir, id) fails e and e.message == messages_for_good
  })
}

test "of three messages at once, only one gets the day's last place" (lags: List<Lag>) {
  set_time_limit(2m)
  play(() => {
    cat = taken_order()
    dog = taken_from(cat.kit, cat.ann, "Dog")
    write(cat.ann, cat.id, count: 49)
    entrants =
      [cat.id, dog.id, dog.id].map(id => { (copy cat.ann, Server.conversation.write(id, "Hello")) })

    answers = race(entrants, lags).map(reply => answer_in(reply))
    expect answers.count(it => it is :done) == 1 and answers.count(it => it is :not_today) == 2
    expect history_size(cat) + history_size(dog) == 4 + 50
  })
}

test "the page says which limit was reached, and keeps what was typed" with test_tabs {
  play(() => {
    cast = taken_order()
    write(cast.ann, cast.id, count: 50)
    ask_and_withdraw(cast, 10)
    (tab, since) = (cast.ann.open_tab("/commissions/{cast.id}"), quiet_checkpoint())
    tab.type("Message", "Could it wink?")
    tab.click("Send")
    expect tab.is_visible(messages_today) and tab.value("Message") == "Could it wink?"
    tab.click("Ask for a change")
    tab.click("Characters: Two")
    tab.click("Confirm quote")
    expect tab.is_visible(asks_today)
    expect history_size(cast) == 2 + 50 + 20 and mail_to("admin", since) == []
  })
}

// ## Against the model

// A client's message may be a rewording. An ask first ends any change that's waiting, in one way or
// the other, to make room.
fn send(cast: Cast, sending: Sending, edit rng: random.Rng) -> Answer {
  Cast { kit, ann, id } = cast
  shown = details(ann, id)
  if not sending.is_ask {
    if sending.sender is not :kit and shown.may.has(:reword) and rng.below(2) == 0 {
      return answer_in(ann.post_call(cast.rewording("Give her {shown.version.revision} hats")))
    }

    author = if sending.sender is :kit { copy kit } else { copy ann }
    return answer_in(author.post_call(Server.conversation.write(id, "Hello")))
  }

  if shown.request is not none {
    if rng.below(2) == 0 {
      ann.send(Server.changes.withdraw(latest(ann, id)))
    } else {
      kit.send(Server.changes.decline(latest(kit, id), "A note"))
    }
  }

  asking = if rng.below(2) == 0 {
    Server.changes.ask(id, cast.quote([:four_seconds]), "A reason")
  } else {
    Server.wishes.ask(id, "Give her a hat", "A reason")
  }

  answer_in(ann.post_call(asking))
}

test "whoever sends what, and when, each is stopped by just their own limits" (seed: u32) {
  set_time_limit(3m)
  play(() => {
    // Ann has two commissions, and Bo has one. Most is sent on the first, so that it runs out.
    first = taken_order()
    second = taken_from(first.kit, first.ann, "Dog")
    ids = [first.id, second.id, taken_from(first.kit, joined("bo"), "Dog").id]
    var rng = random.new(seed), sent = List<Sending>(), hour = 0
    var refusals = Set<(Bool, Answer)>()
    while refusals.size < 4 {
      commission = if rng.below(4) > 0 { 0 } else { 1 + rng.below(2) }
      client: Person = if commission == 2 { :bo } else { :ann }
      (sender, is_ask) = [(Person.kit, false), (client, false), (client, true)][rng.below(3)]
      next = Sending { sender, commission, is_ask, hour }

      // A run can outlast a session.
      cast = Cast { kit: signed_in("admin"), ann: signed_in(client.name), id: ids[commission] }
      for _ in 0..=rng.below(60) {
        answer = send(cast, next, edit rng)
        expect answer == answer_by_limits(sent, next)
        if answer is not :done {
          refusals.add((is_ask, answer))
          break
        }

        sent.push(next)
      }

      hours = [0, 1, 23, 24][rng.below(4)]
      wait(1h * hours, jumps: 1)
      hour += hours
    }
  })
}
