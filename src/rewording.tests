// Rewording a change that's waiting. The plainest loop's stages cost $6, $12, $10 and $8.
import test_tabs { css }
import server/scenarios { kill, start }
import ./account { joined }
import ./changes
import ./conversation
import ./helpers {
  Cast, Lag, cancel_by, details, latest, ordering, race, reason_field, shows, taken_order,
  words_field,
}
import ./main { play }
import ./notices { mail_to, quiet_checkpoint, subjects }
import ./people { invited }
import ./queue
import ./wishes

with scenarios

// Whether the animator sees these words and this reason waiting for an offer.
fn is_waiting(cast: Cast, words: Str, reason: Str = "") -> Bool {
  request = details(cast.kit, cast.id).request else return false
  request.change is :in_words(waiting, none) and waiting == words and request.reason == reason
}

test "a rewording keeps a complete loop's place in the queue, even through a restart" {
  play(() => {
    cast = taken_order()
    cast.get_through(4)
    cast.ask_in_words("Make the scarf rde")
    for name in ["bo", "cy"] { _ = joined(name).send(ordering("Fox")) }
    cast.reword("Make the scarf red")
    for _ in 0..2 {
      expect cast.kit.send(Server.queue.board()).map(it => copy it.client) == ["ann", "bo", "cy"]
      expect is_waiting(cast, "Make the scarf red")
      kill()
      start([])
    }
  })
}

test "each rewording has an entry and a mail, and one that's refused has neither" {
  play(() => {
    (cast, since) = (taken_order(), quiet_checkpoint())
    Cast { kit, ann, id } = cast
    cast.ask_in_words("Give her a hat")
    body = ann.new_call(cast.rewording("WORDS", reason: "REASON")).body
    refused: List<(Text, Text, Text)> = [
      ("", "", "Describe it in up to 200 characters."),
      (" \u{3000}", "", "Describe it in up to 200 characters."),
      ("🎩".repeat(201), "", "Describe it in up to 200 characters."),
      ("A cap", "🎩".repeat(2_001), "Keep this to 2,000 characters."),
      ("Give her a hat", "", "The words and the reason are the same as before."),
    ]

    for (words, reason, why) in refused {
      reply =
        ann.post("/_calls/wishes/reword", body.replace("WORDS", words).replace("REASON", reason))
      expect reply.status() == 400 and reply.contains(why) and is_waiting(cast, "Give her a hat")
    }

    cast.reword("Give her a hat", reason: "It's winter")
    expect is_waiting(cast, "Give her a hat", reason: "It's winter")
    cast.reword("Give her a woolly hat", reason: "It's winter")
    expect kit.send(Server.conversation.entries(id))
        .reversed()[2..]
        .map(it => (copy it.what, copy it.note))
      == [
        (:asked_in_words("Give her a hat"), ""),
        (:reworded("Give her a hat", false), "It's winter"),
        (:reworded("Give her a woolly hat", false), "It's winter"),
      ]

    expect subjects(mail_to("admin", since))
      == ["A change is waiting for your offer", "A change was reworded", "A change was reworded"]
    expect mail_to("ann", since) == []
  })
}

test "only the client rewords, and only a change in words that's still waiting" {
  play(() => {
    (cast, (mum, _), bo) = (taken_order(), invited("mum", :guardian), joined("bo"))
    Cast { kit, ann, id } = cast
    cast.ask_in_words("Give her a hat")
    rewording = cast.rewording("Give her a cap")
    expect [kit, mum, bo].map(it => it.post_call(rewording).status()) == [403, 403, 404]

    ending = each(0..4)
    match ending {
      0 => kit.send(Server.changes.decline(latest(kit, id), ""))
      1 => ann.send(Server.changes.withdraw(latest(ann, id)))
      2 => {
        cast.offer(:sketch, 1)
        cast.confirm_offer()
      }
      else => cancel_by(kit, id)
    }

    why = if ending == 3 { "has been canceled" } else { "no longer waiting" }
    expect cast.reword("Give her a cap") fails e and e.message.contains(why)
    if ending == 3 { return }
    cast.ask([:four_seconds])
    expect cast.reword("Give her a cap") fails e and e.message.contains("can't be reworded")
  })
}

test "a rewording ends an offer, so it can't be confirmed for what the animator hasn't seen" {
  play(() => {
    cast = taken_order()
    cast.ask_in_words("Give her a hat")
    cast.offer(:color, 1)
    (cheap, shown) = (cast.offered(), latest(cast.kit, cast.id))
    expect cast.reword("Give her a hat") fails e and e.message.contains("the same as before")
    expect cast.offered() == cheap

    (words, reason) = each(("Give her a castle", ""), ("Give her a hat", "With a castle on it"))
    cast.reword(words, reason: reason)
    expect is_waiting(cast, words, reason: reason)
    var forged = copy cheap
    forged.wanted.wishes[0].words = words
    for quote in [cheap, forged] {
      expect cast.ann.send(cast.confirming(quote)) fails e
        and e.message == "There's no offer to confirm."
    }

    expect cast.kit.send(Server.wishes.offer(shown, :color, 1, "")) fails e
      and e.code == "changed_elsewhere"

    // Going back to the first wording doesn't bring its offer back.
    cast.reword("Give her a hat")
    expect is_waiting(cast, "Give her a hat") and cast.total() == 36
  })
}

test "if a rewording races an offer or its confirmation, only one of them gets through" (
  lags: List<Lag>,
  is_offered: Bool,
) {
  set_time_limit(2m)
  play(() => {
    cast = taken_order()
    Cast { kit, ann, id } = cast
    cast.ask_in_words("Give her a hat")
    if is_offered { cast.offer(:color, 1) }
    rival = if is_offered {
      (copy ann, cast.confirming(cast.offered()))
    } else {
      (copy kit, Server.wishes.offer(latest(kit, id), :color, 1, ""))
    }

    replies = race([(copy ann, cast.rewording("Give her a castle")), rival], lags)
    expect replies.map(reply => reply.status()).sorted() == [200, 400]
    if replies[0].status() == 200 {
      expect is_waiting(cast, "Give her a castle") and cast.total() == 36
    } else {
      priced = if is_offered { details(ann, id).animation } else { cast.offered().wanted }
      expect priced.wishes.map(wish => Text(wish.words)) == ["Give her a hat"]
    }
  })
}

test "a rewording is saved once, even if the server crashes or its disk fails" {
  play(() => {
    cast = taken_order()
    cast.ask_in_words("Give her a hta")
    rewording = cast.rewording("Give her a hat")
    same_call = cast.ann.with_header("idempotency-key", "rewording")
    _ = simulate(() => same_call.post_call(rewording))
    same_call.send(rewording)
    entries = cast.kit.send(Server.conversation.entries(cast.id))
    expect is_waiting(cast, "Give her a hat")
    expect entries.count(entry => entry.what is :reworded(_, _)) == 1
  })
}

// ## Through the page

test "a client fixes a typo, which changes nothing else, and the loop gets just the new words"
    with test_tabs {
  play(() => {
    cast = taken_order()
    cast.get_through(3)
    cast.ask_in_words("Make her wvae")
    tab = cast.ann.open_tab("/commissions/{cast.id}")
    tab.click("Reword")
    expect tab.value(words_field) == "Make her wvae" and tab.value(reason_field) == ""
    expect not tab.has_text(css("dialog"), "ends that offer")
    tab.type(words_field, "Make her wave")
    tab.click("Save")
    expect not tab.is_visible(css("dialog"))
    expect tab.texts(css(".waiting-change .written")) == ["“Make her wave”"]
    expect tab.texts(css(".what"))[0] == "ann reworded the change: “Make her wave”"
    expect tab.texts(css(".frame .state"))[..3] == List.filled(3, Text("Approved"))
    expect cast.total() == 36

    cast.offer(:motion, 0)
    expect shows(tab, "You have an offer")
    tab.click("Confirm offer")
    expect cast.total() == 58
    expect tab.texts(css("aside .wish")) == ["“Make her wave” From motion on, with no extra"]
  })
}

test "the form says why it's refused, and starts from what's waiting each time" with test_tabs {
  play(() => {
    cast = taken_order()
    cast.ann.send(Server.wishes.ask(cast.id, "Give her a hat", "It's cold\nout."))
    (tab, desk) =
      (cast.ann.open_tab("/commissions/{cast.id}"), cast.kit.open_tab("/commissions/{cast.id}"))
    tab.click("Reword")
    tab.click("Save")
    expect tab.has_text(css("dialog"), "The words and the reason are the same as before.")
    for words in [" ", "🎩".repeat(201)] {
      tab.type(words_field, words)
      tab.click("Save")
      expect tab.is_visible("Describe it in up to 200 characters.")
    }

    tab.click("Go back")
    for (was, reason) in [("It's cold\nout.", "It's winter"), ("It's winter", "")] {
      tab.click("Reword")
      expect tab.value(words_field) == "Give her a hat" and tab.value(reason_field) == was
      tab.type(reason_field, reason)
      tab.click("Save")
      expect is_waiting(cast, "Give her a hat", reason: reason)
      if reason != "" { expect shows(desk, "The reason: {reason}") }
    }

    expect tab.texts(css(".timeline .note"))[0] == "It's winter"

    // Her own rewordings don't make her screen out of date.
    tab.click("Withdraw change")
    expect details(cast.ann, cast.id).request is none
  })
}

test "only the client has the button, and not for a listed change" with test_tabs {
  play(() => {
    (cast, (mum, _), bo) = (taken_order(), invited("mum", :guardian), joined("bo"))
    Cast { kit, ann, id } = cast
    cast.ask_in_words("Give her a hat")
    tabs = [copy ann, copy kit, mum, bo].map(person => person.open_tab("/commissions/{id}"))
    expect tabs.map(tab => tab.is_visible("Reword")) == [true, false, false, false]
    kit.send(Server.changes.decline(latest(kit, id), ""))
    cast.ask([:four_seconds])
    expect shows(tabs[0], "You've confirmed this quote")
    expect tabs[0].texts(css(".waiting-change button")) == ["Withdraw change"]
  })
}

test "a client is warned that saving ends an offer, and stopped once if it came as they typed"
    with test_tabs {
  play(() => {
    cast = taken_order()
    cast.ask_in_words("Give her a hat")
    is_seen = each(true, false)
    if is_seen { cast.offer(:color, 1) }
    tab = cast.ann.open_tab("/commissions/{cast.id}")
    tab.click("Reword")
    tab.type(words_field, "Give her a castle")
    if not is_seen {
      cast.offer(:color, 1)
      expect shows(tab, "You have an offer")
      tab.click("Save")
      expect details(cast.ann, cast.id).offered is not none
    }

    expect tab.has_text(css("dialog"), "Saving ends that offer")
    tab.click("Save")
    expect tab.texts(css(".waiting-change button")) == ["Reword", "Withdraw change"]
    expect tab.texts(css(".what"))[0]
      == "ann reworded the change, which ended the offer: “Give her a castle”"

    desk = cast.kit.open_tab("/")
    expect desk.texts(css(".ticket .badge")) == ["To draw", "Waiting for an offer"]
    expect desk.texts(css(".stats dd"))[0] == "1"
  })
}

test "an open form doesn't undo a rewording from the client's other device" with test_tabs {
  play(() => {
    cast = taken_order()
    cast.ask_in_words("Give her a hta")
    tab = cast.ann.open_tab("/commissions/{cast.id}")
    tab.click("Reword")
    tab.type(words_field, "Give her a hat")
    cast.reword("Give her a hta", reason: "It's winter")
    expect shows(tab, "reworded the change")
    tab.click("Save")
    expect is_waiting(cast, "Give her a hta", reason: "It's winter")
    tab.click("Save")
    expect is_waiting(cast, "Give her a hat", reason: "It's winter")
  })
}

test "an animator who is writing an offer is shown a rewording, and stopped once" with test_tabs {
  play(() => {
    cast = taken_order()
    cast.ask_in_words("Give her a hat")
    desk = cast.kit.open_tab("/commissions/{cast.id}")
    desk.click("Make an offer")
    desk.type("Earliest stage that it affects", "Color")
    cast.reword("Give her a tall hat", reason: "With a castle on it")
    expect shows(desk, "reworded the change")
    desk.click("Send offer")
    expect details(cast.ann, cast.id).offered is none
    for text in ["a tall hat", "a castle on it"] { expect desk.has_text(css("dialog"), text) }
    desk.click("Send offer")
    expect cast.offered().added_wishes()[0].words == "Give her a tall hat"
  })
}
