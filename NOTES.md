# Notes
A *step* is anything that's done to a commission, apart from sending a message. A stage is *finished* once the animator marks it done, approved or not.

## Rules that must always hold
**Who sees and does what**
- A visitor sees only the shop's prices, whether it's open and how many slots are free. A client sees only their own commissions. The animator and guardians see them all, but a guardian can't change one. What people write on a commission is never mailed.
- Only the client orders, approves a stage, or asks for, rewords, confirms or withdraws a change. Only the animator changes the shop, answers an order, marks a stage done, makes an offer, accepts or declines a change, or records a payment. Either can cancel or send a message.
- A disabled or demoted animator can't regain a role through an invitation that was waiting.
- Nothing that the other side does uses up a person's messages or changes.

**Prices**
- However a change was asked for, it reopens and is charged for each finished stage from the earliest that it affects onward, once, at what that stage cost before. Nobody pays to redo any other work, and the animator is still paid for what's undone.
- A loop only changes by a quote that the client confirmed, and that the animator accepted or offered. If another stage is finished before the change is settled, the client has to see and confirm a new quote.
- Only the latest offer can put a client's words in a loop, with just the words that they wrote, at the price that they saw. The animator is never held to an offer for words or a reason that they didn't see. An offer touches neither the shop's prices nor another commission.
- Rewording never changes the loop, its stages, its total or its place in the queue, and never costs the client one of their changes.
- A client orders from the price list that they saw, including the choices that they didn't pick. Later prices never touch that commission.
- A cancel bills every finished stage and redo charge, with one exception. The animator's cancel leaves off a stage that isn't approved and was last marked done under 168 hours before, whether or not the client could sign in meanwhile.
- Nothing that anyone types changes how the app's own amounts read.

**Work**
- Stages go in order: sketch, motion, clean lines, color. Each is marked done only after the one before it is approved, and approved only after it's marked done.
- A finished stage keeps its link and its time until it's reopened, or until the animator takes it back, which they can only do before it's approved.
- One press never commits anyone to a price, words or art that was swapped while their screen was open. The server refuses a decision from an out-of-date screen, and a quote is only out of date if the loop, the number of finished stages or the offer has changed.
- Nobody can order while the shop is closed or its slots are full.
- A place in the queue never gets worse.
- A declined or canceled commission stays that way, and its total never changes.
- Every step is in the commission's history, as it happened and marked with the side that took it. Only the client and the animator can add to that, and nobody can rewrite it.

## Other rules that a user would notice
**Changes**
- A commission has one change waiting at a time. One can be asked for once the order is taken, even if the loop is complete or the shop is closed or full, and it can swap several options.
- A quote's price difference may be up or down, and applies even when nothing has to be redone.
- If a stage is finished after the client confirms, and is taken back before they confirm again, the first quote stands.
- Each tab under "Ask for a change" keeps what was entered in it, and only the one that's showing is sent. Both start over once a change is made.
- A change in words has up to 200 characters that aren't blank. It waits, counts and joins the queue as any change does, and work can go on meanwhile. The board and the client's list say whether it's waiting for an offer, which the board counts as "To answer", or for the client.
- An offer has the earliest stage that the change affects, an extra from $0 to $1,000 that's added as a choice's is, and an optional note. The animator sees its quote before sending it, and that quote follows the work. Confirming it makes the change at once. Until then, the animator can decline the change or replace the offer, which makes a new one even if nothing differs, and the client can withdraw. A cancel ends it too.
- The client can reword a waiting change in words, but not a listed one. Its words or its reason must differ, if only by a space. That ends any offer, as the form warns and the history says, and the history keeps each wording.
- A loop lists up to ten changes in words, each with its stage and extra, and two may read the same. With ten, another is refused for that reason before any other limit. Later changes keep them, unless the client asks to drop one for good, which is quoted and accepted as a swap is, alone or with swaps.

**Stopped presses**
- A stopped press does nothing and says why, and the next one goes through. Each button is stopped by itself, and a double click is one press. Time, an outage, signing in again and pressing another button excuse nothing.
- A commission's button is stopped by any step since it first appeared on that screen or was last stopped, apart from the person's own steps on that screen. There are three exceptions:
  - A button that confirms a quote is only stopped if that quote has changed, or has gone and come back.
  - An Approve button that appeared on an open screen, or has been stopped once, is only stopped if its art is taken back.
  - The dialogs for an offer, a rewording and a payment only count the steps since they opened.
- "Place order" is stopped if the price list has changed.

**The queue**
- An order joins the end of the queue, and holds a slot until it's declined, canceled, or complete with no change waiting. One that has left comes back at the end when a change is asked for.
- A client can have one order waiting for an answer, and can place five in 24 hours. The animator and guardians can't order.

**Canceling and paying**
- A complete commission can't be canceled.
- The question before canceling gives the amount that this person's cancel will bill, and the cancel is refused if time has changed that bill since. A stage that's left off still shows as done, with its link. The bill says why it's off, and the ledger doesn't count it as finished work.
- The animator records payments and refunds in US dollars, and can't refund more than was paid.

**Limits**
- On one commission, each side can send 250 messages, even after it has ended, and the client can ask for 100 changes. Several animators share their 250.
- In any 24 hours, a client's account can send 50 messages and ask for 10 changes, over all its commissions. One stops counting when it's exactly 24 hours old. The animator has no daily limit.
- An ask counts whatever becomes of it, and a rewording counts as a message. An offer, a confirmation, a note that goes with a step, and anything refused don't count.
- A refusal says which limit was reached, and whether waiting will help. At both limits, it names the commission's. It saves nothing and mails nobody, and every other step still works.

**Accounts and mail**
- The animator can disable a guardian or make them a client. Either of them can invite, disable or enable a client, whoever disabled that client.
- A client who is made a guardian or an animator is still the client of what they'd ordered.
- Names needn't be unique, and a new name also shows on old entries in a history.
- When the other side acts, the client or every animator who can sign in is mailed a link, except for a payment or a withdrawn change. Messages that one person sends in a row, under an hour apart, share one mail, but each rewording has its own. Guardians get none of these.
- A guardian or an animator who is disabled or made a client is mailed one fixed sentence that says which, unless they never accepted their invitation or were already disabled. An animator who is made a guardian isn't mailed.
- An invitation only ends with an animator's removal if that animator could sign in. It then leaves People and can be sent again, and nobody is mailed.

**What people type**
- A link to art or to references is https:// in any mix of capitals, followed by 1 to 500 characters in any alphabet, with no spaces or control characters. One that isn't a sound web address is kept, and shown as text.
- In a line with the app's own words, typed text keeps its own direction, as Hebrew and Arabic need. Invisible characters that force a direction are left out there, but stay in what's saved.
- No screen scrolls sideways. Long words are broken, and a long name in the top bar is cut short. On a phone, a commission's waiting change and its next step come above the film strip.
