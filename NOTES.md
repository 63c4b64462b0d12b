# Notes

## Open questions
None.

## Rules that must always hold
**Who sees and does what**
- A visitor sees the shop: its prices, whether it's open and how many slots are free.
- A client sees only their own commissions. The words of a change are as private as the brief, and are never mailed.
- Only a commission's client can order it, approve a stage, or ask for, reword, confirm or withdraw a change on it.
- The animator sees every commission. Only the animator can change the shop, take or decline an order, mark a stage done, make an offer, accept or decline a change, or record a payment.
- A guardian, such as the animator's parent, can read every commission and its messages, and can invite and disable clients. They can't change a commission.
- A disabled or demoted animator can't regain a role through an invitation that was waiting.
- Either the client or the animator can cancel, and both can send messages.
- Nothing that the other side does uses up my messages or my changes.

**Prices**
- A stage is finished when the animator marks it done, approved or not.
- However a change was asked for, it's charged for each finished stage from the one that it affects onward, once, at what that stage cost before the change.
- Nobody pays to redo work that isn't done, or work that their change doesn't touch.
- A change reopens just the stages that it's charged for, and the animator is still paid for the work that it undoes.
- My loop only changes when I've confirmed a quote, and the animator has either accepted it or offered it.
- A change in my own words is only made for the words that I wrote, on the animator's latest offer, and at the price that I saw when I confirmed.
- As the animator, I'm never held to an offer for words or a reason that I didn't see when I made it.
- Rewording alone never changes my loop, my stages or my total.
- Only an offer can put my own words in a loop, or set their stage and extra. They touch neither the shop's price list nor another commission.
- If another stage is finished before a change is settled, I have to see and confirm a new quote.
- Nothing that anyone types changes how the app's own amounts read.
- I order from the price list that I saw, including the choices that I didn't pick, and later changes to it never touch my commission.
- When the animator cancels, a stage that's done but not approved is billed only if it was last marked done at least 168 hours before. Approved stages and redo charges are always billed. When the client cancels, so is every stage that's done.
- Once a commission is canceled, its total never changes. That includes those that were canceled before there was the rule about 168 hours.

**Work**
- Stages go in order: sketch, motion, clean lines, color. Each is marked done only after the one before it is approved, and approved only after it's marked done.
- A finished stage keeps its link and its time until it's taken back or reopened, so nobody swaps the link to art that I've approved.
- One press never commits me to a price, words or art that was swapped while my screen was open.
- A decision that's made from an out-of-date screen is refused. A quote is only out of date if the loop, the number of finished stages or the offer has changed.
- Nobody can order while the shop is closed or its slots are full.
- My place in the queue never gets worse while I'm in it.
- Rewording never costs me my place in the queue, or one of my changes.
- A declined or canceled commission stays that way.
- Every step is in the commission's history, as it happened and marked with the side that took it, and nobody can rewrite that. Only its client and the animator can add to it.

## Other rules that a user would notice
- A quote has two parts, shown apart. The *redo charge* is for the finished work that's undone. The *price difference*, up or down, makes the loop cost what it would have if it had been ordered that way, even when nothing has to be redone.
- A stage that's finished after the client confirms, but before the animator answers, needs a new quote. If the animator takes that "done" back before the client has confirmed again, the first quote stands.
- A choice's extra is added to its option's stage and to each later one. So a second character at $3 a stage adds $12, and a background that's settled at clean lines adds its extra twice.
- One change can swap several options. It affects the earliest of their stages, and no stage is charged twice.
- A commission has one change waiting at a time. Changes can be asked for once the order is taken, and even after the loop is complete. That's allowed while the shop is closed or full.
- In place of listed swaps, a client can describe a change in their own words, in up to 200 characters that aren't blank. It waits, counts and joins the queue as any ask does. It has no price, and can't be confirmed, until there's an offer. The animator never accepts it, and work can go on meanwhile.
- Each tab under "Ask for a change" keeps what was typed and picked in it, and only the one that's showing is sent. Both start over once a change is made.
- An offer has the earliest stage that the change affects, an extra from $0 to $1,000 that's added as a choice's is, and an optional note. The animator sees its quote before sending it.
- Until an offer is confirmed, the animator can replace it or decline the change, the client can reword or withdraw the change, and a cancel ends it. Offers count toward no limit.
- Confirming an offer makes the change at once. If a stage is finished or taken back first, the offer stands and its quote follows the work. A confirmation of an earlier quote is refused, even at the same price.
- If a commission moves on while the animator is writing an offer, the first press to send it is stopped.
- Each offer that's sent is a new one, even if only its note differs, or nothing does.
- While a change in words is waiting, its client can replace its words, its reason or both, within the limits for asking. If neither differs, that's refused. Any difference counts, even a space. A listed change can't be reworded.
- A rewording ends any offer, even if only the reason differs, so the change waits for a new one. The form warns of that, and the history says so.
- If a commission moves on while the client is rewording, the first press to save is stopped. So nobody ends an offer that they haven't seen.
- Each rewording is in the history with its words and reason, and the earlier ones stay there.
- Once it's made, a change in words is listed in the loop with its stage and extra, and later changes keep it. The client can ask to drop it, alone or along with swaps, which is quoted and accepted as a swap is. Once dropped, it's gone.
- A loop can have ten changes in words at a time, and two may have the same words. With ten, asking for another is refused for that reason, before the other limits are looked at.
- The board and the client's list say whether a change is waiting for an offer or for the client. The board counts one that needs an offer as "To answer".
- An order joins the end of the queue, and holds a slot until it's declined, canceled, or complete with no change waiting.
- A commission that has left the queue comes back at the end of it when a change is asked for, and keeps that place until it leaves again. One that never left keeps its place.
- A client can have one order waiting for an answer at a time, and can place five in 24 hours. The animator and guardians can't order.
- No screen scrolls sideways, whatever people type. Long words are broken, and a long name in the top bar is cut short.
- In a line with the app's own words, typed text keeps its own direction, as Hebrew and Arabic need, and can't reorder the rest. Invisible characters that force a direction, such as U+202E, are left out there, but stay in what's saved.
- On a phone, a commission's waiting change and its next step come above the film strip.
- Names needn't be unique, and a new name also shows on old entries in a history.
- A client who is made a guardian or an animator is still the client of what they'd ordered.
- If a commission moves on while its screen is open, the next press of each button that has been on that screen before is stopped, with the reason, and a second press goes through. The same goes for an order if the prices change. Time, an outage, signing in again and pressing another button don't excuse that, and a double click is one press.
- Messages and the person's own steps on that screen stop nothing. A button that confirms a quote is only stopped if that quote has changed, or has gone and come back. An Approve button that appears on an open screen is only stopped if its art is taken back. The dialogs for an offer, a rewording and a payment only count steps since they opened.
- The animator can take back "done" until the client approves that stage.
- Messages can be sent even after a commission has ended.
- On one commission, each side can send 250 messages, and the client can ask for 100 changes. If there are several animators, they share the 250.
- In any 24 hours, a client can send 50 messages and ask for 10 changes, over all their commissions together. One stops counting when it's exactly 24 hours old. The animator has no daily limit.
- A rewording counts as one of the client's messages, toward both of those limits, and not as a change.
- An ask counts whatever becomes of it, and so does all that was saved before there were these limits. Confirming a new quote or an offer, a note that goes with a step, and anything refused don't count.
- A refusal says which limit was reached, and whether waiting will help. At both limits, it names the commission's. It saves nothing and mails nobody, and every other step still works.
- Anyone may join, and the only cure for a nuisance is to disable them. The limits are for each account, so five new accounts can fill five slots.
- A complete commission can't be canceled.
- The question before canceling gives the amount that this person's cancel will bill. If the 168 hours run out while it's open, the cancel is refused, and they have to ask again.
- The 168 hours run even while the client is disabled.
- A stage that's left off a bill still shows as done, with its link, and the bill says why it's off. The ledger doesn't count it as finished work.
- A new shop is closed, with a suggested price list, until the animator opens it.
- Money is in US dollars, and changes hands elsewhere. The animator records payments and refunds, and can't refund more than was paid.
- Each side is mailed a link when the other acts, except for a payment or a withdrawn change. Messages that one person sends in a row, under an hour apart, share one mail, but each rewording has its own. Guardians get none of these.
- The animator can disable a guardian or make them a client. A guardian can enable a client, even one whom the animator disabled, and the animator can enable one whom a guardian disabled.
- When an animator who can sign in is disabled or given a lower role, every waiting invitation for a guardian or an animator ends, whoever sent it. Its link stops working, People no longer lists it, and it can be sent again. Nobody is mailed about that.
- A guardian or an animator who is disabled or made a client is mailed one fixed sentence that says which. Nothing is sent to one who never accepted their invitation or was already disabled, or to an animator who is made a guardian.
- Art is shared elsewhere too. A link to it, or to references, is https:// in any mix of capitals, followed by 1 to 500 characters in any alphabet, with no spaces or control characters. One that isn't a sound web address is kept, and shown as text.
