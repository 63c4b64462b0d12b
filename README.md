# Retake

A young animator's commission queue, which prices a client's change of mind by how much finished work it would undo.

Clients order a short loop, and approve its sketch, motion, clean lines and color as the animator marks each one done. When they want a change, they see which stages would reopen and what that adds, and the animator accepts or declines. For a change that isn't on the price list, they ask in their own words, which they can reword while it waits, and confirm the animator's offer. There's also a board of the queue, a ledger, messages, and mail when the other side acts. NOTES.md has the rules, and any question that's still open.

## Trying it
You need Node 22.15 or later.

    ADMIN_EMAIL=you@example.com ADMIN_PASSWORD=… stet run --watch

Open http://127.0.0.1:8081, sign in as the animator, and open your shop under Shop. Then create a client's account in a private window. `stet run` prints the mail, including the code to join. The server starts with no settings too, but then has no animator, so the shop stays closed.

Anyone can join as a client. Under People, the animator can add a *guardian*, such as a parent, who can read everything and disable clients. A second animator can demote or disable the first.

Disabling or demoting an animator ends every waiting invitation for a guardian or an animator. It doesn't end invitations for clients, or touch an account that has already accepted one, even if that animator invited it. So after removing an animator, look through People for accounts that you don't know. Do the same for invitations if you removed one under an earlier release, which left them waiting.

## What's proved
`stet prove` shows these for every input, of calls that return. It trusts Stet's store and accounts. Two gaps apply throughout:
- The rules on who may do what go by each account's role. Who can give or take away a role is only tested.
- The server judges what the page sends, and an open screen updates itself. So it isn't proved that a person noticed a new price, change or link before they agreed to it. The page stops their next press, but that's only tested.

**Prices** (share/loops.stet, share/quotes.stet, src/commission.stet and src/wishes.stet)
- A stage costs its base price, plus each extra that applies to it. An extra applies from the stage that it affects onward. So a loop costs its base prices, what the shop says that each choice adds, and the extras of its changes in words.
- However a change was asked for, its redo charge is what each finished stage cost before it, from the one that it affects onward, once each. It's never more than all the finished work, and it's nothing before a stage is done.
- A quote adds nothing for a stage that the change doesn't affect, and only the price difference for one that isn't done.
- An offer reopens just the finished stages from its own onward, and its price difference is its extra once for each stage from there. Dropping changes in words, with no swap, reopens just the finished stages from the earliest of theirs.
- Confirming an offer makes the change in the quote that the client's page sent, and adds just that quote's price. If it isn't the current quote, nothing changes.
- Making a change reopens just the stages that were charged for, moves the total by exactly the quoted amount, and leaves the animator with all that they'd earned.
- A declined or canceled commission costs just the work that was finished, including any that a change had undone. A cancel can leave an unapproved stage off that bill, but never an approved stage or a redo charge.

These stop at the functions that work out the amounts. Passing them on to the page, and showing them, is only tested.

**Every change to what's saved** (`State.rules` in src/state.stet, which also checks them on every save)
- A loop only changes in two ways. One is that the animator accepts a quote that the client confirmed, while the same number of stages is finished as when they confirmed it. The other is that the client confirms the latest offer, which adds just the words that are waiting, at that offer's stage and extra, and is charged for the work as it then stands.
- Only the client asks in words, and only while the loop has fewer than ten such changes. Only the animator makes an offer, and it can't alter the words or the reason. A listed change may keep or drop a change in words, but can't add or alter one, and a new order has none.
- Only the client rewords a change, only a waiting one in words, and only if its words or its reason then differ. That leaves the loop, the stages and the total as they were, and no offer outlasts it. The commission stays in the queue, and keeps the time that it joined. That it keeps its place is checked on every save, and isn't proved.
- Only the client withdraws a change, and only the animator declines one. That a listed change's saved quote is the one that the client saw is only tested.
- An order is only saved for a client, while the shop is open and has a free slot, and at the shop's prices. Its own price list never changes after that. Counting the slots that are taken, and that the client saw those prices, are only tested.
- Only the animator changes the shop, answers an order, marks a stage done, takes that back or records a payment. Only the client approves a stage, and only once it's done. A stranger or a guardian can't change a commission.
- A stage keeps its link and its time for as long as it stays finished. Once it's approved, only a change that both sides agreed can reopen it. The app can't tell if the art behind a link is replaced.
- When the animator cancels, a stage that's done but not approved is billed just if it was last marked done at least 168 hours before. When the client cancels, it always is. After that, no save changes the total. That the question before canceling gave the same amount is only tested.
- A declined or canceled commission is never reopened, and no change can be asked for on one.
- Every step adds one entry to the history, which says what happened and leaves no part of it out. No entry is edited or removed.
- Only a commission's client and the animator can add to its history. An entry has its real time and its author's account, and is private to that commission. The name and the side that are shown for it are only tested.
- The server's check for an out-of-date screen refuses a decision if the screen had missed any step. A message isn't a step. That each decision makes this check, or checks its quote instead, is only tested.
- Only the animator and guardians can set someone else's name.

These are about what may be saved. They don't say that a fair request is accepted, or that what's saved is what the person sent. Nor do they look back at rows that an earlier release saved.

One more rule there is checked on every save, and isn't proved: those who stay in the queue keep their order, and nobody gets in ahead of them.

**Limits** (src/allowances.stet)
- An entry that the other side made never counts as one of my messages or changes, and of my own steps, only a message or a rewording can count as a message, and only an ask as a change. So a rewording never costs me a change. Adding the entries up, and refusing at the right number and time, are only tested.

**Privacy** (src/privacy.stet and src/access.stet)
- A saved commission and its history are only opened for their client, the animator and guardians, or for the server's own checks and indexes. What then goes into a reply, a mail or the log is only tested.
- A client who asks for someone else's commission, or for its history, gets the same reply as if that commission didn't exist. This doesn't cover lists, the length of a history, or how long a reply takes.
- The permission check also answers a client who tries to act on someone else's commission as if it didn't exist. That each action starts with that check is only tested.

## What's only tested
- That each person *can* do what they should, and that what they sent is what's saved. src/actions.tests has four people try every action, also from old screens, on generated price lists that change as they go. It compares each answer, the bill, the payments and the art with the plain model in src/model.tests.
- That no other reply gives away another client's brief, choices, art, progress, messages, changes, offers or payments, or that they had a commission which has ended. Everyone can see how many slots are free, and a client sees their place in the queue.
- Races, in a few hundred orders each: a stage that's finished or an offer that's replaced as the client confirms, an offer that's made or confirmed as they reword, four clients after two slots, three messages for the day's last one, two loops that rejoin the queue, and any three moves on one commission.
- That a first press is stopped just if something was swapped. src/swaps.tests tries eleven buttons, each after a hidden tab, an outage, signing in again, and a press of another button eleven minutes later.
- That each tab under "Ask for a change" keeps its entries.
- That the form for rewording starts from what's waiting, and warns before it ends an offer.
- That an offer which reads the same as an earlier one still counts as new.
- That typed text can't reorder the app's own. src/direction.tests reads each screen's text by Unicode's rules, and doesn't measure where a browser draws it.
- That a change which an earlier release saved is still waiting.
- Lost replies and crashes.
- Who is mailed, including a guardian or an animator who is removed, and that nothing written about a commission reaches the mail or the log.
- The limits on messages and changes, which src/allowances.tests compares with the model over weeks of bursts.
- That a commission joins the queue at its end. src/queue.tests compares the queue with a plain list, through restarts and a clock that's set back.
- The limits on ordering, who may invite or disable whom, and which invitations end when an animator is removed.
- All of the page. Its tests read back the quotes, the bill, the board and the ledger. src/commissions.tests also takes any two steps behind an open screen, and checks that it catches up, and stops a press that was meant for what it showed before. src/layout.tests measures the screens at five widths, with all that people can type at its widest, and checks that decisions come first on a phone.

Run the tests with `stet test`, which needs Chromium for src/layout.tests. Add `--scripts` to open the built app in it too.

## Finding your way
- share/ has the prices and quotes, which the page and the server both use. Start at quotes.stet. The code calls a change in the client's own words a *wish*.
- src/ is the server. commission.stet is the data, actions.stet says who may do what and when, allowances.stet says how often, access.stet hands out the rows, and commission_rules.stet and history_rules.stet have what every change must obey.
- site/src/ is the page, with a file for each screen.

The page doesn't use Stet's `calls.deciding_on`, which forgets a swap after ten minutes, a save or a sign-in. site/src/watches.stet takes its place. The ledger uses Stet's extra/data_table, and the change screen uses its tabs. Bills and quotes are short lists of labels and amounts with nothing to sort, so they don't. The board doesn't use extra/sortable, since a commission only moves when its client approves a stage, and the queue is first come, first served.

## Putting it online
Stet's pages are experimental.

For a hosting service, run `stet release --verify --target x86_64-linux-gnu` and then `stet deploy docker`, which adds a Dockerfile and out/backup. Ship everything in out/, and give it these settings. `stet doc DEPLOY BACKUPS` has the rest.
- HOST=0.0.0.0 serves other machines, and PORT is 8080 by default. HOSTS lists the names that people call it by, separated by commas, such as notes.example.com or a router's nas.lan or nas.fritz.box. The server refuses any other, apart from an address or a local name such as localhost.
- STET_BEHIND_PROXY=https says that a proxy in front of it handles TLS. With no proxy, as on a local network, set it to `none`. Passwords and cookies then travel unencrypted.
- DATA is the folder that it saves in, which has to be on a disk that lasts. After the first start, set DATA_THERE=1, so that it won't start empty if that disk is missing. Back it up with `out/backup --from FOLDER --to NEW_FOLDER`, and never with cp.
- ADMIN_EMAIL and ADMIN_PASSWORD add the animator. Use an address that's yours, since its mail can reset the password. If no animator can sign in, a new address adds another.
- SMTP is the mail relay's HOST:PORT, and SMTP_LOGIN is user:password@HOST if it needs a login. MAIL_FROM is the sender's address, and SITE_URL is where a mail's links lead.
