# Retake

A young animator's commission queue, which prices a client's change of mind by how much finished work it would undo.

Clients order a short loop, and approve its sketch, motion, clean lines and color as the animator marks each one done. When they want a change, they see which stages would reopen and what that adds, and the animator accepts or declines. There's also a board of the queue, a ledger, messages, and mail when the other side acts. NOTES.md has the rules, and the questions that the brief left open.

## Trying it
You need Node 22.15 or later.

    ADMIN_EMAIL=you@example.com ADMIN_PASSWORD=… stet run --watch

Open http://127.0.0.1:8081, sign in as the animator, and open your shop under Shop. Then create a client's account in a private window. `stet run` prints the mail, including the code to join. The server starts with no settings too, but then has no animator, so the shop stays closed.

Anyone can join as a client. Under People, the animator can add a *guardian*, such as a parent, who can read everything and disable clients. A second animator can demote or disable the first.

## What's proved
`stet prove` shows these for every input. It trusts Stet's store and accounts.

**Prices** (share/quotes.stet and src/commission.stet)
- A change's redo charge is the price of each finished stage from the one that it affects onward, once each. It's never more than all the finished work, and it's nothing before a stage is done.
- Accepting a change reopens just those stages, moves the total by exactly the quoted amount, and leaves the animator with all that they'd earned.
- A declined or canceled commission costs just the work that was finished.

These take each stage's price as given. Adding that up from the price list is only tested.

**Every mutation** (`State.rules` in src/state.stet, which also checks them on every save)
- A loop only changes when the animator accepts a quote that the client confirmed, and only if the same number of stages is finished as when they confirmed it.
- An order is only saved while the shop is open and has a free slot, and only at the shop's prices. Its own price list never changes after that.
- Only the animator changes the shop, answers an order, marks a stage done or records a payment. Only the client approves a stage, and only once it's done. A stranger or a guardian can't change a commission.
- A declined or canceled commission is never reopened.
- Every change to a commission adds to its history, and no entry is edited or removed. That the entry describes the change is only tested.

**Privacy.** Apart from the rules and the store's index, one function can look inside a saved commission or its history. It opens them only for their client, the animator and guardians.

## What's only tested
- That each person *can* do what they should. src/actions.tests has four people try every action, and compares the refusals and the total with a plain model.
- That no reply gives away another client's commission. Everyone can see how many slots are free, and a client sees their place in the queue.
- Races, lost replies, crashes and out-of-date screens, including a stage that's finished while a quote is showing.
- Messages, mail, the limits on ordering, and the amounts of payments.
- All of the page. Its tests read back the quotes, the bill, the board and the ledger.

Run the tests with `stet test`, and add `--scripts` to open the built app in Chromium too.

## Finding your way
- share/ has the prices and quotes, which the page and the server both use. Start at quotes.stet.
- src/ is the server. commission.stet is the data, actions.stet says who may do what and when, access.stet hands out the rows, and commission_rules.stet has what every change must obey.
- site/src/ is the page, with a file for each screen.

The ledger uses Stet's extra/data_table. Bills and quotes are short lists of labels and amounts with nothing to sort, so they don't. The board doesn't use extra/sortable, since a commission only moves when its client approves a stage, and the queue is first come, first served.

## Putting it online
Stet's pages are experimental.

For a hosting service, run `stet release --verify --target x86_64-linux-gnu` and then `stet deploy docker`, which adds a Dockerfile and out/backup. Ship everything in out/, and give it these settings. `stet doc DEPLOY BACKUPS` has the rest.
- HOST=0.0.0.0 serves other machines, and PORT is 8080 by default. HOSTS lists the names that people call it by, separated by commas, such as notes.example.com or a router's nas.lan or nas.fritz.box. The server refuses any other, apart from an address or a local name such as localhost.
- STET_BEHIND_PROXY=https says that a proxy in front of it handles TLS. With no proxy, as on a local network, set it to `none`. Passwords and cookies then travel unencrypted.
- DATA is the folder that it saves in, which has to be on a disk that lasts. After the first start, set DATA_THERE=1, so that it won't start empty if that disk is missing. Back it up with `out/backup --from FOLDER --to NEW_FOLDER`, and never with cp.
- ADMIN_EMAIL and ADMIN_PASSWORD add the animator. Use an address that's yours, since its mail can reset the password. If no animator can sign in, a new address adds another.
- SMTP is the mail relay's HOST:PORT, and SMTP_LOGIN is user:password@HOST if it needs a login. MAIL_FROM is the sender's address, and SITE_URL is where a mail's links lead.
