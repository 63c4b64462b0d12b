# Retake

Retake is a web app for a young animator who draws short loops on commission. It keeps the queue of orders, and when a client changes their mind, it prices the change by how much finished work it would undo.

A client orders a loop by picking options, such as its length. Each option is settled at one of four stages (sketch, motion, clean lines or color), and a choice's extra is added to that stage and to each later one. The animator marks each stage done, and the client approves it. The art is shared elsewhere, and money changes hands elsewhere too.

A client who wants a change first sees a quote, which has two parts. The *redo charge* pays for the finished stages that have to be drawn again, and the *price difference* makes the loop cost what it would have if it had been ordered that way. The client confirms the quote, and the animator accepts or declines. A change that isn't on the price list is asked for in the client's own words. It has no price until the animator makes an *offer*, which the client can then confirm.

NOTES.md has the rest of the rules.

## Trying it
You need Stet, and Node 22.15 or later. Start the server from this folder:

    ADMIN_EMAIL=kit@example.com ADMIN_PASSWORD=draw-a-hopping-cat stet run --watch

You'll play both Kit, the animator, and Ann, a client. No mail is really sent, and the terminal prints it instead.

1. Open http://127.0.0.1:8081, and sign in as Kit with that address and password. A new shop is closed, and has suggested prices. Go to **Shop**, turn on **Open for orders**, and press **Save shop**.
2. Open the same address in a private window, and press **Create an account**. Enter ann@example.com, the name Ann and the password watch-my-cat-hop, and press **Join**. Copy the code from the mail in the terminal, and press **Join** again.
3. As Ann, press **Order a loop**, and leave the choices as they are. The stages cost $6, $12, $10 and $8, so the total is **$36**. Name the loop, say what should happen in it, and press **Place order**.
4. As Kit, go to **Queue** and open the order. Press **Take it on**, and then **Mark sketch done**.
5. As Ann, press **Approve sketch** and then **Ask for a change**, and pick **Two** under Characters. The quote has +$6 to redo the sketch and a price difference of +$12, so it adds **$18**. Press **Confirm quote**.
6. As Kit, press **Accept change**. The sketch is in progress again. The bill now has $9, $15, $13 and $11 for the stages and $6 for the redo, for a total of **$54**.

Ctrl+C stops the server. What you did is kept in the folder data/, so remove that to start over.

## Accounts
Anyone can join as a client. Under People, the animator can add a *guardian*, such as a parent, who can read everything and disable clients. They can also add a second animator, who can demote or disable the first.

Disabling or demoting an animator ends every waiting invitation for a guardian or an animator, whoever sent it. It doesn't end invitations for clients, or touch an account that has already accepted one, even if that animator invited it. So after removing an animator, look through People for accounts that you don't know. Do the same for invitations if you removed one under an earlier release, which left them waiting.

## What's proved
`stet prove` shows that these hold for every input, whenever the code finishes. It trusts Stet's own storage and accounts.

The code that works out amounts gets these right:
- A loop costs its base prices plus the extras of its choices and of its changes in words.
- A redo charge is what each finished stage cost, from the earliest that the change affects onward, once each. It never includes a stage that isn't done.
- Making a change reopens just the stages that were charged for, and moves the total by exactly the quoted amount.
- A declined or canceled commission is billed only for work that was finished.

No request can store anything that breaks these rules, though the proofs don't cover what an earlier release stored:
- A loop only changes by a quote that the client confirmed and the animator accepted or offered, and only while as many stages are finished as that quote says.
- Rewording a change ends any offer, and leaves the loop, its stages and its total alone.
- Only a client can order, and only from an open shop at its prices. That commission's price list then never changes.
- Only the animator changes the shop, answers an order, marks a stage done, makes an offer or records a payment. Only the client approves a stage or asks for a change. Nobody else can change a commission.
- An approved stage keeps its link, unless an agreed change reopens it. Retake can't tell if the art behind a link is replaced.
- The animator's cancel only bills an unapproved stage if it was marked done at least 168 hours before. A canceled commission stays canceled, at the same total.
- Whatever is done to a commission adds a true entry to its history, and no entry is ever edited or removed.

It's also proved that a client who asks for someone else's commission, or for its history, gets the same reply as if it didn't exist.

## What's only tested
- People can do what they're allowed to, and what they sent is what's stored. The tests compare the server with a separate, plain model of the rules, and try lost replies, crashes, and people acting at the same moment.
- The page shows the right amounts and text, fits on a phone, and stops a press if a price, a change or the art was swapped while it was open. Nothing about the page is proved.
- Lists, mail and the log give away nothing of another client's commission, and the right people are mailed.
- Slots are counted correctly, and the limits on orders, messages and changes are enforced.
- Only the right people can give or take away a role, which the proofs above rely on, and invitations end when they should.
- Nobody gets ahead of someone who is in the queue. The server also checks this whenever it stores a commission.

Run the tests with `stet test`, which needs Chromium. Add `--scripts` to open the built app in it too.

## Finding your way
- share/ has the prices and quotes, which the page and the server both use. Start at quotes.stet. The code calls a change in the client's own words a *wish*.
- src/ is the server. commission.stet is the data, actions.stet says who may do what and when, allowances.stet says how often, and access.stet hands out the rows. state.stet lists the rules for what's stored, and commission_rules.stet and history_rules.stet spell them out.
- site/src/ is the page, with a file for each screen, card and shared part.

The page doesn't use Stet's `calls.deciding_on`, which forgets a swap after ten minutes, a save or a sign-in. site/src/watches.stet takes its place. The ledger uses Stet's extra/data_table, and the change screen uses its tabs. Bills and quotes are short lists of labels and amounts with nothing to sort, so they don't. The board doesn't use extra/sortable, since a commission only moves when its client approves a stage, and the queue is first come, first served.

## Putting it online
Stet's pages are experimental.

For a hosting service, run `stet release --verify --target x86_64-linux-gnu` and then `stet deploy docker`, which adds a Dockerfile and out/backup. Ship everything in out/, and give it these settings. `stet doc DEPLOY BACKUPS` has the rest.
- HOST=0.0.0.0 serves other machines, and PORT is 8080 by default. HOSTS lists the names that people call it by, separated by commas, such as notes.example.com or a router's nas.lan or nas.fritz.box. The server refuses any other, apart from an address or a local name such as localhost.
- STET_BEHIND_PROXY=https says that a proxy in front of it handles TLS. With no proxy, as on a local network, set it to `none`. Passwords and cookies then travel unencrypted.
- DATA is the folder that it saves in, which has to be on a disk that lasts. After the first start, set DATA_THERE=1, so that it won't start empty if that disk is missing. Back it up with `out/backup --from FOLDER --to NEW_FOLDER`, and never with cp.
- ADMIN_EMAIL and ADMIN_PASSWORD add the animator, without whom the shop stays closed. Use an address that's yours, since its mail can reset the password. A new ADMIN_EMAIL always adds an animator, even when another can sign in. An address that already has an account adds nobody.
- SMTP is the mail relay's HOST:PORT, and SMTP_LOGIN is user:password@HOST if it needs a login. MAIL_FROM is the sender's address, and SITE_URL is where a mail's links lead.
