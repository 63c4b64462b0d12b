# Reviews

## 2027-01-09, at e6d6d9d

I read the server, the shared code and the page, drove the page in simulated scenes and in Chromium, and called the built server. Apart from what's below, these showed no bug:
- Odd amounts ("1,000", "12,50", "$5", "1.005"), the edge of the 24-hour limits, and the longest words and reason at 360 px.
- Rewording with lost, late and repeated replies, a double click, a reload, and a decline while typing.
- Editing the shop: removing options and choices, a conflict, and a reload.
- Invitations that overlap, two animators removing each other at once, and a promoted or disabled client.
- On the built server: a stranger, a repeated call, 30 three-way races, a kill and restart, and a journal cut short.

### Bugs
Each starts from the suggested prices and Ann's order of the cheapest loop, $6 + $12 + $10 + $8 = $36, which the animator has taken.

Bugs 1 and 2 break this rule in NOTES.md: "If a commission moves on while its screen is open, the next press of a button that has been on that screen before is stopped… So nobody approves art or accepts a change that was swapped while they looked away." In each case the screen had redrawn with the new figures, but it showed no notice and stopped no press.

**1. A swap goes unnoticed if the person is away for over ten minutes, and makes another decision first.** It needs no network trouble.
- Input: The sketch is approved, and Ann asks "Give her a hat". The animator offers color at $1, and Ann's open screen shows a new total of $37. The animator marks motion done, and replaces the offer with sketch at $100. Eleven minutes later Ann presses "Approve motion", and then "Confirm offer".
- Right answer: The first press of "Confirm offer" is stopped and the total stays $36, as happens after nine minutes.
- What it did: It confirmed the new offer, and the total became **$454**.
- The same with a change: The sketch is done, and the animator's screen shows Ann's ask for Cel shaded. She withdraws it and asks for Three characters. Eleven minutes later the animator records a $5 payment, and presses "Accept change". It's accepted at once, for a total of $66.
- The same with art: The animator takes back the sketch and marks it done with another link. Eleven minutes later Ann rewords her waiting change, and presses "Approve sketch". It's approved at once.

**2. A swap goes unnoticed if the person sends a message during a short outage.**
- Input: Two stages are approved, and Ann's screen shows an offer of color at $1, for a total of $37. Her tab goes offline, and the animator replaces the offer with sketch at $100. She sends the message "Deal", and is back online 3 seconds later. After 20 seconds more she presses "Confirm offer".
- Right answer: That press is stopped and the total stays $36, as happens if she sends no message.
- What it did: It confirmed the new offer, and the total became **$454**. "Approve sketch" on swapped art, and the animator's "Accept change" on a swapped change, also go through at the first press.

**3. A client's text can turn the app's own prices backward.** This is minor, since the quote and the bill still read right.
- Input: With two stages done, Ann asks for "Give her a hat" followed by U+202E, the right-to-left override. The animator offers motion at $19.
- Right answer: The history shows an extra of $19 a stage and +$69. What a client types shouldn't change how the app's amounts read.
- What it did: In Chromium, the animator's entry reads "…hat(96$+) egats a 91$ fo artxe na htiw ,no noitom morf". Likewise, the name "Ann" followed by U+202E makes her $36 ticket on the board read "#1 · Ann63$ ·".

**4. A link is refused well under the length that the message gives.** This is trivial.
- Input: Mark a stage done with the link `https://a.example/` followed by 170 of 猫, which is 188 characters.
- Right answer: It's accepted, since the message allows up to 500 characters.
- What it did: It refused the link with that message. It accepts an ASCII link of 508 characters.

### Gaps, for the owner to decide
I tried each of these. Most look deliberate, but each could hurt someone.
- A client who cancels pays for a stage that was marked done seconds before, even with no link to any art. With the sketch approved and motion just marked done, Ann's bill is $18 and not $6.
- The animator can enable a client whom a guardian disabled, and the guardian isn't told. So a parent can't keep someone away. A guardian can undo the animator's disabling in the same way. NOTES.md names only the second.
- Five new accounts fill all five slots. The shop is still full 30 days later, until the animator declines them.
- A rewording that only adds a space to the reason ends the offer. This is the open question in NOTES.md.
- Thirty messages 50 minutes apart, over about a day, send just one mail. Fifty rewordings send the animator fifty.
- Words made only of invisible characters (U+200E, U+3164 or U+2800) pass as "not blank".

README.md also says that the app can't tell if the art behind a link is replaced. That happens outside the app, so I couldn't try it.

## 2027-01-09, at 15aeaf0

The code is the same as for the review above, so its four bugs are still open. I looked where it didn't, in simulated scenes and on the built server. Apart from what's below, these showed no bug:
- Data that two earlier releases saved (d99d5cf and 0287ee1), with waiting changes, an old quote and a cancel. The bills and the queue were the same after the upgrade, and the changes could be settled.
- A commission with the largest price list, 90 changes and 450 of the longest messages, and a shop with 300 clients and 1,500 orders. Each reply that I timed took under 30 ms.
- A swapped offer, followed by a double click, a double tap, a held Enter, Back, a restart or two days in a hidden tab. Each press was stopped.
- Sorting the ledger, a shop with no options, links that disguise their host with `@`, `\` or `%`, and rewording text that has tabs and blank lines.
- A guardian who is demoted with a screen open, another person signing in over an ended session, joining with an invited address, and a mail relay that's down for two days.

### Bugs
Each starts from the same $36 order as above. Bugs 1 and 2 break the same rule in NOTES.md as the first two above, by other routes, with no outage and no wait of ten minutes.

**1. After signing in again, no press is stopped for what changed while the screen was hidden.** A session ends 30 days after signing in, or when the password is changed on another device. The page then asks for the password, and brings back the same screen, with any form as it was left.
- Input: Two stages are approved, and Ann's screen shows an offer of color at $1, for a total of $37. Her session ends, and the animator replaces the offer with sketch at $100. She signs in at "Your session has ended", and presses "Confirm offer".
- Right answer: That press is stopped and the total stays $36, as happens if her session hasn't ended.
- What it did: The screen came back with the new figures and no notice, and the first press made the total **$454**. That happened for both ways of ending a session.
- The same with an offer: The animator has filled in color at $1 for "Give her a hat" when their session ends, and Ann rewords it to "Give her a castle". They sign in and press "Send offer", and the castle is offered at $1. NOTES.md says that this press is stopped, and that the animator is never held to words that they didn't see.
- The same with a quote: With the sketch approved, Ann picks Two characters, for +$18. Her session ends, and motion is marked done. She signs in, and her first press of "Confirm quote" confirms +$30.
- "Approve sketch" on swapped art, "Accept change" on a swapped change, and saving a rewording over a new offer also went through at the first press.

**2. "Confirm new quote" isn't stopped if it goes away and comes back at a higher price.** This is minor, since it takes a second device.
- Input: The sketch is done but not approved, and Ann confirms Two characters at +$18. The animator takes the sketch back, so her open screen shows "Confirm new quote" at +$12. The animator marks it done again, Ann approves it on another device, and the animator marks motion done. Back at the first screen, she presses "Confirm new quote".
- Right answer: That press is stopped, since the button has been on that screen before. It is stopped if the tab was hidden meanwhile.
- What it did: It confirmed +$30 at the first press.

**3. Looking at the other tab of "Ask for a change" erases what the client has typed.** This is minor.
- Input: Under "In your own words", type the words and a reason. Press "From the list" to check whether it's there, and then "In your own words" again.
- Right answer: The text is still there, or is quoted in a notice, as it is after a reload. A reason can be 2,000 characters.
- What it did: Both fields were empty, with no warning. The choices and the reason under "From the list" are lost in the same way.

### Gaps, for the owner to decide
I tried each of these.
- The 168 hours run even while the client is disabled. The animator disables Ann after she approves the sketch, marks motion done, and cancels a week later. Her bill is $18 and not $6, though she couldn't sign in and wasn't mailed. The history doesn't say that she was disabled.
- An invitation outlives the animator who sent it. A second animator invites another address of their own as an animator, and is then disabled. Four days later they accept it, and disable the first animator. People lists that invitation, but not who sent it.
- Starting the server with a different ADMIN_EMAIL adds another animator even when the first can sign in. README.md only says that it does so if none can.
- "Record a payment" isn't stopped for a payment that was recorded before its dialog opened. With $10 just recorded on another device, recording $10 makes $20 paid. The dialog does say what has been paid so far.
- A link's host is shown as it was typed. So anyone who orders can have the animator shown "References on drіve.google.com", with a Cyrillic і, which leads to another site.
- Searching the ledger for an amount as it's shown, such as "$36", finds nothing. "36" finds it.

## Since these reviews
All seven bugs above are fixed, and an invitation for a guardian or an animator now ends when an animator is removed. The owner has decided that the other gaps stay as they are.
