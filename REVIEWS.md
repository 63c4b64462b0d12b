# Reviews

## 2027-01-09, at e6d6d9d

I read the server, the shared code and the page, drove the page in simulated scenes and in Chromium, and called the built server. Apart from what's below, these showed no bug:
- Odd amounts ("1,000", "12,50", "$5", "1.005"), the edge of the 24-hour limits, and the longest words and reason at 360 px.
- Rewording with lost, late and repeated replies, a double click, a reload, and a decline while typing.
- Editing the shop: removing options and choices, a conflict, and a reload.
- Invitations that overlap, two animators removing each other at once, and a promoted or disabled client.
- On the built server: a stranger, a repeated call, 30 three-way races, a kill and restart, and a journal cut short.

### Bugs
Each starts from the suggested prices and Ann's order of the cheapest loop, $6 + $12 + $10 + $8 = $36, which the animator has taken.

Bugs 1 and 2 break this rule in NOTES.md: "If a commission moves on while its screen is open, the next press of a button that has been on that screen before is stopped… So nobody approves art or accepts a change that was swapped while they looked away." In each case the screen had redrawn with the new figures, but it showed no notice and stopped no press.

**1. A swap goes unnoticed if the person is away for over ten minutes, and makes another decision first.** It needs no network trouble.
- Input: The sketch is approved, and Ann asks "Give her a hat". The animator offers color at $1, and Ann's open screen shows a new total of $37. The animator marks motion done, and replaces the offer with sketch at $100. Eleven minutes later Ann presses "Approve motion", and then "Confirm offer".
- Right answer: The first press of "Confirm offer" is stopped and the total stays $36, as happens after nine minutes.
- What it did: It confirmed the new offer, and the total became **$454**.
- The same with a change: The sketch is done, and the animator's screen shows Ann's ask for Cel shaded. She withdraws it and asks for Three characters. Eleven minutes later the animator records a $5 payment, and presses "Accept change". It's accepted at once, for a total of $66.
- The same with art: The animator takes back the sketch and marks it done with another link. Eleven minutes later Ann rewords her waiting change, and presses "Approve sketch". It's approved at once.

**2. A swap goes unnoticed if the person sends a message during a short outage.**
- Input: Two stages are approved, and Ann's screen shows an offer of color at $1, for a total of $37. Her tab goes offline, and the animator replaces the offer with sketch at $100. She sends the message "Deal", and is back online 3 seconds later. After 20 seconds more she presses "Confirm offer".
- Right answer: That press is stopped and the total stays $36, as happens if she sends no message.
- What it did: It confirmed the new offer, and the total became **$454**. "Approve sketch" on swapped art, and the animator's "Accept change" on a swapped change, also go through at the first press.

**3. A client's text can turn the app's own prices backward.** This is minor, since the quote and the bill still read right.
- Input: With two stages done, Ann asks for "Give her a hat" followed by U+202E, the right-to-left override. The animator offers motion at $19.
- Right answer: The history shows an extra of $19 a stage and +$69. What a client types shouldn't change how the app's amounts read.
- What it did: In Chromium, the animator's entry reads "…hat(96$+) egats a 91$ fo artxe na htiw ,no noitom morf". Likewise, the name "Ann" followed by U+202E makes her $36 ticket on the board read "#1 · Ann63$ ·".

**4. A link is refused well under the length that the message gives.** This is trivial.
- Input: Mark a stage done with the link `https://a.example/` followed by 170 of 猫, which is 188 characters.
- Right answer: It's accepted, since the message allows up to 500 characters.
- What it did: It refused the link with that message. It accepts an ASCII link of 508 characters.

### Gaps, for the owner to decide
I tried each of these. Most look deliberate, but each could hurt someone.
- A client who cancels pays for a stage that was marked done seconds before, even with no link to any art. With the sketch approved and motion just marked done, Ann's bill is $18 and not $6.
- The animator can enable a client whom a guardian disabled, and the guardian isn't told. So a parent can't keep someone away. A guardian can undo the animator's disabling in the same way. NOTES.md names only the second.
- Five new accounts fill all five slots. The shop is still full 30 days later, until the animator declines them.
- A rewording that only adds a space to the reason ends the offer. This is the open question in NOTES.md.
- Thirty messages 50 minutes apart, over about a day, send just one mail. Fifty rewordings send the animator fifty.
- Words made only of invisible characters (U+200E, U+3164 or U+2800) pass as "not blank".

README.md also says that the app can't tell if the art behind a link is replaced. That happens outside the app, so I couldn't try it.
