# Seed Store

A ledger for a native plant garden's seed store in Perth. The curator enters batches of seed, and volunteers record sprouting tests. The app charts each batch, shows which way it's heading, asks for a check after a doubtful result, halves the testing interval after a clear decline, and lists the tests that are due and the batches that have to be collected again. NOTES.md has its rules.

## Starting it
    ADMIN_EMAIL=you@example.com ADMIN_PASSWORD=choose-a-password stet run --watch

Open http://127.0.0.1:8081 and sign in with those, as the first curator. Invite volunteers on the People screen. Until mail is set up, their links are printed in the terminal. With no settings the server starts, but nobody can sign in. Any curator can demote or disable another.

That withdraws the unaccepted invitations that they were the last to send. Anyone who has already joined stays, so look over the People screen too. Invitations from before senders were saved have no known sender, and stay until someone withdraws them. Sending one again gives it a sender.

    stet test --scripts    # runs the tests, which need Node 22.15 or later, Python 3 and Chromium
    stet prove             # proves the claims
    stet accept            # records the saved types, after they change

## What a curator should watch for
The app judges a few seeds at a time, so it can be wrong either way.
- **False alarms are common.** Of 200 batches that stayed at 70% through ten yearly tests of 25 seeds, 69 ended with a halved interval, and 28 said "Collect again". Two good results in a row lift a decline.
- **A lasting fall can be missed.** Yearly counts of 18, 14, 13, 12, 12, 12 and 12 out of 25 go from 72% to 48%, and the list still says "No decline". Look at the chart too.
- **One lucky result can take over the schedule.** If 10 of 10 once sprouted with Heat, a dip in Smoke gets no check, and no Smoke test puts off the next unless it reaches 100%.
- **A pretreatment that was given up can condemn sound seed.** If it faded, the batch says "Collect again" however well the others do. Only more tests with it can end that, and the app won't suggest one.
- **A batch's last few spare seeds are still asked for,** even if they're too few to judge.

The ledger knows only what people enter, so the real packet can go below its reserve while the ledger says that it hasn't.
- **Leave a waiting test's seeds out of a recount.** The form lists those tests, and refuses a higher count until they're 7 days old, even if you really did find more seeds. It can't protect seeds that wait longer, those of a spoiled test, or those in a count that's no higher than the ledger's.
- **Any recount settles every earlier test.** Correcting or striking one out then moves no seeds, even if it hadn't yet taken them. If Ann records 25, you recount, and she then sows 40, the ledger is 15 too high until you recount again.
- **A test that's sown before a recount and recorded after it takes its seeds twice,** until the next recount.
- **If a test took more seeds than are spare, its correction is refused,** and says to ask you for a recount. Until then the ledger is too high, and others can still draw on it.

A few things can't be undone, or aren't what they seem.
- **A count that's entered on the wrong dish can't go back to growing.** It can only be changed, spoiled or struck out, and two replicates look alike on the first screen.
- **A corrected test and its result are in the name of whoever corrected it,** so the volunteer who sowed it can no longer change it. The struck-out entry keeps their name.
- **A collection site has no history.** Once it's changed or cleared, the old one is gone.
- **Some lookalike names get through,** such as a 0 for an O, a name that's wholly in Cyrillic, or any that was saved before names were checked.

## What's proved
These are about the ledger's figures, and not the seeds in the packet. "Where the proofs stop", below, has the gaps that they share.

Of every change that the server can make, including any that's added later:
- A batch's seeds received equal those stored plus those that its tests sowed, leaving out tests that were struck out.
- No test dips into the reserve, or draws on a retired batch, even if the same change strikes out another. The store makes changes one at a time, so that holds when two volunteers draw at once. A correction draws only its extra seeds, and none if the batch has been recounted since.
- No recount adds to the seeds stored while the batch has a growing test that was sown less than 7 days ago. That any other recount is accepted is only tested.
- A correction strikes out the one test that it takes the place of, and keeps its batch and its outcome.
- Each test keeps the usual test size that its batch had when it was first recorded, through any correction of the test or edit of the batch. One from an older release keeps the size that its batch had at the upgrade.
- No count is saved until 7 days after the day of sowing that was entered.
- No batch or test is deleted, what a test sowed is never rewritten, and one that's struck out stays so.
- Every change to a batch or a test adds to its history, which is only ever added to. What the new line says is only tested. A change of collection site adds no line.
- Nobody records a test or a result under someone else's account.
- Nobody is given a name that someone else has, though two people who already shared one keep it. Which names count as the same is only tested.
- Every new name, pretreatment and batch number passes the check for disguises. What that check refuses, such as invisible characters, is only tested. Other lookalikes can still pass, such as a 0 for an O, a name that's wholly in Cyrillic, or a Latin name with a letter from another alphabet. Names that were saved before the check stay as they are.
- A volunteer never changes a result that someone else entered, or strikes out a test that someone else sowed.
- A volunteer adds at most 2,000 lines of history in a day. Counting their lines is only tested.
- Only a curator enters, edits, recounts or retires a batch, sets its collection site, adds a pretreatment, or sets someone else's name.

Of recording a test:
- It's accepted just when its batch is in use and can spare the seeds, its pretreatment is listed, it's sown between the collection and today, no more sprouted than were sown, any count has waited its 7 days, and a volunteer is within the day's limit.
- It's saved with the seeds, pretreatment, day and result that were entered. So is a count that's accepted later.

Of correcting a test:
- It's accepted just when the person may strike the test out, its outcome is still the one that they saw, something differs, and it passes a new test's checks. Only the seeds that it draws have to be spare, and from a batch in use. After a recount it draws none, but can't take the seeds received over a billion.
- It's saved with the seeds, pretreatment, day and note that were entered.
- The seeds stored change by just the difference, or not at all if the batch has been recounted since the test was first recorded.
- It takes no seed from the reserve, and never gives back more than the difference.

Of what's worked out from a batch's saved tests:
- Each result adds up all the counted tests with one pretreatment on one day, and no others. A result is judged just when its seeds reach 10, the batch's usual test size, or the size that any test in it has kept. So a counted test with at least its kept size is always judged. The dips, the declines and the warnings about sprouting go by those results alone.
- A result is a decline just when it has clearly fallen from an earlier one with the same pretreatment, with no decline between them. Any other that's 10 points or more below such an earlier one is a dip, so no fall goes unmarked. Each is from the highest result that qualifies, and the latest of equals.
- A decline is lifted just when two later results in a row are above the one that it fell from, or less than 10 points below it.
- The interval is halved once for each day that has a decline that isn't lifted, down to a month.
- Only a clear fall within one pretreatment shortens an interval or has a batch called fading.
- A batch in use is called fading, barely sprouting or running out just when NOTES.md says. Fading goes by one pretreatment's results. A retired batch gets no warning.
- A batch that can be tested is usually due one interval after the last sowing that puts it off, or else from the day that it was entered. No other batch is due.
- A sowing puts off the next test just when it's growing or counted, it has enough seeds with its replicates, and its pretreatment has the batch's best result or shares it. Until a judged result reaches 10%, any pretreatment will do.
- A batch that can be tested needs a check just when NOTES.md says, and gets the earliest. It's then due 3 months after the dip's sowing, or on its usual date if that's sooner. So a check never makes a test due later.
- The server sends all of that to the batch's screen. It sends the first screen every batch's warnings, and every test that's due or coming up. For a check, it says so and gives the pretreatment.
- A batch's last result is the latest that's judged, and the best of that day. Its change is the lowest last step of the pretreatments that have or share its best result or its last, with ties settled as NOTES.md says. It has no change to show just when none of those has two judged results. So nothing hides a fall in the last step of a pretreatment with the best result, and seed that has never done worse with any one pretreatment is never said to be going down.
- The server sends the list every batch's change, its pretreatment and the day of its earlier result, retired or not. The list's other columns, such as the last result and the next test, are only tested, and so is the spreadsheet's change.

Of collection sites:
- Each query and mutation that a volunteer can call on the ledger gives the same reply or refusal, and saves the same rows, whatever the sites are and whichever batches have one. That covers the fifteen calls that src/privacy.stet lists. It says nothing of timing, or of a site that a curator types somewhere else, such as in a batch's notes.
- Saving a site changes no other table. The compiler checks that a site can be read only through the two calls in src/sites.stet, which take a curator. That covers code that's added later.

### Where the proofs stop
- They take Stet's store on trust, and its sign-in for who is calling and whether they're a curator. They say nothing of a call that panics.
- They take each test, recount, strike-out and correction at its word, and a recount changes the seeds received. So the real packet can go below its reserve while the ledger says that it hasn't. That can happen if a test took more than was recorded, or if a recount includes seeds that a test has yet to take, within the limits under "What a curator should watch for".
- Finding whether a batch has been recounted since a test is only tested. That decides whether a correction is a draw, and whether a correction or a strike-out moves any seeds.
- They end at the server's reply. Nothing about the page is proved.
- They share the code's figures in share/thresholds.stet, and its idea of today in Perth. Tests check those against figures that are written out.
- The rules about changes don't cover rows that another release saved. A new release checks only that the seeds in those add up.

## What's checked on every change
No more seeds sprout than were sown, and no two batches have the same number. The known sender of every open invitation is a curator who isn't disabled. The server refuses to save anything else.

## What's only tested
- That the first screen lists nothing that it shouldn't, its dishes, its totals and its order.
- The rest of the table of batches, its sorting and each batch's condition, the pretreatment that the form suggests, the spreadsheets, and all that the page shows, including the chart. So finding the mark for a test's row, as a dip, a decline or too few to judge, is only tested.
- Which of several equal results a fading batch is shown as falling from, which of two checks on one day goes first, and which of two equal results on one day is the last.
- That the list of batches needs no sideways scrolling on a phone, or in a window that's 1,024 pixels wide or more. That's tried with a long species, a long pretreatment and counts in the millions, and a batch number of 18 characters can still widen it.
- That an allowed change of result, strike-out or curator's change is accepted and saved as it was asked for, and the checks on a batch's day of collection, a number that only looks like another, and a new pretreatment's name.
- That the ledger never has more seeds than the real packet, through mistaken entries, recounts, corrections and strike-outs. That leaves out the two cases under "Where the proofs stop".
- That a test is saved once through races, lost replies and crashes, and a correction through races and lost replies. The simulated races try only about ten orders each, and two real races run on the built server.
- That each invitation's sender is saved, and that its link stops working once it's withdrawn.
- That visitors see nothing, that only a curator invites or disables people, and that volunteers can't learn email addresses, read what was taken out of a batch's notes, or use the curators' calls.
- A store of 1,000 batches and 8,000 tests, on the built server.

src/ledger.tests also compares the server with a plain ledger, after each step of long random runs.

## Finding your way
- src/ is the server. Start with records.stet for the data, state.stet and store_rules.stet for its rules, and access.stet for who may do what. outlook.stet has the schedule, the warnings and the change, and privacy.stet the proofs about sites.
- share/ is used by both sides. viability.stet finds dips and declines, and thresholds.stet has the figures that a curator might want changed.
- site/ is the page. It uses Stet's look, data table, dialogs, menus, tabs, toasts and tooltips. Stet has no chart, so that's drawn here. Pretreatments are in a plain select and not a combobox, since the list is short and nothing else may be typed.

proofs/found/ has the proofs that took a long search. `stet prove` writes it, and it's committed.

## Putting it online
Stet's pages are experimental, and `stet doc KNOWN.pages` lists their known bugs.

For a hosting service, run `stet release --verify --target x86_64-linux-gnu` and then `stet deploy docker`, which adds a Dockerfile and out/backup. Ship everything in out/, and give it these settings. `stet doc DEPLOY BACKUPS` has the rest.
- HOST=0.0.0.0 serves other machines, and PORT is 8080 by default. HOSTS lists the names that people call it by, separated by commas, such as notes.example.com or a router's nas.lan or nas.fritz.box. The server refuses any other, apart from an address or a local name such as localhost.
- STET_BEHIND_PROXY=https says that a proxy in front of it handles TLS. With no proxy, as on a local network, set it to `none`. Passwords and cookies then travel unencrypted.
- DATA is the folder that it saves in, which has to be on a disk that lasts. After the first start, set DATA_THERE=1, so that it won't start empty if that disk is missing. Back it up with `out/backup --from FOLDER --to NEW_FOLDER`, and never with cp.
- ADMIN_EMAIL and ADMIN_PASSWORD add a curator. Use an address that's yours, since its mail can reset the password. If no curator can sign in, a new address adds another.
- SMTP is the mail relay's HOST:PORT, and SMTP_LOGIN is user:password@HOST if it needs a login. MAIL_FROM is the sender's address, and SITE_URL is where a mail's links lead.
