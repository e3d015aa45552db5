# Seed Store

Stored seed slowly loses its ability to sprout, and every test of it uses some up. This web app keeps the ledger for a native plant garden's seed store in Perth. The curator enters each batch of seed, and volunteers record sprouting tests. The app charts the results, tests a batch twice as often after a decline, and lists the tests that are due and the batches to collect again. It never lets a test take the reserve that's kept for regrowing.

## Try it
Start the app from this folder.

    ADMIN_EMAIL=you@example.com ADMIN_PASSWORD=choose-a-password stet run --watch

1. When it says "Open http://127.0.0.1:8081", go there and sign in with that email and password. You're the first curator.
2. Press **Enter a batch**. Type Anigozanthos manglesii for the species, 15 January 2024 for the day it was collected, 500 for the seeds received and 100 for the reserve. Press **Save batch**. The batch's screen says "It's tested every 12 months."
3. Press **Record a test**. Leave the seeds sown at 25, set the day to 1 March 2025, choose Smoke, and type 23 for Sprouted. Press **Save test**.
4. Record a second test in the same way, sown on 1 March 2026, with 12 sprouted.

The chart now falls from 92% to 48%, and the screen says "It's tested every 6 months, down from 12 because it has declined." The next test is due on 1 September 2026, and the fall is so steep that it also says "Collect this seed again". What you entered is saved in data/, so delete that folder to start afresh.

In daily use, the Today screen lists the work that's waiting. A volunteer records a test before opening the packet, leaves Sprouted blank, and enters the count about four weeks later. The Guide screen explains how results are judged, and NOTES.md has the exact rules.

Invite volunteers on the People screen. Until mail is set up, their links are printed in the terminal. Any curator can demote or disable another, which withdraws the unaccepted invitations that they were the last to send. People who have already joined stay, and so do old invitations that show no sender, so look over that screen afterwards.

## What a curator should watch for
The app judges a few seeds at a time, so it can be wrong either way.
- **False alarms are common.** Of 200 batches that stayed at 70% through ten yearly tests of 25 seeds, 69 ended with a halved interval, and 28 said "Collect again". Two good results in a row lift a decline.
- **A lasting fall can be missed.** Yearly counts of 18, 14, 13, 12, 12, 12 and 12 out of 25 go from 72% to 48%, and the list still says "No decline". Look at the chart too.
- **One lucky result can take over the schedule.** If 10 of 10 once sprouted with Heat, a dip in Smoke gets no check, and no Smoke test puts off the next unless it reaches 100%.
- **A pretreatment that was given up can condemn sound seed.** If it faded, the batch says "Collect again" however well the others do. Only more tests with it can end that, and the app won't suggest one.
- **A batch's last few spare seeds are still asked for,** even if they're too few to judge.

The ledger knows only what people enter, so the real packet can go below its reserve while the ledger says that it hasn't.
- **Leave a waiting test's seeds out of a recount.** The form lists those tests, and refuses a higher count until they're 7 days old, even if you really did find more seeds. It can't protect seeds that wait longer, those of a spoiled test, or those in a count that's no higher than the ledger's.
- **Any recount settles every earlier test.** Correcting or striking one out then moves no seeds, even if it hadn't yet taken them. If Ann records 25, you recount, and she then sows 40, the ledger is 15 too high until you recount again.
- **A test that's sown before a recount and recorded after it takes its seeds twice,** until the next recount.
- **If a test took more seeds than are spare, its correction is refused,** and says to ask you for a recount. Until then the ledger is too high, and others can still draw on it.

A few things can't be undone, or aren't what they seem.
- **A count that's entered on the wrong dish can't go back to growing.** It can only be changed, spoiled or struck out, and two replicates look alike on the first screen.
- **A corrected test and its result are in the name of whoever corrected it,** so the volunteer who sowed it can no longer change it. The struck-out entry keeps their name.
- **A collection site has no history.** Once it's changed or cleared, the old one is gone.
- **Some lookalike names get through,** such as a 0 for an O, a name that's wholly in Cyrillic, or any that was saved before names were checked.

## What's proved
A proof covers every possible input, and a test covers only those that were tried. SPEC.md's three rules are proved.
1. **Tests with different pretreatments are never compared as evidence of decline.** Only a clear fall within one pretreatment shortens an interval or has a batch called fading.
2. **The seeds received always equal those stored plus those tested.** Tests that were struck out don't count as tested.
3. **No test dips into the reserve, even when two volunteers draw at once.** The proof covers each change, and Stet's store makes them one at a time. It includes the extra seeds that a correction draws.

These are proved of every change that the server can make, including any that's added later.
- No retired batch is drawn on, and no count is saved in a test's first 7 days. No recount adds seeds while a growing test is under 7 days old.
- No batch or test is deleted, what a test sowed is never rewritten, and a strike-out is final. A correction replaces one test and keeps its outcome, and each test keeps the usual size that it was first recorded under.
- Every change to a batch or a test adds to its history, which is never edited.
- Nobody records a test or a result under someone else's account, or is given a name that's taken. Every new name, pretreatment and batch number passes the check for disguises.
- Only a curator manages batches, collection sites and pretreatments, renames someone else, changes someone else's result or strikes out someone else's test. A volunteer adds at most 2,000 lines of history in a day.

These are proved of the server's calls, and of what it works out from a batch's tests.
- A new test or a correction is accepted just when the rules allow it. Those and counts are saved as they were entered, and a correction moves only the difference in seeds, or none after a recount.
- The results that are judged, their dips, declines and recoveries, and each batch's interval, check, due date, warnings, last result and change all follow NOTES.md.
- A batch's screen is sent its own results, schedule and warnings. The Today screen is sent every warning and every test that's due or coming up, and the list is sent every batch's change.
- Only two calls can read a collection site, and both are for curators. The fifteen calls that a volunteer can make on the ledger answer and save the same whatever the sites are. That says nothing of timing, or of a site that's typed into a batch's notes.

The proofs are about the ledger's figures, and end at the server's reply. They trust Stet's store and sign-in, and say nothing of a call that crashes. Of data that another release saved, a new release checks only that the seeds add up.

Four rules are checked each time, and not proved. No more seeds sprout than were sown, no two batches have the same number, an open invitation's known sender is still a curator, and a starting name such as "Curator 2" is no disguise.

## What's only tested
- All that the page shows is only tested, including the chart and the mark beside each test, and so are the spreadsheets. The list is tested to fit a phone and a laptop, though a very long batch number can still widen it.
- Apart from the change, the list's columns are only tested. So are the suggested pretreatment, and the Today screen's dishes, totals and order, and that it lists nothing extra. So is how a tie is settled for a fading batch's earlier result, for two checks on one day, and for the last result.
- The proofs rely on some helpers that are only tested. Those find whether a batch has been recounted since a test, count a volunteer's lines, say which names are alike or disguised, and give the day in Perth. The figures in share/thresholds.stet are only tested too.
- Tests show that the other allowed changes, such as a recount or an edit, are accepted and saved, and that each line of history says the right thing.
- Tests show that visitors see nothing, that only curators manage people or see email addresses and old notes, and that a withdrawn invitation's link is dead.
- Tests show that a sowing is saved once through races, lost replies and crashes, though each simulated race tries only about ten orders. Long random runs compare the server with a plain ledger and with a real packet, and a script fills the built server with 1,000 batches and 8,000 tests.

## Working on the code
    stet test --scripts    # runs the tests, which need Node 22.15 or later, Python 3 and Chromium
    stet prove             # proves the claims, and keeps the slow proofs in proofs/found/ to commit
    stet accept            # records the saved types, after they change

- src/ is the server. Start with records.stet for the data, state.stet and store_rules.stet for its rules, and access.stet for who may do what. privacy.stet has the proofs about sites.
- src/outlook.stet works out what a batch's tests say, with judging.stet, schedule.stet, checks.stet and warnings.stet. change.stet says which way it's heading, and best_result.stet finds its best result.
- share/ is used by both sides. viability.stet finds dips and declines, and thresholds.stet has the figures that a curator might want changed.
- site/ is the page. It uses Stet's look, data table, dialogs, menus, tabs, toasts and tooltips. Stet has no chart, so that's drawn here. Pretreatments are in a plain select and not a combobox, since the list is short and nothing else may be typed.
- A file's tests are beside it, in a .tests file of the same name. Corrections, recounts, declines and invitations span several files, and each has its own.

## Putting it online
Stet's pages are experimental. `stet doc KNOWN.pages` lists their known bugs, and `stet doc DEPLOY BACKUPS` covers hosting and backups. Some copies of Stet leave those guides out, so you may need Stet's full download. The copy that built this app couldn't make out/backup either, so backups are untried. Try restoring one before you rely on it.

For a hosting service, run `stet release --verify --target x86_64-linux-gnu` and then `stet deploy docker`, which adds a Dockerfile and out/backup. Ship everything in out/, and give it these settings.
- HOST=0.0.0.0 serves other machines, and PORT is 8080 by default. HOSTS lists the names that people call it by, separated by commas, such as notes.example.com or a router's nas.lan or nas.fritz.box. The server refuses any other, apart from an address or a local name such as localhost.
- STET_BEHIND_PROXY=https says that a proxy in front of it handles TLS. With no proxy, as on a local network, set it to `none`. Passwords and cookies then travel unencrypted.
- DATA is the folder that it saves in, which has to be on a disk that lasts. After the first start, set DATA_THERE=1, so that it won't start empty if that disk is missing. Back it up with `out/backup --from FOLDER --to NEW_FOLDER`, and never with cp.
- ADMIN_EMAIL and ADMIN_PASSWORD add a curator, and without them nobody can sign in to a new store. Use an address that's yours, since its mail can reset the password. If no curator can sign in, a new address adds another.
- SMTP is the mail relay's HOST:PORT, and SMTP_LOGIN is user:password@HOST if it needs a login. MAIL_FROM is the sender's address, and SITE_URL is where a mail's links lead.
