# Reviews

## 9 January 2027, of b7b059f
On the built server, I tried a visitor and a volunteer on calls that aren't theirs, a repeated save, 40 draws racing for the last spare seeds, two curators demoting each other at once, a kill and restart, a second server on the same data, and a journal cut short. I also tried a billion seeds, the year 1, 6,000 results in one batch, a volunteer's daily limit, and formulas in the spreadsheets. On the page, I tried forms left open for days, typing for one batch and then opening another, lost replies, Back after a save, a curator demoted with a site open, odd names, sorting and searching, and widths from 390 to 1,280 pixels. All of that held, apart from what follows.

### Bugs
1. **A recount frees seeds that were set aside for a test, so the next test takes the reserve.**
   - **Input:** A batch has 125 seeds and a reserve of 100. Ann records a test of 25 before she opens the packet, as the guide tells her to. Before she gets to it, the curator counts the packet and saves a recount of 125. Bo then records a test of 25.
   - **Right:** Bo is refused, or at least someone is warned that Ann's seeds may still be in the packet. SPEC.md says that no test may dip into the reserve, and the guide says that recording first "sets the seeds aside for you". README.md said that the ledger never has more seeds than the packet "unless a test took more than was recorded", and none did. NOTES.md has only the opposite order, of a test that's sown before a recount and recorded after it.
   - **What it did:** The recount form didn't mention Ann's test. The batch then read "125 stored + 25 tested = 150 received", and Bo was told "25 seeds can be spared". His test was saved, leaving "100 stored" and "In reserve 100". Once both have sown, the packet has 75, and nothing says so.

2. **A volunteer can record tests as "Curator", or under no name, by using invisible characters.**
   - **Input:** The curator's name is `Curator`. On the account screen, three volunteers save these names, and each records a test: `\u{202e}rotaruC\u{202c}` (a right-to-left override), `Curator\u{2800}` (a blank braille cell), and `\u{200e}` alone.
   - **Right:** All three are refused. NOTES.md says that nobody records a test in someone else's name, and that no two people have the same name, "whatever their capitals, extra spaces or invisible characters". A name of only spaces is refused already.
   - **What it did:** Each got "Your name has been saved." In Chromium, the table of tests shows the first two as "Curator", just like the curator's own. The first's history reads "Curator counted 17 of 20…", and the second's differs only by a wider gap. The third's tests and history show no name at all.

### For the owner to decide
These follow README.md and NOTES.md, but could hurt. I saw each one. Tests are of 25 seeds and Smoke, unless it says otherwise.

1. **Sound seed is often said to decline.** README.md says "sometimes". I gave 500 batches ten yearly tests each, with every seed having an unchanging 70% chance. At the end, 180 had a halved interval, and 62 said "Collect again".
2. **A lasting fall can stay "No decline".** Yearly counts of 18, 14, 13, 12, 12, 12 and 12 go from 72% to 48%, and make six dips in a row. The list says "No decline" and "No change", with no check, halving or warning, since at most two low results are added together.
3. **A refused correction leaves the reserve open.** With 150 seeds and a reserve of 100, Ann records 25 but sows 60. Her correction is refused, and nothing about it is saved. Until she reaches a curator, Bo can draw 25 more, which leaves 65 in the packet and 100 in the ledger.
4. **A test that's recorded late takes its seeds twice.** Of 200 seeds, 25 are sown, the curator counts 175, and then the test is recorded. The ledger has 150 stored and 175 received. With a reserve of 100, it wrongly says "Collect again".
5. **Change can hide a fall.** After 96% and then 68%, it's "Down 28 points". One Untreated result turns that into a dash, which sorts last. That's the open question in NOTES.md. A tie can do it too. If Smoke goes from 96% to 76%, and Heat from 52% to 76% on the same days, it's "Down 20 points" or "Up 24 points", by which test was entered first. NOTES.md has no rule for that tie.
6. **A name with a Cyrillic а passes for another's.** A volunteer can be `Cur\u{430}tor`, which has the same effect as bug 2.
7. **A collection site can be wiped with no trace.** Saving a blank one leaves no line in the history, and the old one can't be got back.
8. **An 18-character batch number makes the list scroll sideways at 1,024 pixels.** With `KPBG-20240115-0042`, "Next test" is cut off. It fits at 1,280.

## 9 January 2027, a second look, of 72b67dc
The code hasn't changed since the review above, so its two bugs still stand. I looked where it didn't.

On the built server, I tried inviting an address that's taken, links that were withdrawn or disabled, an invitation sent while the mail relay was down and then a restart, and an ADMIN_EMAIL that a member already has. I also opened a store that cdec8bf had saved, and gave one batch 2,000 growing tests with the longest notes. In Chromium, I tried odd ways of typing a number, odd pretreatment names, reloading a half-filled form and then opening another, Back with a question open, bad addresses, and far time zones. I tried two curators editing one batch or site, signing out on a shared computer, a session that ends inside a form, and changing a test whose save had gone unanswered for 45 seconds. Over 123 random changes, three screens that were left open matched fresh ones at each of 40 checks, chart included. I couldn't try a backup, since this copy of Stet can't make out/backup.

### Bugs
I found no new one that changes an answer or loses data. One line of NOTES.md says too much: a batch number such as `1234` gets no ' in a spreadsheet, though it has a digit. That does no harm, and `007`, `1e5` and `2027-001` do get one.

### For the owner to decide
None of these breaks a written rule, but each could hurt, and I saw each one. Tests are of 25 seeds and Smoke, unless it says otherwise.

1. **Raising the usual test size can wipe a dead batch's warnings.** A batch with a usual test of 8 gave 8, 7, 2 and 0 of 8 in four years. It said "Collect again", as fading and barely sprouting. The curator changed "Seeds in a test" to 10. It then said "No result yet", with no chart, warning or halving, though it was due at once. The form doesn't say that the figure applies to past results.
2. **One lucky result with another pretreatment cancels a check.** Yearly counts of 23, 23 and 18, up to December 2026, give "Needs a check". Then 10 of 10 with Heat is entered, from March 2021. The batch now says "No decline", and is "4 years overdue" to repeat Heat, a month after its last test. No Smoke test can put that off unless it reaches 100%.
3. **A pretreatment that was given up can condemn sound seed.** Untreated gave 10 in 2020 and 1 in 2021. Smoke then gave 24 in each of the next five years. The batch still says "Collect again", with a halved interval and a last result of 96%. Only more Untreated tests can end that, and the app never suggests one.
4. **The app asks for the last spare seeds, for a test that it won't judge.** A batch with 7 spare seeds is listed as overdue, and "Record a test" fills in 7, with no word that 10 are needed. When 1 sprouted, it was "Too few to judge", and the last result stayed at 88%, with nothing left to test.
5. **A count that's entered on the wrong dish can't be taken back.** Ann sows two replicates, with the notes "tray 1" and "tray 2". The first screen and the result form show neither note, so the two look the same. A count of 3, after last year's 23, halved the interval and said "Collect again". The test can't be set back to growing. It can only be given another count, spoiled or struck out.
6. **A disabled curator's invitations still work.** Bo invites a second address of his own as a curator, and is then disabled. He follows the link, can ask for collection sites again, and disables the curator who removed him. The People screen does list the invitation, but not who sent it.
7. **A correction changes who is said to have sown a test.** The curator corrected only the note of Ann's counted test. The tests spreadsheet then had "Curator" under "Sown by" for the test that counts, and Ann could no longer change her own count.
8. **Two small things on a batch's screen.** The first and eighth pretreatments get the same green, in the chart and its key. And one note with a link of 84 characters pushes every test's button out of a window that's 1,024 pixels wide, so the table has to be scrolled sideways.
