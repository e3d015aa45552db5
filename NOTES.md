# Notes

## Rules that always hold
### Seeds
- The seeds that a batch received equal those stored plus those that its tests sowed, leaving out tests that were struck out.
- No test or correction takes a seed from the reserve, even when two volunteers draw from a batch at once.
- No recount adds to the seeds stored while a growing test is under 7 days old, and no strike-out or correction moves seeds that a recount has already counted.
- No more seeds sprout than were sown.
- No count is saved until 7 days after the sowing, though one that an older release saved sooner stays.

### Declines
- Tests with different pretreatments are never compared, for a decline or for a batch's change.
- A decline halves the batch's interval until it's lifted. Only a clear fall within one pretreatment halves an interval or has a batch called fading.
- No fall goes unmarked. A result that's 10 points or more below an earlier one, with no decline between them, is a dip or a decline.
- A check never makes a test due later.
- A result with too few seeds makes no difference to any decline. But a counted test that had the usual number of seeds when it was recorded is judged, whatever that number becomes.
- Once a batch has a result of 10% or more, a pretreatment that has never matched its best doesn't put off its retest.
- A change is always the gap between two results on that batch's chart, and the list and the spreadsheet agree on it.

### The record
- No batch or test is ever deleted, and what a test sowed is never rewritten. Correcting it strikes it out and adds another, in one change.
- A batch's history is only ever added to.
- Nobody records a test or a result in someone else's name, and nobody is given a name that someone else has.

### People
- A visitor sees nothing but the sign-in form. Nobody joins without a curator's invitation, or on one whose known sender has since been disabled or demoted.
- A volunteer sees every batch, test and history, can download the batches and tests, and sees the names of those who made them. They record tests, and enter the result of any test that's still growing.
- A volunteer can change only a result that they entered. They can strike out or correct only a test that they sowed, and not once someone else has entered its result or the batch has been recounted.
- A volunteer adds at most 2,000 lines of history in a day, so that one account can't quickly fill the store. A test with its result takes two, and a correction one. A curator has no limit.
- Only a curator enters, edits, recounts or retires a batch, adds a pretreatment, or invites and disables people. A curator can also correct or strike out any test.
- Only a curator sees where a batch was collected, or anyone's email address.
- Nobody is sent what a curator has taken out of a batch's notes. The history shows the old values of its other details.

## Other rules
### Recording tests
- Days are Perth's. Nothing is collected or sown in the future, or sown before it was collected.
- A test is listed as ready to count four weeks after it's sown. It can be spoiled at any time, and has then used its seeds but is no evidence.
- A strike-out is for a test that never happened, so its seeds go back, and that's final.
- A test's seeds, pretreatment, day and note can be corrected, on a retired batch too. The corrected test keeps its outcome. The history shows what changed and why, though of the note it says only that it changed.
- A correction is checked like a new test, so one with a count has to be sown at least 7 days ago. Only its extra seeds are a draw, which have to be spare and from a batch in use. With fewer seeds, the difference goes back. It's refused if nothing differs, or if the test has changed since the form was opened.
- A recount changes the seeds stored and the seeds received by the same amount, so only the history shows seed that was lost. One that keeps or lowers the seeds stored is never held up, and one that's refused names the day that's 7 days after the latest sowing that's in its way. If a test was first recorded before a recount, striking it out or correcting it, however often, changes the seeds received in place of those stored.

### Judging results
- Tests that are sown on one day with one pretreatment are replicates, and are added together into one result. Results are compared as the whole percentages that are shown, in the order that they were sown, whenever they were entered.
- Replicates have enough seeds if together they reach 10, the batch's usual test size today, or the size that any of them has kept. A test keeps the usual size that its batch had when it was first recorded, through any correction, and one from an older release keeps the size that its batch had at the upgrade. A result goes by its counted replicates, and a sowing by those that are growing or counted.
- A result without enough seeds is marked as too few to judge. It has no part in the chart, dips, declines, recoveries, warnings about sprouting, the best or last result, the change or the suggested pretreatment.
- A result has clearly fallen from an earlier one if it's 10 points or more below it, and `f × f × a × b ≥ 4 × p × (100 − p) × (a + b)`, which is a gap of two standard errors. Here a and b are the seeds sown for each, f is the gap between their whole percentages, and p is the whole percentage of both added together. If the result just before is also 10 points or more below that earlier one, the two low results may be added together to pass the formula.
- A decline is a result that has clearly fallen from any earlier one, with no decline between them. Any other fall of 10 points or more from such a result is a dip, which halves nothing. Each is shown as falling from the highest that qualifies, and the latest of equals.
- A decline is lifted once two later results in a row are each above the one that it fell from, or less than 10 points below it. It then no longer halves the interval, marks the batch as declined or is listed on the Next test card. For judging other results it's still a decline, and a fresh fall doesn't bring it back.

### The schedule
- Halving rounds down to whole months, and stops at one month. Declines that were sown on the same day halve the interval once, until all of them are lifted.
- The interval is worked out from the curator's interval and the results as they stand. So halvings still apply after the curator changes the interval, and correcting a result can undo one. So can a recovery in any pretreatment, even a weaker one, which can make a batch due later.
- A test is usually due one interval after the latest sowing that puts it off, or else from the day that the batch was entered. A sowing puts it off if it's growing or counted, has enough seeds, and its pretreatment has the batch's best result or shares it. Until the batch has a result of 10% or more, any pretreatment will do.
- A check is wanted when a pretreatment's latest result is a dip, the one before wasn't, and that pretreatment has the batch's best result or shares it. The batch is then due 3 months after the dip's sowing, or on its usual date if that's sooner. Only a later sowing with that pretreatment meets the check, and it has to be growing or counted, with enough seeds. Of several checks the earliest goes first, and of those on one day, the pretreatment that was tried first.
- A batch that's retired or has nothing above its reserve can't be tested, so it isn't due and is asked for no check, though its dips stay marked. The reserve may be more than what's stored, as after a recount.
- The pretreatment that's suggested for a test is the one that needs a check, or else the one with the batch's best result, or else Untreated.

### Collecting again
- A batch is fading if, for any pretreatment, the latest result is under three quarters of an earlier one, and has clearly fallen from it. It's shown as falling from the highest such, and the earliest of equals.
- A batch barely sprouts if it has results, and the latest for every pretreatment is under 10%. That isn't a decline, since the seed may only be dormant.
- A batch is running out if it has seed above its reserve for fewer than three tests of its usual size, or has none.
- No seed is withdrawn for regrowing. The curator retires the batch, whose counts stay as they were, and enters the harvest as a new one. Entering a fresh collection for a batch retires it too, and a curator can bring it back.
- A retired batch takes no new tests and gives no warnings, and its seeds are left out of the total stored. But its growing tests can still be counted.

### The list and the spreadsheets
- A batch's condition is the first that applies of Retired, Collect again, Needs a check, Has declined, and No decline or No result yet.
- A batch's last result is the latest to be sown. Of several pretreatments on that day, it's the one that did best.
- A pretreatment's step is its own latest result less its own one before, in points. A batch's change is the lowest step of the pretreatments that have or share its best result, however low that is, or its last result (the same day and percentage). Of equal steps it's the one whose earlier result is latest, and then the first by name, whatever its capitals.
- The list shows each batch's change, retired or not, with its pretreatment and the month in which the earlier result was sown. If none of those pretreatments has a step, it has a dash, which sorts last in either direction. The batches spreadsheet ends with "Change", which is a plain number such as -12, 0 or 8, or is empty.
- The tests spreadsheet ends with "Judged as", which has too few, dip, decline, lifted decline, or nothing. Only counted tests fill it. There and in the table of tests, each replicate has the mark of its whole result.
- In a spreadsheet, a ' goes before text that might otherwise be changed or run as a formula. So the batch numbers `007`, `1e5`, `2027-001` and `KP-1` get one, but `1234` and `KP` don't.

### Names and invitations
- No two batches have the same number, and no two pretreatments or people the same name, whatever their capitals or extra spaces. A pretreatment is never renamed or removed, and someone who has left keeps their name. Tests and history are shown under the names that people have now.
- No new name, pretreatment or batch number may have anything invisible, which includes tabs, line breaks, joiners, variation selectors, blanks such as the empty braille cell, and private or unassigned characters. A person's name also needs a letter, may have only letters, accents, digits, spaces and punctuation, and can't mix Latin letters with Greek or Cyrillic ones. Each refusal says why. One that's already saved stays, and can be saved again unchanged.
- Disabling or demoting a curator withdraws, for good, every unaccepted invitation that they were the last to send, which frees its name and address. Changing an invitee's role, or their asking for a new link, doesn't change who sent it.
