# Notes

## Open questions
1. **Should a test that was set aside during a recount still move seeds when it's corrected?** The recount form says to leave its seeds out, so the count may allow only for the number that was recorded. Today any recount settles every earlier test. If Ann records 25, the curator recounts, and she then sows 40, correcting her test leaves the ledger 15 too high until the next recount. Striking it out leaves the ledger 25 too low.

## Rules that always hold
### Seeds
- The seeds that a batch received always equal those stored plus those tested.
- A batch's seeds tested are the sum of what its tests sowed, leaving out tests that were struck out.
- No test dips into the reserve, even when two volunteers draw from a batch at once.
- No more seeds sprout than were sown.
- No count is saved until 7 days after the sowing. Counts that were saved sooner, before that rule, stay.
- No correction lets anyone take a seed from the reserve.
- No recount adds to the seeds stored while a growing test is under 7 days old.
- A strike-out or a correction never moves seeds that a recount has already counted.

### Declines
- Tests with different pretreatments are never compared as evidence of decline. That goes for a batch's change too.
- A decline halves the batch's interval, until it's lifted.
- Only a clear fall within one pretreatment halves an interval or has a batch called fading.
- No fall goes unmarked. A result that's 10 points or more below an earlier one, with no decline between them, is a dip or a decline.
- A check never makes a test due later.
- A result that's too small makes no difference to any decline.
- A counted test that had the usual number of seeds when it was recorded is judged, whatever that number becomes.
- Once a batch has a result of 10% or more, a pretreatment that has never matched its best doesn't put off its retest.
- A change is always the gap between two results on that batch's chart, and the list and the spreadsheet agree on it.
- A change alters no last result, condition, warning, interval or due date.

### The record
- No batch or test is ever deleted, and what a test sowed is never rewritten. Correcting it strikes it out and adds another, in one change.
- Nobody records a test or a result in someone else's name, and nobody is given a name that someone else has.
- A batch's history is only ever added to.

### People
- A visitor sees nothing but the sign-in form. Nobody joins without a curator's invitation.
- Nobody joins on an invitation whose known sender has since been disabled or demoted.
- A volunteer sees every batch, test and history, can download the batches and tests, and sees the names of those who made them. They record tests, and enter the result of any test that's still growing.
- A volunteer can correct only a result that they entered. They can strike out or correct only a test that they sowed, and not once someone else has entered its result or the batch has been recounted.
- A volunteer adds at most 2,000 lines of history in a day, so that one account can't quickly fill the store. A test with its result takes two, and a correction one. A curator has no limit.
- Only a curator enters, edits, recounts or retires a batch, adds a pretreatment, or invites and disables people. A curator can also correct or strike out any test.
- Only a curator sees where a batch was collected, or anyone's email address.
- Nobody is sent what a curator has taken out of a batch's notes. The history shows the old values of its other details.

## Other rules
- Days are Perth's. Nothing is collected or sown in the future, or sown before it was collected.
- Results are compared as the whole percentages that are shown, in the order that they were sown, whenever they were entered.
- Tests that are sown on one day with one pretreatment are replicates, and are added together into one result.
- Each test keeps the usual test size that its batch had when it was first recorded, through any correction. One that was saved before that rule keeps the size that its batch had when the rule came in.
- A result has enough seeds if its counted replicates together reach 10, the batch's usual test size today, or the size that any of them has kept. Otherwise it's too small. Its tests then use their seeds, and the batch's screen marks them as too few to judge. It has no part in the chart, dips, declines, recoveries, warnings about sprouting, the last result, the change or the suggested pretreatment.
- A result has clearly fallen from an earlier one if it's 10 points or more below it, and passes README.md's formula. If the result just before is also 10 points or more below that earlier one, the two low results may be added together to pass the formula.
- A decline is a result that has clearly fallen from any earlier one, with no decline between them. It's shown as falling from the highest such, and the latest of equals.
- A dip is any other result that's 10 points or more below an earlier one, with no decline between them. It halves nothing. It too is shown as falling from the highest such, and the latest of equals.
- A decline is lifted once two later results in a row are each above the one that it fell from, or less than 10 points below it. It then no longer halves the interval or marks the batch as declined, and the Next test card stops listing it. For judging other results it's still a decline, and a fresh fall doesn't bring it back.
- Lifting a decline undoes its halving, whichever pretreatment it was in. So a weaker pretreatment's recovery can make a batch due later.
- Halving rounds down to whole months, and stops at one month. Declines that were sown on the same day halve the interval once, until all of them are lifted.
- The interval is worked out from the curator's interval and the results as they stand. So correcting a result can undo a halving, and halvings still apply after the curator changes the interval.
- A test is usually due one interval after the latest sowing that puts it off. A batch with no such sowing is due from the day that it was entered.
- A sowing puts off the next test if it's growing or counted, it isn't too small when its growing and counted replicates are added together, and its pretreatment has the batch's best result or shares it. Until the batch has a result of 10% or more, any pretreatment will do. A result that's too small is never the best, and doesn't count as reaching 10%.
- A check is wanted when a pretreatment's latest result is a dip, the one before wasn't, and that pretreatment has the batch's best result or shares it. The batch is then due 3 months after the dip's sowing, or on its usual date if that's sooner. Of several checks the earliest goes first, and of those on one day, the pretreatment that was tried first.
- Only a later sowing with that pretreatment meets a check. It has to be growing or counted, and not too small when its growing and counted replicates are added together.
- A batch that's retired or has nothing spare is asked for no check, though its dips stay marked.
- A batch's condition is the first that applies of Retired, Collect again, Needs a check, Has declined, and No decline or No result yet.
- A batch's last result is the latest to be sown. Of several pretreatments on that day, it's the one that did best.
- A pretreatment's step is its own latest result less its own one before, in points. A batch's change is the lowest step of the pretreatments that have or share its best result, however low that is, or its last result (the same day and percentage). Of equal steps it's the one whose earlier result is latest, and then the first by name, whatever its capitals.
- The list shows a change with its pretreatment, and the month in which the earlier result was sown. A retired batch has one too. If none of those pretreatments has a step, the list has a dash, which sorts last in either direction.
- A batch with nothing above its reserve isn't listed as due, since it can't be tested. It's listed to be collected again.
- A test is ready to count four weeks after it's sown, though a count is accepted after 7 days. A test can be spoiled at any time.
- A batch is fading if, for any pretreatment, the latest result is under three quarters of an earlier one, and has clearly fallen from it. It's shown as falling from the highest such, and the earliest of equals.
- A batch barely sprouts if it has results, and the latest for every pretreatment is under 10%. That isn't a decline, since the seed may only be dormant.
- A batch is running out if it has seed above its reserve for fewer than three tests of its usual size.
- A spoiled test used its seeds, but is no evidence. A strike-out is for a test that never happened, so its seeds go back, and that's final.
- A test's seeds, pretreatment, day and note can be corrected, on a retired batch too. The corrected test keeps its outcome, and both it and the outcome are in the name of whoever corrected it. The history shows what changed and why, though of the note it says only that it changed.
- A correction is checked like a new test, so one with a count has to be sown at least 7 days ago. Only its extra seeds are a draw, which have to be spare and from a batch in use. With fewer seeds, the difference goes back. It's refused if nothing differs, or if the test has changed since the form was opened.
- If a test really took more seeds than are spare, its correction is refused, and says to ask a curator for a recount. The ledger is too high until then.
- If the batch has been recounted since a test was first recorded, however often it has been corrected since, the count already allows for its seeds. A strike-out or a correction then leaves the seeds stored as they are, and changes the seeds received.
- The reserve may be more than what's stored, as after a recount. The batch then can't be tested.
- A recount changes the seeds stored and the seeds received by the same amount, so only the history shows seed that was lost. A test that was sown before a recount and is recorded after it takes its seeds twice, until the next recount.
- A recount that's refused for a growing test names the day that's 7 days after the latest such sowing. One that keeps or lowers the seeds stored is never held up.
- No seed is withdrawn for regrowing. The curator retires the batch, whose counts stay as they were, and enters the harvest as a new one.
- The pretreatment that's suggested for a test is the one that needs a check, or else the one with the batch's best result, or else Untreated.
- A retired batch takes no new tests and gives no warnings, and its seeds are left out of the total stored. But its growing tests can still be counted. Entering a fresh collection for a batch retires it, and a curator can bring it back.
- No two batches have the same number, and no two pretreatments or people the same name, whatever their capitals or extra spaces. A pretreatment is never renamed or removed, and someone who has left keeps their name.
- Disabling or demoting a curator withdraws, for good, every unaccepted invitation that they were the last to send, which frees its name and address. Changing an invitee's role, or their asking for a new link, doesn't change who sent it.
- A person's new name needs a letter, and may have only letters, accents, digits, spaces and punctuation, none of them invisible. It can't mix Latin letters with Greek or Cyrillic ones. A new pretreatment or batch number may have symbols, but nothing invisible. Each refusal says why.
- Tabs, line breaks, joiners, variation selectors, blanks such as the empty braille cell, and private or unassigned characters all count as invisible.
- A name or a number that's already saved stays, and can be saved again unchanged, as when its batch is edited.
- Tests and history are shown under the names that people have now.
- The batches spreadsheet's last column, "Change", is a plain number such as -12, 0 or 8, and is empty where the list has a dash.
- The tests spreadsheet's last column, "Judged as", has too few, dip, decline, lifted decline, or nothing. Only counted tests fill it. There and in the table of tests, each replicate has the mark of its whole result.
- In a spreadsheet, a ' goes before a batch number that has a digit, and before other text that would be read as a number or a formula.
