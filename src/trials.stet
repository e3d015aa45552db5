// Recording sprouting tests.
import calls { Seen }
import time
import server/backend { Now, Tx, User }
import ../share/stock { SeedCount, Stock, max_seeds }
import ../share/thresholds { daily_entries, days_before_count }
import ../share/viability { Reading }
import ./access
import ./history
import ./outlook
import ./perth
import ./pretreatments
import ./records { Batch, Corrected, Event, Outcome, Reason, Sowing, Trial }
import ./roles
import ./state { State }

// A test as someone saw it when they chose to change it. If it has changed since, they're refused.
pub data Progress { key id: Text, outcome: Outcome }

// What a volunteer needs to know as they record a test.
pub data SowingForm {
  species: Text,
  number: Text,
  today: time.Date,
  spare: Int,
  test_size: Int,
  pretreatments: List<Text>,
  suggested: Text,
  latest: List<Reading>,  // The last result of each pretreatment that's been tried.
}

export query sowing_form(user: User, db: State, now: Now, batch_id: Text) -> SowingForm {
  batch = access.batch(db, user, batch_id)
  forecast = outlook.of_saved(db, user, batch_id, batch)
  SowingForm {
    species: batch.details.species,
    number: batch.details.number,
    today: perth.date(now),
    spare: forecast.spare,
    test_size: batch.details.test_size,
    pretreatments: pretreatments.names(db),
    suggested: forecast.suggested_pretreatment() else pretreatments.untreated,
    latest: forecast.series.filter_map(it => it.readings.last()),
  }
}

// Takes seeds from a batch for a test, and returns the test's id. `sprouted` is for one that's
// already over. Changes take effect one at a time, so of two volunteers who draw at once, the
// second is checked against what the first has left.
export mutation sow(
  user: User,
  edit db: State,
  edit tx: Tx,
  batch_id: Text,
  sowing: Sowing,
  sprouted: SeedCount? = none,
) -> Text {
  claim succeeds
    == (may_sow(old db, batch_id, sowing, sprouted, perth.date(old tx.now))
      and has_allowance(old db, old tx, if sprouted is none { 1 } else { 2 }))

  // It's saved as it was entered, with its own pretreatment and result.
  claim if succeeds {
    db.trials.row(result) is some(saved)
      and saved.batch_id == batch_id
      and saved.sowing == sowing
      and if sprouted is some(seeds) {
        saved.outcome == :counted(seeds)
      } else {
        saved.outcome is :growing
      }
  }

  (batch, today) = (access.batch(db, user, batch_id), perth.date(tx.now))
  if batch.standing is not :in_use {
    fail calls.invalid("This batch has been retired, so it takes no more tests.")
  }

  check_sowing(db, batch, sowing, today)
  stock = batch.stock.after_sowing(sowing.seeds, batch.details.reserve)
    else fail calls.invalid(why_too_many(batch), field: "seeds")
  outcome = if sprouted is some(seeds) { counted(sowing, seeds, today) } else { Outcome.growing }

  id = tx.new_id()
  db.batches.put(batch_id, Batch { ..batch, stock })
  db.trials.insert(id, Trial {
    batch_id,
    sowing,
    sown_by: tx.user_id,
    outcome,
    outcome_by: tx.user_id,
    usual_size: batch.details.test_size,
  })

  history.record(edit db, edit tx, batch_id, :sown(sowing))
  if outcome is not :growing {
    history.record(edit db, edit tx, batch_id, :ended(sowing, outcome))
  }

  id
}

// Enters how many sprouted, or corrects that.
export mutation count(
  user: User,
  edit db: State,
  edit tx: Tx,
  seen: Seen<Progress>,
  sprouted: SeedCount,
) {
  claim if succeeds { db.trials.row(seen.value.id)?.outcome == :counted(sprouted) }

  trial = unchanged_trial(db, user, seen, :set_result)
  outcome = counted(trial.sowing, sprouted, perth.date(tx.now))
  set_outcome(edit db, edit tx, seen.value.id, trial, outcome)
}

export mutation spoil(
  user: User,
  edit db: State,
  edit tx: Tx,
  seen: Seen<Progress>,
  reason: Reason,
) {
  trial = unchanged_trial(db, user, seen, :set_result)
  set_outcome(edit db, edit tx, seen.value.id, trial, :spoiled(reason))
}

export mutation strike_out(
  user: User,
  edit db: State,
  edit tx: Tx,
  seen: Seen<Progress>,
  reason: Reason,
) {
  trial = unchanged_trial(db, user, seen, :correct_or_strike_out)
  batch = access.batch(db, user, trial.batch_id)
  is_recounted = db.has_recounted_since(seen.value.id, trial)
  stock = corrected_stock(batch, -trial.seeds_used(), is_recounted)
  db.batches.put(trial.batch_id, Batch { ..batch, stock })
  set_outcome(edit db, edit tx, seen.value.id, trial, :struck_out(reason))
}

// Strikes out a test and records it as it should have been, and returns the new one's id. It's one
// change, so the seeds that are in the dish are never back in the ledger for someone else to draw.
export mutation correct(
  user: User,
  edit db: State,
  edit tx: Tx,
  seen: Seen<Progress>,
  sowing: Sowing,
  reason: Reason,
) -> Text {
  spec earlier = (old db).trials.row(seen.value.id)

  claim succeeds
    == (may_correct(old db, user, seen.value, sowing, perth.date(old tx.now))
      and has_allowance(old db, old tx, 1))

  claim if succeeds and earlier is some(was) {
    db.trials.row(seen.value.id)?.outcome == :struck_out(reason)
      and db.trials.row(result) is some(saved)
      and saved.batch_id == was.batch_id
      and saved.sowing == sowing
      and saved.outcome == was.outcome
      and saved.first_id(result) == was.first_id(seen.value.id)
  }

  // Only the difference in seeds leaves the packet or goes back, and after a recount none does.
  claim if succeeds and earlier is some(was) {
    is_recounted = (old db).has_recounted_since(seen.value.id, was)
    drawn = if is_recounted { 0 } else { sowing.seeds - was.sowing.seeds }
    stored(db, was.batch_id) == stored(old db, was.batch_id) - drawn
  }

  // It never takes from the reserve, or leaves anyone more to draw than the seeds that it gave up.
  claim if succeeds
      and earlier is some(was)
      and (old db).batches.row(was.batch_id) is some(before) {
    min(before.stock.stored, before.details.reserve)
      <= stored(db, was.batch_id)
      <= before.stock.stored + max(0, was.sowing.seeds - sowing.seeds)
  }

  (old_id, today) = (seen.value.id, perth.date(tx.now))
  trial = unchanged_trial(db, user, seen, :correct_or_strike_out)
  batch = access.batch(db, user, trial.batch_id)
  check_sowing(db, batch, sowing, today)
  check_correction(trial, sowing, today)
  extra = sowing.seeds - trial.sowing.seeds
  stock = corrected_stock(batch, extra, db.has_recounted_since(old_id, trial))

  id = tx.new_id()
  db.batches.put(trial.batch_id, Batch { ..batch, stock })
  db.trials.put(old_id, Trial { ..trial, outcome: :struck_out(reason), outcome_by: tx.user_id })
  db.trials.insert(id, Trial {
    ..trial,
    sowing,
    sown_by: tx.user_id,
    outcome_by: tx.user_id,
    corrects: Corrected { id: old_id, first_id: trial.first_id(old_id) },
  })

  event = Event.corrected(trial.sowing, sowing, sowing.note != trial.sowing.note, reason)
  history.record(edit db, edit tx, trial.batch_id, event)
  id
}

// The stock once a test turns out to have sown `extra` more seeds, or fewer if that's negative.
fn corrected_stock(batch: Batch, extra: Int, is_recounted: Bool) -> Stock {
  claim if succeeds {
    result.tested == batch.stock.tested + extra
      and result.stored == batch.stock.stored - if is_recounted { 0 } else { extra }
  }

  if is_recounted {
    return batch.stock.after_correcting_received(extra)
      else fail calls.invalid("That's more seeds than a batch can have.", field: "seeds")
  }

  if extra <= 0 { return batch.stock.after_returning(-extra) }
  if batch.standing is not :in_use {
    fail calls.invalid(
      "This batch has been retired, so no more seeds can be drawn.",
      field: "seeds",
    )
  }

  batch.stock.after_sowing(extra, batch.details.reserve) else fail calls.invalid(
    "That's {extra} more. {why_too_many(batch)} If they really were sown, ask a curator for a recount.",
    field: "seeds",
  )
}

fn unchanged_trial(
  db: State,
  user: User,
  seen: Seen<Progress>,
  action: access.TrialAction,
) -> Trial {
  trial = access.trial(db, user, seen.value.id, action)
  seen.check_unchanged(
    Progress { id: seen.value.id, outcome: trial.outcome },
    message: "Someone has just changed this test. Press Cancel to see what they entered.",
  )
  trial
}

fn set_outcome(edit db: State, edit tx: Tx, id: Str, trial: Trial, outcome: Outcome) {
  db.trials.put(id, Trial { ..trial, outcome, outcome_by: tx.user_id })
  history.record(edit db, edit tx, trial.batch_id, :ended(trial.sowing, outcome))
}

fn counted(sowing: Sowing, sprouted: SeedCount, today: time.Date) -> Outcome {
  if sprouted > sowing.seeds {
    fail calls.invalid("That's more than the {sowing.seeds} sown.", field: "sprouted")
  }

  if wait_for_count(sowing, today) is some(day) {
    fail calls.invalid("It's too soon. A count can be entered from {day}.", field: "sprouted")
  }

  :counted(sprouted)
}

fn check_correction(trial: Trial, sowing: Sowing, today: time.Date) {
  if sowing == trial.sowing { fail calls.invalid("Nothing has been changed.") }
  :counted(sprouted) = trial.outcome else return
  if sprouted > sowing.seeds {
    fail calls.invalid("That's fewer than the {sprouted} that sprouted.", field: "seeds")
  }

  if wait_for_count(sowing, today) is some(day) {
    fail calls.invalid(
      "This test has a count, which couldn't then be entered until {day}.",
      field: "sown_on",
    )
  }
}

// The day from which a count can be entered, in words, or none if it has come.
fn wait_for_count(sowing: Sowing, today: time.Date) -> Text? {
  first_day =
    sowing.sown_on.plus_days(days_before_count) else panic("nothing is sown in the future")
  if today >= first_day { return none }
  perth.in_words(first_day)
}

fn check_sowing(db: State, batch: Batch, sowing: Sowing, today: time.Date) {
  if not pretreatments.names(db).any(it => it == sowing.pretreatment) {
    fail calls.invalid("Choose a pretreatment from the list.", field: "pretreatment")
  }

  if sowing.sown_on > today {
    fail calls.invalid("That day hasn't come yet.", field: "sown_on")
  }

  if sowing.sown_on < batch.details.collected_on {
    fail calls.invalid("That's before the seed was collected.", field: "sown_on")
  }
}

fn why_too_many(batch: Batch) -> Text {
  match batch.stock.spare(batch.details.reserve) {
    0 => "No seeds can be spared. All that's left is kept for regrowing."
    spare =>
      "Only {spare.with_noun("seed", "seeds")} can be spared. The rest are kept for regrowing."
  }
}

// NOTES.md's rules for a new test, written apart from the checks above.
spec fn may_sow(
  db: State,
  batch_id: Text,
  sowing: Sowing,
  sprouted: SeedCount?,
  today: time.Date,
) -> Bool {
  batch = db.batches.row(batch_id) else return false
  batch.standing is :in_use
    and batch.stock.stored - sowing.seeds >= batch.details.reserve
    and batch.details.collected_on <= sowing.sown_on <= today
    and (sprouted else 0) <= sowing.seeds
    and (sprouted is none or time.days_between(sowing.sown_on, today) >= days_before_count)
    and pretreatments.is_listed(db, sowing.pretreatment)
}

// The same for a correction.
spec fn may_correct(
  db: State,
  user: User,
  shown: Progress,
  sowing: Sowing,
  today: time.Date,
) -> Bool {
  was = db.trials.row(shown.id) else return false
  batch = db.batches.row(was.batch_id) else return false
  (extra, is_recounted) = (sowing.seeds - was.sowing.seeds, db.has_recounted_since(shown.id, was))
  has_the_seeds = if is_recounted {
    batch.stock.received + extra <= max_seeds
  } else {
    extra <= 0
      or (batch.standing is :in_use and batch.stock.stored - extra >= batch.details.reserve)
  }

  access.trial_refusal(user, was, :correct_or_strike_out, is_recounted) is none
    and was.outcome == shown.outcome
    and sowing != was.sowing
    and has_the_seeds
    and batch.details.collected_on <= sowing.sown_on <= today
    and pretreatments.is_listed(db, sowing.pretreatment)
    and if was.outcome is :counted(sprouted) {
      sprouted <= sowing.seeds and time.days_between(sowing.sown_on, today) >= days_before_count
    }
}

spec fn stored(db: State, batch_id: Text) -> Int { db.batches.row(batch_id)?.stock.stored else 0 }

spec fn has_allowance(db: State, tx: Tx, entries: Int) -> Bool {
  roles.is_curator(tx.role)
    or db.entries_by(tx.user_id, perth.date(tx.now)) + entries <= daily_entries
}
