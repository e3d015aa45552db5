// How often a batch is tested, and when it's next due.
import time
import ../share/thresholds { months_to_check }
import ../share/viability { Fall, Series }
import ./best_result { has_matched_the_best }
import ./judging { is_live }
import ./records { Batch, Months, Trial }

// The curator's interval, halved for each day that has a decline.
pub fn interval(planned: Months, series: [Series]) -> Months {
  claim result == max(1, planned / pow2(decline_days(series).size))
  claim result == planned or any found in series { not found.declines().is_empty() }

  days = decline_days(series)
  prove if days.size > 0 { days.has(days.items()[0].key) }
  prove days.size == 0 or any found in series { not found.declines().is_empty() }
  halved(planned, days.size)
}

// Two pretreatments that fall on the same day show one loss of life, so they count once.
pub fn decline_days(series: [Series]) -> Set<time.Date> {
  claim every day: time.Date {
    result.has(day) == series.any(found => found.declines().any(it => it.to.sown_on == day))
  }

  Set.of(series.flat_map(it => it.declines()).map(it => it.to.sown_on))
}

fn halved(planned: Months, declines: Size) -> Months {
  claim result == max(1, planned / pow2(declines))

  // However many declines there are, a declining batch never waits longer than that.
  claim if declines > 0 { result <= max(1, planned / 2) }

  var months = planned
  for done in 0..declines {
    invariant months == max(1, planned / pow2(done))

    months = max(1, months / 2)
  }

  months
}

// A sowing puts off the next test only if it could show that the batch's best result has fallen.
// A growing test counts, so that a second volunteer isn't sent to sow the same batch.
pub fn last_sowing(batch: Batch, series: [Series], trials: [Trial]) -> time.Date? {
  claim is_last_sowing(result, batch, series, trials)

  best = best_result.of(series)
  telling =
    judging.live_tests(batch, trials).filter(it => best.is_worth_repeating(it.sowing.pretreatment))
  prove every trial in telling { trials.has(trial) and puts_off(trial, batch, series, trials) }
  prove every trial in trials {
    if puts_off(trial, batch, series, trials) { telling.has(trial) }
  }

  telling.map(it => it.sowing.sown_on).max()
}

// One interval after the last sowing, or sooner if there's a dip to check.
pub fn next_test(
  batch: Batch,
  last_sown_on: time.Date?,
  interval_months: Months,
  check: Fall?,
) -> time.Date {
  usual = if last_sown_on is some(last) {
    months_after(last, interval_months)
  } else {
    batch.entered_on
  }

  dip = check else return usual
  min(usual, months_after(dip.to.sown_on, months_to_check))
}

fn months_after(sown_on: time.Date, months: Months) -> time.Date {
  sown_on.plus_months(months) else panic("nothing is sown in the future")
}

// ## What the claims mean
// These are written apart from the code above, so keep them apart.

pub spec fn is_last_sowing(
  day: time.Date?,
  batch: Batch,
  series: [Series],
  trials: [Trial],
) -> Bool {
  last = day else return every trial in trials { not puts_off(trial, batch, series, trials) }
  trials.any(it => puts_off(it, batch, series, trials) and it.sowing.sown_on == last)
    and trials.all(it => not puts_off(it, batch, series, trials) or it.sowing.sown_on <= last)
}

spec fn puts_off(trial: Trial, batch: Batch, series: [Series], trials: [Trial]) -> Bool {
  is_live(trial, batch, trials) and has_matched_the_best(trial.sowing.pretreatment, series)
}

pub spec fn can_be_tested(batch: Batch) -> Bool {
  batch.standing is :in_use and batch.stock.stored > batch.details.reserve
}

// One interval after the last sowing that puts off the next test.
pub spec fn usual_day(batch: Batch, last_sown_on: time.Date?, months: Months) -> time.Date? {
  last = last_sown_on else return batch.entered_on
  last.plus_months(months)
}

// Every batch that can be tested has a day for it, which is the usual one or a sooner check.
pub spec fn is_scheduled(
  day: time.Date?,
  batch: Batch,
  usual_on: time.Date?,
  check: Fall?,
) -> Bool {
  due_on = day else return not can_be_tested(batch)
  usual = usual_on else return false
  dip = check else return can_be_tested(batch) and due_on == usual
  soon = dip.to.sown_on.plus_months(months_to_check) else return false
  can_be_tested(batch) and due_on == if usual < soon { usual } else { soon }
}
