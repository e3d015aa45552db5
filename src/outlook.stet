// When a batch is next due for a test, and whether it has to be collected again. None of this is
// saved. It's worked out from the tests each time, so a corrected result corrects it too.
import time
import ../share/thresholds { comfortable_test_count }
import ../share/viability { Fall, Reading, Series }
import ./records { Batch, Months, Trial }

// A reason to collect a batch again.
pub type Warning = fading(Fall) | barely_sprouts | running_out(tests_left: Int)

pub data Outlook {
  series: List<Series>,
  interval_months: Months,  // This is after any halving.
  last_sown_on: time.Date?,
  due_on: time.Date?,  // It's none if the batch can't be tested.
  spare: Int,
  tests_left: Int,
  warnings: List<Warning>,
}

// The newest result. Of several pretreatments on that day, it's the one that did best.
pub fn Outlook.latest(self) -> Reading? {
  @series.filter_map(it => it.readings.last()).max_by(it => (it.sown_on, it.percent()))
}

// The one to repeat, since the pretreatment that has worked best shows a decline soonest.
pub fn Outlook.best_pretreatment(self) -> Text? {
  @series.flat_map(it => it.readings).max_by(it => (it.percent(), it.sown_on))?.pretreatment
}

pub fn of(batch: Batch, trials: [Trial]) -> Outlook {
  series = viability.all_series(trials.filter_map(reading))
  interval_months = halved(batch.details.interval_months, decline_days(series))
  last_sown_on = trials.filter(resets_the_clock).map(it => it.sowing.sown_on).max()
  spare = batch.stock.spare(batch.details.reserve)
  tests_left = spare / batch.details.test_size
  is_in_use = batch.standing is :in_use

  Outlook {
    series,
    interval_months,
    last_sown_on,
    due_on: if is_in_use and spare > 0 {
      next_test(batch, last_sown_on, interval_months)
    } else {
      none
    },
    spare,
    tests_left,
    warnings: if is_in_use { warnings(series, tests_left) } else { [] },
  }
}

fn reading(trial: Trial) -> Reading? {
  :counted(sprouted) = trial.outcome else return none
  records.Sowing { seeds, pretreatment, sown_on, .. } = trial.sowing
  Reading { pretreatment, sown_on, sown: seeds, sprouted }
}

// A growing test counts, so that a second volunteer isn't sent to sow the same batch.
fn resets_the_clock(trial: Trial) -> Bool { trial.outcome is :growing | :counted(_) }

// Two pretreatments that fall on the same day show one loss of life, so they count once.
fn decline_days(series: [Series]) -> Size {
  Set.of(series.flat_map(it => it.declines).map(it => it.to.sown_on)).size
}

fn halved(planned: Months, declines: Size) -> Months {
  claim result == max(1, planned / pow2(declines))
  claim if declines == 0 { result == planned }
  claim if declines == 1 { result == max(1, planned / 2) }

  // However many declines there are, a declining batch never waits longer than that.
  claim if declines > 0 { result <= max(1, planned / 2) }

  var months = planned
  for done in 0..declines {
    invariant months == max(1, planned / pow2(done))

    months = max(1, months / 2)
  }

  months
}

fn next_test(batch: Batch, last_sown_on: time.Date?, interval_months: Months) -> time.Date {
  last = last_sown_on else return batch.entered_on
  last.plus_months(interval_months) else panic("nothing is sown in the future")
}

fn warnings(series: [Series], tests_left: Int) -> List<Warning> {
  var found = series.filter_map(it => it.fading).map(it => Warning.fading(it))
  if viability.barely_sprouts(series) { found.push(:barely_sprouts) }
  if tests_left < comfortable_test_count { found.push(:running_out(tests_left)) }
  found
}
