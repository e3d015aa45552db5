// All that a batch's tests say about it. None of this is saved. It's worked out from the tests each
// time, so a corrected result corrects it too.
//
// This puts the parts together, and claims what the whole has to be. judging.stet picks the results
// to judge, schedule.stet and checks.stet say when to test next, and warnings.stet says when to
// collect again. From an outlook's series, change.stet finds which way the batch is heading.
part proofs/outlook

import time
import server/backend { User }
import ../share/thresholds { decline_points }
import ../share/viability { Fall, Reading, Series }
import ./access
import ./checks { is_first_check }
import ./judging { are_series_of, is_charted, is_large, is_result_of }
import ./records { Batch, Months, Trial }
import ./schedule { can_be_tested, decline_days, is_last_sowing, is_scheduled, usual_day }
import ./state { State }
import ./warnings { Warning, is_warranted }

pub data Outlook {
  series: List<Series>,
  interval_months: Months,   // This is after any halving.
  last_sown_on: time.Date?,  // Of the sowings that put off the next test.
  due_on: time.Date?,        // It's none if the batch can't be tested.
  check: Fall?,              // The dip that the next test is to check.
  spare: Int,
  tests_left: Int,
  warnings: List<Warning>,
}

// The one to repeat. Unless a dip needs checking, that's the pretreatment that has worked best,
// since it shows a decline soonest.
pub fn Outlook.suggested_pretreatment(self) -> Text? {
  if @check is some(dip) { return dip.to.pretreatment }
  @series.flat_map(it => it.readings).max_by(it => (it.percent(), it.sown_on))?.pretreatment
}

// The outlook of the batch that's saved under this id. If you've read its tests already, use `of`.
pub fn of_saved(db: State, user: User, id: Str, batch: Batch) -> Outlook {
  // Other claims call this, so here is what they take it to mean.
  claim result == of(batch, access.trials_of(db, user, id).map(it => it.1))

  of(batch, access.trials_of(db, user, id).map(it => it.1))
}

pub fn of(batch: Batch, trials: [Trial]) -> Outlook {
  spec planned = batch.details.interval_months

  // The series hold the results that have enough seeds and nothing else, each under its own
  // pretreatment.
  claim are_series_of(result.series, batch, trials)
  claim is_charted(result.series)

  // A test that had the usual number of seeds is judged, whatever that number has become.
  claim every trial in trials {
    if trial.outcome is :counted(_) and trial.sowing.seeds >= trial.kept_size(batch) {
      any found in result.series {
        viability.has_day(found, trial.sowing.pretreatment, trial.sowing.sown_on)
      }
    }
  }

  claim result.interval_months == max(1, planned / pow2(decline_days(result.series).size))

  // It takes a clear fall between two results with one pretreatment, and enough seeds in each, to
  // shorten the interval or have a batch called fading.
  claim result.interval_months == planned or any found in result.series {
    any decline in found.declines() { is_borne_out(decline, found, batch, trials) }
  }

  claim every warning in result.warnings {
    if warning is :fading(fall) {
      any found in result.series { is_borne_out(fall, found, batch, trials) }
    }
  }

  // A batch in use gets every warning that it should, and no other.
  claim every warning: Warning {
    result.warnings.has(warning)
      == (batch.standing is :in_use and is_warranted(warning, batch, result.series))
  }

  claim result.spare == max(0, batch.stock.stored - batch.details.reserve)
  claim result.tests_left == result.spare / batch.details.test_size
  claim is_last_sowing(result.last_sown_on, batch, result.series, trials)
  claim if can_be_tested(batch) {
    is_first_check(result.check, batch, result.series, trials)
  } else {
    result.check is none
  }

  spec usual_on = usual_day(batch, result.last_sown_on, result.interval_months)
  claim is_scheduled(result.due_on, batch, usual_on, result.check)

  // A check never makes a test due later.
  claim if result.due_on is some(due_on) and usual_on is some(usual) { due_on <= usual }

  series = judging.series_of(batch, trials)
  prove every found in series { has_real_falls(found, batch, trials) } by {
    falls_are_real(found, batch, trials)
  }

  interval_months = schedule.interval(batch.details.interval_months, series)
  last_sown_on = schedule.last_sowing(batch, series, trials)
  spare = batch.stock.spare(batch.details.reserve)
  tests_left = spare / batch.details.test_size
  is_in_use = batch.standing is :in_use
  is_testable = is_in_use and spare > 0
  check = if is_testable { checks.first_wanted(batch, series, trials) } else { none }

  Outlook {
    series,
    interval_months,
    last_sown_on,
    due_on: if is_testable {
      schedule.next_test(batch, last_sown_on, interval_months, check)
    } else {
      none
    },
    check,
    spare,
    tests_left,
    warnings: if is_in_use { warnings.of(series, tests_left) } else { [] },
  }
}

// ## What the claims mean
// This starts from the saved tests, and is written apart from the code, so keep it apart.

// Both ends of the fall are what the tests with one pretreatment gave, and the later is clearly
// lower.
spec fn is_borne_out(fall: Fall, found: Series, batch: Batch, trials: [Trial]) -> Bool {
  is_result_of(fall.from, trials)
    and is_result_of(fall.to, trials)
    and is_large(fall.from, batch, trials)
    and is_large(fall.to, batch, trials)
    and fall.from.pretreatment == fall.to.pretreatment
    and fall.from.sown_on < fall.to.sown_on
    and fall.from.percent() - fall.to.percent() >= decline_points
    and viability.is_clear(fall, found.readings)
}
