// Whether a batch's next test is to check a dip, which may only be bad luck.
import ../share/viability { Fall, Reading, Series }
import ./best_result { has_matched_the_best }
import ./judging { is_live }
import ./records { Batch, Trial }

// The earliest dip in a best pretreatment that nobody has yet sown again.
pub fn first_wanted(batch: Batch, series: [Series], trials: [Trial]) -> Fall? {
  claim is_first_check(result, batch, series, trials)

  dips = series.filter_map(it => it.fresh_dip())
  if dips.is_empty() { return none }
  best = best_result.of(series)
  sowings = judging.live_tests(batch, trials)
  wanted = dips.filter(dip => {
    best.is_worth_repeating(dip.to.pretreatment) and not sowings.any(it => repeats(it, dip.to))
  })

  prove every dip in dips {
    every trial in sowings {
      if repeats(trial, dip.to) { trials.has(trial) and meets_check(trial, dip, batch, trials) }
    }
  }

  prove every dip in dips {
    every trial in trials {
      if meets_check(trial, dip, batch, trials) { sowings.has(trial) }
    }
  }

  prove every found in series {
    if found.fresh_dip() is some(dip) {
      dips.has(dip) and wanted.has(dip) == (wanted_check(found, batch, series, trials) == some(dip))
    }
  }

  prove every found in series {
    if wanted_check(found, batch, series, trials) is some(dip) {
      found.fresh_dip() == some(dip) and wanted.has(dip)
    }
  }

  prove every dip in wanted {
    any found in series { found.fresh_dip() == some(dip) }
  }

  wanted.min_by(it => it.to.sown_on)
}

fn repeats(trial: Trial, earlier: Reading) -> Bool {
  trial.sowing.pretreatment == earlier.pretreatment and trial.sowing.sown_on > earlier.sown_on
}

// ## What the claims mean
// These are written apart from the code above, so keep them apart.

pub spec fn is_first_check(check: Fall?, batch: Batch, series: [Series], trials: [Trial]) -> Bool {
  first = check
    else return every found in series { wanted_check(found, batch, series, trials) is none }

  series.any(found => wanted_check(found, batch, series, trials) == some(first))
    and every found in series {
      if wanted_check(found, batch, series, trials) is some(other) {
        first.to.sown_on <= other.to.sown_on
      }
    }
}

spec fn wanted_check(found: Series, batch: Batch, series: [Series], trials: [Trial]) -> Fall? {
  last = found.findings.size - 1
  if last < 1 or found.findings[last - 1] is :dip(_) { return none }
  :dip(dip) = found.findings[last] else return none
  is_met = any trial in trials { meets_check(trial, dip, batch, trials) }
  if has_matched_the_best(dip.to.pretreatment, series) and not is_met { dip } else { none }
}

spec fn meets_check(trial: Trial, dip: Fall, batch: Batch, trials: [Trial]) -> Bool {
  trial.sowing.pretreatment == dip.to.pretreatment
    and trial.sowing.sown_on > dip.to.sown_on
    and is_live(trial, batch, trials)
}
