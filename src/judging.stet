// Which of a batch's tests have enough seeds to be judged. What their results then show is in
// share/viability.stet.
part proofs/judging

import time
import ../share/thresholds { seeds_to_judge }
import ../share/viability { Reading, Series }
import ./records { Batch, Trial }

// The lines of a batch's chart: one for each pretreatment, with its results that are judged.
pub fn series_of(batch: Batch, trials: [Trial]) -> List<Series> {
  claim are_series_of(result, batch, trials)

  judged = with_enough_seeds(batch, trials.filter(is_counted))
  all = viability.all_series(judged.filter_map(reading))
  prove every found in all {
    every day in found.readings { is_result_of(day, trials) and is_large(day, batch, trials) }
  } by {
    keeps_each_test(judged, found.pretreatment, day.sown_on)
    keeps_replicates_together(
      batch,
      trials.filter(is_counted),
      trials,
      found.pretreatment,
      day.sown_on,
    )
  }

  all
}

// The tests that have given a result that's judged, or that may yet give one.
pub fn live_tests(batch: Batch, trials: [Trial]) -> List<Trial> {
  claim every trial: Trial {
    result.has(trial) == (trials.has(trial) and is_live(trial, batch, trials))
  }

  prove trials.filter(is_growing_or_counted) == trials.filter(it => not is_lost(it))
  with_enough_seeds(batch, trials.filter(is_growing_or_counted))
}

fn is_counted(trial: Trial) -> Bool { trial.outcome is :counted(_) }

fn is_growing_or_counted(trial: Trial) -> Bool { trial.outcome is :growing | :counted(_) }

// The tests that have enough seeds to be judged, together with their replicates among `trials`.
fn with_enough_seeds(batch: Batch, trials: [Trial]) -> List<Trial> {
  claim result
    == trials.filter(it => is_enough(trials, it.sowing.pretreatment, it.sowing.sown_on, batch))

  // First add up the seeds of each set of replicates.
  var seeds = Map<(Text, time.Date), Int>()
  for done, trial in trials {
    invariant every pretreatment: Text, day: time.Date {
      (seeds.get((pretreatment, day)) else 0) == seeds_in(trials[..done], pretreatment, day)
    }

    seeds.get_or_insert(replicate_key(trial), 0) += trial.sowing.seeds
  }

  // Replicates may have kept different sizes, so each holds their total against its own. They make
  // one result, so if it's enough for any of them, they're all judged.
  always_enough = min(seeds_to_judge, batch.details.test_size)
  size_reached =
    trials.filter(it => seeds[replicate_key(it)] >= min(always_enough, it.kept_size(batch)))
  judged_keys = Set.of(size_reached.map(replicate_key))
  prove every trial in trials {
    seeds.get(replicate_key(trial))
      == some(seeds_in(trials, trial.sowing.pretreatment, trial.sowing.sown_on))
  }

  prove every trial in trials {
    judged_keys.has(replicate_key(trial))
      == size_reached.any(it => replicate_key(it) == replicate_key(trial))
  }

  prove every trial in trials {
    judged_keys.has(replicate_key(trial))
      == is_enough(trials, trial.sowing.pretreatment, trial.sowing.sown_on, batch)
  }

  trials.filter(it => judged_keys.has(replicate_key(it)))
}

// Replicates are the tests that were sown on one day with one pretreatment.
fn replicate_key(trial: Trial) -> (Text, time.Date) {
  (trial.sowing.pretreatment, trial.sowing.sown_on)
}

fn reading(trial: Trial) -> Reading? {
  :counted(sprouted) = trial.outcome else return none
  records.Sowing { seeds, pretreatment, sown_on, .. } = trial.sowing
  Reading { pretreatment, sown_on, sown: seeds, sprouted }
}

// ## What the claims mean
// These are written apart from the code above, so keep them apart.

pub spec fn are_series_of(series: [Series], batch: Batch, trials: [Trial]) -> Bool {
  series.all_distinct(it => it.pretreatment)
    and series.all(found => viability.is_judged(found))
    and series.all(found => found.readings.all(day => is_result_of(day, trials)))
    and series.all(found => found.readings.all(day => is_large(day, batch, trials)))
    and every trial in trials {
      (pretreatment, day) = (trial.sowing.pretreatment, trial.sowing.sown_on)
      if trial.outcome is :counted(_)
          and is_enough(counted_tests(trials), pretreatment, day, batch) {
        any found in series { viability.has_day(found, pretreatment, day) }
      }
    }
}

// There's one line for each pretreatment, with its results in the order that they were sown.
pub spec fn is_charted(series: [Series]) -> Bool {
  series.all_distinct(it => it.pretreatment) and series.all(found => viability.is_judged(found))
}

pub spec fn is_result_of(day: Reading, trials: [Trial]) -> Bool {
  day.sown == trials.sum(it => counted(it, day.pretreatment, day.sown_on).0)
    and day.sprouted == trials.sum(it => counted(it, day.pretreatment, day.sown_on).1)
}

pub spec fn is_large(day: Reading, batch: Batch, trials: [Trial]) -> Bool {
  opaque

  is_enough(counted_tests(trials), day.pretreatment, day.sown_on, batch)
}

// It's growing or counted, and has enough seeds with those of its replicates that are too.
pub spec fn is_live(trial: Trial, batch: Batch, trials: [Trial]) -> Bool {
  (pretreatment, day) = (trial.sowing.pretreatment, trial.sowing.sown_on)
  not is_lost(trial) and is_enough(trials.filter(it => not is_lost(it)), pretreatment, day, batch)
}

spec fn counted_tests(trials: [Trial]) -> [Trial] { trials.filter(it => it.outcome is :counted(_)) }

spec fn is_lost(trial: Trial) -> Bool { trial.outcome is :spoiled(_) | :struck_out(_) }

// Those of `trials` with this pretreatment and day have enough seeds between them.
spec fn is_enough(trials: [Trial], pretreatment: Str, day: time.Date, batch: Batch) -> Bool {
  seeds = seeds_in(trials, pretreatment, day)
  seeds >= seeds_to_judge or seeds >= batch.details.test_size or any trial in trials {
    trial.sowing.pretreatment == pretreatment
      and trial.sowing.sown_on == day
      and seeds >= trial.kept_size(batch)
  }
}

spec fn seeds_in(trials: [Trial], pretreatment: Str, day: time.Date) -> Int {
  trials.sum(it => if it.sowing.pretreatment == pretreatment and it.sowing.sown_on == day {
    it.sowing.seeds
  } else {
    0
  })
}

// The seeds sown and sprouted that a test adds to one pretreatment's result for one day.
spec fn counted(trial: Trial, pretreatment: Str, day: time.Date) -> (Int, Int) {
  :counted(sprouted) = trial.outcome else return (0, 0)
  is_same = trial.sowing.pretreatment == pretreatment and trial.sowing.sown_on == day
  if is_same { (trial.sowing.seeds, sprouted) } else { (0, 0) }
}
