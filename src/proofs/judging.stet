// The lemmas that judging.stet's claims need.
part of judging

// Turning tests into results moves no seed to another pretreatment or day.
proof fn keeps_each_test(trials: [Trial], pretreatment: Str, day: time.Date) {
  spec own = trials.filter_map(reading).filter(it => it.pretreatment == pretreatment)
  claim viability.sown_that_day(own, day) == trials.sum(it => counted(it, pretreatment, day).0)
  claim viability.sprouted_that_day(own, day) == trials.sum(it => counted(it, pretreatment, day).1)

  if trials.size > 0 {
    keeps_each_test(trials[..trials.size - 1], pretreatment, day)
  }
}

// A day's counted tests are either all judged or all left out.
proof fn keeps_replicates_together(
  batch: Batch,
  all: [Trial],
  trials: [Trial],
  pretreatment: Str,
  day: time.Date,
) {
  spec own = trials.filter(is_counted)
  spec judged = own.filter(it => is_enough(all, it.sowing.pretreatment, it.sowing.sown_on, batch))
  spec is_kept = is_enough(all, pretreatment, day, batch)
  claim seeds_in(own, pretreatment, day) == trials.sum(it => counted(it, pretreatment, day).0)
  claim judged.sum(it => counted(it, pretreatment, day).0)
    == if is_kept { trials.sum(it => counted(it, pretreatment, day).0) } else { 0 }
  claim judged.sum(it => counted(it, pretreatment, day).1)
    == if is_kept { trials.sum(it => counted(it, pretreatment, day).1) } else { 0 }

  if trials.size > 0 {
    keeps_replicates_together(batch, all, trials[..trials.size - 1], pretreatment, day)
  }
}
