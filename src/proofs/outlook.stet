// The lemmas that outlook.stet's claims need.
part of outlook

// Turning tests into results moves no seed to another pretreatment or day.
proof fn keeps_each_test(trials: [Trial], pretreatment: Str, day: time.Date) {
  spec own = trials.filter_map(reading).filter(it => it.pretreatment == pretreatment)
  claim viability.sown_that_day(own, day) == trials.sum(it => counted(it, pretreatment, day).0)
  claim viability.sprouted_that_day(own, day) == trials.sum(it => counted(it, pretreatment, day).1)

  if trials.size > 0 {
    keeps_each_test(trials[..trials.size - 1], pretreatment, day)
  }
}

spec fn has_real_falls(found: Series, trials: [Trial]) -> Bool {
  found.declines.all(it => is_borne_out(it, trials))
    and if found.fading is some(fall) { is_borne_out(fall, trials) }
}

proof fn falls_are_real(found: Series, trials: [Trial]) {
  require viability.is_judged(found), found.readings.all(day => is_result_of(day, trials))

  claim has_real_falls(found, trials)
}
