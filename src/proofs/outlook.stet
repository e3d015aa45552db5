// The lemma that outlook.stet's claims need.
part of outlook

spec fn has_real_falls(found: Series, batch: Batch, trials: [Trial]) -> Bool {
  found.declines().all(it => is_borne_out(it, found, batch, trials))
    and if found.fading is some(fall) { is_borne_out(fall, found, batch, trials) }
}

proof fn falls_are_real(found: Series, batch: Batch, trials: [Trial]) {
  require viability.is_judged(found), found.readings.all(day => is_result_of(day, trials))
  require found.readings.all(day => is_large(day, batch, trials))

  claim has_real_falls(found, batch, trials)
}
