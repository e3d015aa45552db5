// What a batch's results say about how well it sprouts.
//
// Smoke can take a seed from 5% to 90%, so a result means nothing beside one that had another
// pretreatment. The results are therefore split into a series for each, before any are compared.
import time
import ./stock { SeedCount, SomeSeeds }
import ./thresholds { clear_standard_errors, decline_points, fading_percent_of_best, poor_percent }

pub type Percent = Int where 0 <= it <= 100

// How many seeds sprouted, of those that were sown on one day with one pretreatment.
pub data Reading { pretreatment: Text, sown_on: time.Date, sown: SomeSeeds, sprouted: SeedCount }
  where sprouted <= sown

// Results are compared as the whole numbers that people are shown, so they can check the sums.
pub fn Reading.percent(self) -> Percent {
  // It's the nearest, and a half rounds up.
  claim -@sown < 2 * (result * @sown - 100 * @sprouted) <= @sown

  whole_percent(@sprouted, @sown)
}

fn whole_percent(sprouted: Int, sown: Int) -> Percent {
  proved require 0 <= sprouted <= sown and sown > 0

  claim result == percent_of(sprouted, sown)

  (200 * sprouted + sown) / (2 * sown)
}

// The evidence of a dip or a decline. There's no other kind, and one that crosses pretreatments
// can't be made.
pub data Fall { from: Reading, to: Reading }
  where from.pretreatment == to.pretreatment and from.sown_on < to.sown_on

fn fall(from: Reading, to: Reading) -> Fall? {
  claim never panics
  claim if result is not none {
    from.pretreatment == to.pretreatment and from.percent() - to.percent() >= decline_points
  }

  is_comparable = from.pretreatment == to.pretreatment and from.sown_on < to.sown_on
  if is_comparable and from.percent() - to.percent() >= decline_points {
    Fall { from, to }
  } else {
    none
  }
}

// What one result shows. A dip is a fall that may only be bad luck, and a decline is lifted
// once the seed has recovered from it.
pub type Finding = steady | dip(Fall) | decline(Fall) | lifted_decline(Fall)

pub fn Finding.fall(self) -> Fall? {
  :dip(evidence) | :decline(evidence) | :lifted_decline(evidence) = self else return none
  evidence
}

// One pretreatment's results, oldest first, and what they show.
pub data Series {
  key pretreatment: Text,
  readings: List<Reading>,
  findings: List<Finding>,  // There's one for each reading.
  fading: Fall?,
}

// Those that haven't been lifted.
pub fn Series.declines(self) -> List<Fall> {
  claim every evidence: Fall { result.has(evidence) == @findings.has(:decline(evidence)) }

  @findings.filter_map(it => if it is :decline(evidence) { some(copy evidence) } else { none })
}

// The latest result, if it's a dip and the one before wasn't.
pub fn Series.fresh_dip(self) -> Fall? {
  [.., before, :dip(evidence)] = @findings[..] else return none
  if before is :dip(_) { none } else { evidence }
}

// How a counted test was judged, together with its replicates.
pub type Verdict = too_few | judged(Finding)

// For a counted test with this pretreatment and day. Its result is missing from the series only if
// it has too few seeds.
pub fn verdict_on(all: [Series], pretreatment: Str, day: time.Date) -> Verdict {
  own = all.first_where(it => it.pretreatment == pretreatment) else return :too_few
  at = own.readings.partition_point(it => it.sown_on < day)
  if own.readings.get(at)?.sown_on == day { :judged(own.findings[at]) } else { :too_few }
}

// A series for each pretreatment, in the order that they were first tried.
pub fn all_series(results: [Reading]) -> List<Series> {
  // Whatever happens to the tests with other pretreatments, this one's declines are the same.
  claim every found in result {
    found == series(found.pretreatment, results.filter(it => it.pretreatment == found.pretreatment))
  }

  claim every found in result { is_judged(found) }

  // Each pretreatment that was tried has one series, with all of its results and no others.
  claim result.all_distinct(it => it.pretreatment)
  claim every dish in results {
    any found in result { has_day(found, dish.pretreatment, dish.sown_on) }
  }

  claim every found in result {
    every day in found.readings {
      adds_up(day, results.filter(it => it.pretreatment == found.pretreatment))
    }
  }

  names = distinct(results.sorted_by(it => it.sown_on).map(it => it.pretreatment))
  prove every dish in results { names.has(dish.pretreatment) }
  prove every name in names {
    any dish in results { dish.pretreatment == name }
  }

  all = names.map(name => series(name, results.filter(it => it.pretreatment == name)))
  prove every i in 0..names.size {
    every dish in results {
      if dish.pretreatment == names[i] { has_day(all[i], dish.pretreatment, dish.sown_on) }
    }
  }

  all
}

fn series(pretreatment: Str, results: [Reading]) -> Series {
  proved require results.all(it => it.pretreatment == pretreatment)

  claim every decline in result.declines() { is_evidence(decline) }
  claim if result.fading is some(evidence) { is_evidence(evidence) }
  claim result.pretreatment == pretreatment
  claim if not results.is_empty() { is_judged(result) }
  claim every day in result.readings { adds_up(day, results) }
  claim every dish in results { has_day(result, pretreatment, dish.sown_on) }

  readings = by_day(results)
  Series { pretreatment, readings, findings: findings(readings), fading: fading(readings) }
}

fn distinct(names: [Text]) -> List<Text> {
  claim result.all_distinct(it => it)
  claim every name: Text { result.has(name) == names.has(name) }

  var seen = List<Text>()
  for name in names {
    if not seen.has(name) { seen.push(name) }
  }

  seen
}

// Dishes that were sown on the same day are replicates, so a gap between them isn't a decline.
// They're added together, and the sum fits, since it's no more than their batch received.
fn by_day(results: [Reading]) -> List<Reading> {
  claim if results.all(it => it.pretreatment == results[0].pretreatment) {
    is_one_series(result) and result.all(it => it.pretreatment == results[0].pretreatment)
  }

  // No dish is dropped or counted twice, and no day is made up.
  claim every day in result { adds_up(day, results) }
  claim every dish in results {
    any day in result { day.sown_on == dish.sown_on }
  }

  var days = List<Reading>()
  in_order = results.sorted_by(it => it.sown_on)
  for done, next in in_order {
    invariant done == 0
      or (days.last() is some(last) and last.sown_on == in_order[done - 1].sown_on)
    invariant done > 0 or days.is_empty()
    invariant if results.all(it => it.pretreatment == results[0].pretreatment) {
      is_one_series(days) and days.all(it => it.pretreatment == results[0].pretreatment)
    }

    invariant every j in 0..days.size {
      every i in 0..j { days[i].sown_on < days[j].sown_on }
    }

    invariant every i in 0..done {
      any day in days { day.sown_on == in_order[i].sown_on }
    }

    invariant every day in days { adds_up(day, in_order[..done]) }

    if days.last() is some(last) and last.sown_on == next.sown_on {
      days[days.size - 1] = Reading {
        ..next,
        sown: last.sown + next.sown,
        sprouted: last.sprouted + next.sprouted,
      }
    } else {
      prove every dish in in_order[..done] { dish.sown_on < next.sown_on }
      prove sown_that_day(in_order[..done], next.sown_on) == 0
      prove sprouted_that_day(in_order[..done], next.sown_on) == 0
      days.push(next)
    }
  }

  days
}

// Each result is held against all of those since the last decline. Going by just the one before
// would miss a slow slide, and going further back would count the same fall at every later test.
fn findings(readings: [Reading]) -> List<Finding> {
  proved require is_one_series(readings)

  claim are_the_findings(result, readings, readings.size)

  // No large fall goes unmarked, however slowly it came.
  claim every j in 0..readings.size {
    every i in 0..j {
      if readings[i].percent() - readings[j].percent() >= decline_points {
        result[j] is not :steady or any k in i + 1..j { is_decline(result[k]) }
      }
    }
  }

  var found = List<Finding>(), since = 0, best = 0
  for at, reading in readings {
    invariant are_the_findings(found, readings, at)
    invariant is_last_decline(found, since, at)
    invariant since <= best < max(at, 1)
    invariant every i in since..at { is_shown_before(readings[best], readings[i]) }

    finding = judge(readings, since, best, at)
    spec earlier = found
    found.push(finding)
    prove every j in 0..=at {
      every k in 0..max(j, 1) {
        if is_last_decline(earlier, k, j) { is_last_decline(found, k, j) }
      }
    }

    if finding is :decline(_) | :lifted_decline(_) { since = at }
    if since == at or reading.percent() >= readings[best].percent() { best = at }
  }

  found
}

// What the result at `at` shows against those from `since` on, of which `best` is the highest.
fn judge(readings: [Reading], since: Size, best: Size, at: Size) -> Finding {
  proved require is_one_series(readings) and since <= best <= at < readings.size
  proved require every i in since..at { is_shown_before(readings[best], readings[i]) }

  claim is_the_finding(result, readings, since, at)

  dip = fall(readings[best], readings[at]) else return :steady
  decline = clear_fall(readings, since, at) else return :dip(dip)
  if has_recovered(readings, at, decline.from) {
    :lifted_decline(decline)
  } else {
    :decline(decline)
  }
}

// A result's fall from the highest that it has clearly fallen from, and the latest of equals. That
// needn't be the highest of all, which may have had too few seeds to be sure of.
fn clear_fall(readings: [Reading], since: Size, at: Size) -> Fall? {
  proved require is_one_series(readings) and since <= at < readings.size

  claim if result is some(evidence) {
    is_the_decline(evidence, readings, since, at)
  } else {
    every i in since..at { not has_clearly_fallen(readings, i, at) }
  }

  earlier = readings[since..at]
  from = try earlier.max_by(it => (is_clearly_below(readings, at, it), it.percent(), it.sown_on))
  prove every i in since..at { earlier[i - since] == readings[i] }
  if is_clearly_below(readings, at, from) { fall(from, readings[at]) } else { none }
}

// Whether two results in a row, after the one at `at`, are back within reach of `from`.
fn has_recovered(readings: [Reading], at: Size, from: Reading) -> Bool {
  claim result == recovers_after(readings, at, from)

  too_low = from.percent() - decline_points
  for next in at + 2..readings.size {
    if readings[next - 1].percent() > too_low and readings[next].percent() > too_low { return true }
  }

  false
}

// The latest result's fall, if that's far enough and clear enough to collect the batch again.
fn fading(readings: [Reading]) -> Fall? {
  proved require is_one_series(readings)

  claim is_the_fading(result, readings)

  (latest, at) = (try readings.last(), readings.size - 1)
  from = try readings[..at].max_by(it => (is_clearly_below(readings, at, it), it.percent()))
  if 100 * latest.percent() >= fading_percent_of_best * from.percent() { return none }
  if is_clearly_below(readings, at, from) { fall(from, latest) } else { none }
}

// Whether a result has clearly fallen from an earlier one, alone or with the one just before it.
fn is_clearly_below(readings: [Reading], at: Size, from: Reading) -> Bool {
  proved require 0 < at < readings.size

  (before, to) = (readings[at - 1], readings[at])
  if from.percent() - to.percent() < decline_points { return false }
  if is_beyond_luck(from, to.sprouted, to.sown) { return true }
  from.percent() - before.percent() >= decline_points
    and is_beyond_luck(from, before.sprouted + to.sprouted, before.sown + to.sown)
}

// This is the usual test of two proportions, squared so that it stays in whole numbers. With
// millions of seeds, those are too large for an Int.
fn is_beyond_luck(from: Reading, sprouted: Int, sown: Int) -> Bool {
  proved require 0 <= sprouted <= sown and sown > 0

  claim result == passes_the_formula(from, sprouted, sown)

  gap = from.percent() - whole_percent(sprouted, sown)
  both = whole_percent(from.sprouted + sprouted, from.sown + sown)
  i128(gap * gap) * from.sown * sown
    >= clear_standard_errors * clear_standard_errors * both * (100 - both) * (from.sown + sown)
}

// Seed that never sprouted has nothing to fall from, and would otherwise look sound for ever.
pub fn barely_sprouts(all: [Series]) -> Bool {
  not all.is_empty()
    and all.all(it => it.readings.last() is some(last) and last.percent() < poor_percent)
}

// ## What the claims mean
// These put NOTES.md's rules in another way than the code above does, so keep the two apart.

// Its results all have its pretreatment, and it shows just what they do.
pub spec fn is_judged(found: Series) -> Bool {
  not found.readings.is_empty()
    and found.readings.all(it => it.pretreatment == found.pretreatment)
    and is_one_series(found.readings)
    and are_the_findings(found.findings, found.readings, found.readings.size)
    and is_the_fading(found.fading, found.readings)
}

// It joins two of these results, and the later has clearly fallen from the earlier.
pub spec fn is_clear(evidence: Fall, readings: [Reading]) -> Bool {
  any j in 0..readings.size {
    any i in 0..j {
      has_clearly_fallen(readings, i, j) and joins(evidence, readings, i, j)
    }
  }
}

spec fn is_one_series(readings: [Reading]) -> Bool {
  every j in 0..readings.size {
    every i in 0..j {
      readings[i].pretreatment == readings[j].pretreatment
        and readings[i].sown_on < readings[j].sown_on
    }
  }
}

spec fn is_evidence(found: Fall) -> Bool {
  found.from.pretreatment == found.to.pretreatment
    and found.from.percent() - found.to.percent() >= decline_points
}

// Each of the first `count` results is held against those with no decline between them.
spec fn are_the_findings(found: [Finding], readings: [Reading], count: Int) -> Bool {
  found.size == count and every j in 0..count {
    any since in 0..max(j, 1) {
      is_last_decline(found, since, j) and is_the_finding(found[j], readings, since, j)
    }
  }
}

// It's the last before result j, or else it's the first result.
spec fn is_last_decline(found: [Finding], since: Int, j: Int) -> Bool {
  0 <= since < max(j, 1)
    and j <= found.size
    and (since == 0 or is_decline(found[since]))
    and every k in since + 1..j { not is_decline(found[k]) }
}

// Result j is a decline just when it has clearly fallen from one that it's held against, and
// otherwise a dip just when it's far enough below one. Either is from the highest such.
spec fn is_the_finding(finding: Finding, readings: [Reading], since: Int, j: Int) -> Bool {
  opaque

  match finding {
    :steady => every i in since..j { not is_far_below(readings[j], readings[i]) }
    :dip(evidence) => is_the_dip(evidence, readings, since, j)
    :decline(evidence) => is_the_decline(evidence, readings, since, j)
      and not recovers_after(readings, j, evidence.from)
    :lifted_decline(evidence) =>
      is_the_decline(evidence, readings, since, j) and recovers_after(readings, j, evidence.from)
  }
}

spec fn is_the_dip(evidence: Fall, readings: [Reading], since: Int, j: Int) -> Bool {
  is_evidence(evidence)
    and (any i in since..j { joins(evidence, readings, i, j) })
    and every i in since..j {
      not has_clearly_fallen(readings, i, j) and is_shown_before(evidence.from, readings[i])
    }
}

spec fn is_the_decline(evidence: Fall, readings: [Reading], since: Int, j: Int) -> Bool {
  (any i in since..j {
    has_clearly_fallen(readings, i, j) and joins(evidence, readings, i, j)
  })
    and every i in since..j {
      if has_clearly_fallen(readings, i, j) { is_shown_before(evidence.from, readings[i]) }
    }
}

// For judging other results, one that's lifted is still a decline.
spec fn is_decline(finding: Finding) -> Bool { finding is :decline(_) | :lifted_decline(_) }

spec fn recovers_after(readings: [Reading], j: Int, from: Reading) -> Bool {
  any k in j + 2..readings.size {
    not is_far_below(readings[k - 1], from) and not is_far_below(readings[k], from)
  }
}

spec fn joins(evidence: Fall, readings: [Reading], i: Int, j: Int) -> Bool {
  evidence.from == readings[i] and evidence.to == readings[j]
}

// It's higher than the other, or as high and no earlier.
spec fn is_shown_before(shown: Reading, other: Reading) -> Bool {
  shown.percent() > other.percent()
    or (shown.percent() == other.percent() and shown.sown_on >= other.sown_on)
}

spec fn is_far_below(low: Reading, high: Reading) -> Bool {
  high.percent() - low.percent() >= decline_points
}

// Result j has clearly fallen from result i.
spec fn has_clearly_fallen(readings: [Reading], i: Int, j: Int) -> Bool {
  if not (0 <= i < j < readings.size) { return false }
  (from, before, to) = (readings[i], readings[j - 1], readings[j])
  is_far_below(to, from)
    and (passes_the_formula(from, to.sprouted, to.sown)
      or (is_far_below(before, from)
        and passes_the_formula(from, before.sprouted + to.sprouted, before.sown + to.sown)))
}

// This has NOTES.md's letters, and its 4.
spec fn passes_the_formula(from: Reading, sprouted: Int, sown: Int) -> Bool {
  opaque

  (a, b) = (from.sown, sown)
  f = percent_of(from.sprouted, a) - percent_of(sprouted, b)
  p = percent_of(from.sprouted + sprouted, a + b)
  f * f * a * b >= 4 * p * (100 - p) * (a + b)
}

spec fn percent_of(sprouted: Int, sown: Int) -> Int { (200 * sprouted + sown) / (2 * sown) }

// There's a fall just when the latest result has faded from an earlier one, and it's from the
// highest such.
spec fn is_the_fading(found: Fall?, readings: [Reading]) -> Bool {
  last = readings.size - 1
  evidence = found else return every i in 0..last { not has_faded(readings, i, last) }
  (any i in 0..last {
    has_faded(readings, i, last) and joins(evidence, readings, i, last)
  })
    and every i in 0..last {
      if has_faded(readings, i, last) { readings[i].percent() <= evidence.from.percent() }
    }
}

spec fn has_faded(readings: [Reading], i: Int, j: Int) -> Bool {
  has_clearly_fallen(readings, i, j)
    and 100 * readings[j].percent() < fading_percent_of_best * readings[i].percent()
}

pub spec fn has_day(found: Series, pretreatment: Str, day: time.Date) -> Bool {
  found.pretreatment == pretreatment and any reading in found.readings { reading.sown_on == day }
}

spec fn adds_up(day: Reading, dishes: [Reading]) -> Bool {
  day.sown == sown_that_day(dishes, day.sown_on)
    and day.sprouted == sprouted_that_day(dishes, day.sown_on)
}

pub spec fn sown_that_day(dishes: [Reading], day: time.Date) -> Int {
  dishes.sum(it => if it.sown_on == day { it.sown } else { 0 })
}

pub spec fn sprouted_that_day(dishes: [Reading], day: time.Date) -> Int {
  dishes.sum(it => if it.sown_on == day { it.sprouted } else { 0 })
}
