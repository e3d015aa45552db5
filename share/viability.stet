// What a batch's results say about how well it sprouts.
//
// Smoke can take a seed from 5% to 90%, so a result means nothing beside one that had another
// pretreatment. The results are therefore split into a series for each, before any are compared.
import time
import ./stock { SeedCount, SomeSeeds }
import ./thresholds { decline_points, fading_percent_of_best, poor_percent }

pub type Percent = Int where 0 <= it <= 100

// How many seeds sprouted, of those that were sown on one day with one pretreatment.
pub data Reading { pretreatment: Text, sown_on: time.Date, sown: SomeSeeds, sprouted: SeedCount }
  where sprouted <= sown

// Results are compared as the whole numbers that people are shown, so they can check the sums.
pub fn Reading.percent(self) -> Percent {
  // It's the nearest, and a half rounds up.
  claim -@sown < 2 * (result * @sown - 100 * @sprouted) <= @sown

  (200 * @sprouted + @sown) / (2 * @sown)
}

// The evidence of a decline. There's no other kind, and one that crosses pretreatments can't be
// made.
pub data Fall { from: Reading, to: Reading }
  where from.pretreatment == to.pretreatment and from.sown_on < to.sown_on

fn fall(from: Reading, to: Reading) -> Fall? {
  claim never panics
  claim if result is not none {
    from.pretreatment == to.pretreatment and from.percent() - to.percent() >= decline_points
  }

  is_comparable = from.pretreatment == to.pretreatment and from.sown_on < to.sown_on
  if is_comparable and from.percent() - to.percent() >= decline_points {
    Fall { from, to }
  } else {
    none
  }
}

// One pretreatment's results, oldest first, and what they show.
pub data Series {
  key pretreatment: Text,
  readings: List<Reading>,
  declines: List<Fall>,
  fading: Fall?,
}

// A series for each pretreatment, in the order that they were first tried.
pub fn all_series(results: [Reading]) -> List<Series> {
  // Whatever happens to the tests with other pretreatments, this one's declines are the same.
  claim every found in result {
    found == series(found.pretreatment, results.filter(it => it.pretreatment == found.pretreatment))
  }

  claim every found in result { is_judged(found) }

  // Each pretreatment that was tried has one series, with all of its results and no others.
  claim result.all_distinct(it => it.pretreatment)
  claim every dish in results {
    any found in result { has_day(found, dish.pretreatment, dish.sown_on) }
  }

  claim every found in result {
    every day in found.readings {
      adds_up(day, results.filter(it => it.pretreatment == found.pretreatment))
    }
  }

  names = distinct(results.sorted_by(it => it.sown_on).map(it => it.pretreatment))
  prove every dish in results { names.has(dish.pretreatment) }
  prove every name in names {
    any dish in results { dish.pretreatment == name }
  }

  all = names.map(name => series(name, results.filter(it => it.pretreatment == name)))
  prove every i in 0..names.size {
    every dish in results {
      if dish.pretreatment == names[i] { has_day(all[i], dish.pretreatment, dish.sown_on) }
    }
  }

  all
}

fn series(pretreatment: Str, results: [Reading]) -> Series {
  proved require results.all(it => it.pretreatment == pretreatment)

  claim every decline in result.declines { is_evidence(decline) }
  claim if result.fading is some(evidence) { is_evidence(evidence) }
  claim result.pretreatment == pretreatment
  claim if not results.is_empty() { is_judged(result) }
  claim every day in result.readings { adds_up(day, results) }
  claim every dish in results { has_day(result, pretreatment, dish.sown_on) }

  readings = by_day(results)
  Series { pretreatment, readings, declines: declines(readings), fading: fading(readings) }
}

fn distinct(names: [Text]) -> List<Text> {
  claim result.all_distinct(it => it)
  claim every name: Text { result.has(name) == names.has(name) }

  var seen = List<Text>()
  for name in names {
    if not seen.has(name) { seen.push(name) }
  }

  seen
}

// Dishes that were sown on the same day are replicates, so a gap between them isn't a decline.
// They're added together, and the sum fits, since it's no more than their batch received.
fn by_day(results: [Reading]) -> List<Reading> {
  claim if results.all(it => it.pretreatment == results[0].pretreatment) {
    is_one_series(result) and result.all(it => it.pretreatment == results[0].pretreatment)
  }

  // No dish is dropped or counted twice, and no day is made up.
  claim every day in result { adds_up(day, results) }
  claim every dish in results {
    any day in result { day.sown_on == dish.sown_on }
  }

  var days = List<Reading>()
  in_order = results.sorted_by(it => it.sown_on)
  for done, next in in_order {
    invariant done == 0
      or (days.last() is some(last) and last.sown_on == in_order[done - 1].sown_on)
    invariant done > 0 or days.is_empty()
    invariant if results.all(it => it.pretreatment == results[0].pretreatment) {
      is_one_series(days) and days.all(it => it.pretreatment == results[0].pretreatment)
    }

    invariant every j in 0..days.size {
      every i in 0..j { days[i].sown_on < days[j].sown_on }
    }

    invariant every i in 0..done {
      any day in days { day.sown_on == in_order[i].sown_on }
    }

    invariant every day in days { adds_up(day, in_order[..done]) }

    if days.last() is some(last) and last.sown_on == next.sown_on {
      days[days.size - 1] = Reading {
        ..next,
        sown: last.sown + next.sown,
        sprouted: last.sprouted + next.sprouted,
      }
    } else {
      prove every dish in in_order[..done] { dish.sown_on < next.sown_on }
      prove sown_that_day(in_order[..done], next.sown_on) == 0
      prove sprouted_that_day(in_order[..done], next.sown_on) == 0
      days.push(next)
    }
  }

  days
}

// Each result is held against the best since the last decline. Going by just the one before would
// miss a slow slide, and going by the best of all would count the same fall at every later test.
fn declines(readings: [Reading]) -> List<Fall> {
  proved require is_one_series(readings)

  claim every decline in result { is_evidence(decline) }
  claim are_the_declines(result, readings)

  // No large fall goes unnoticed, however slowly it came.
  claim if result.is_empty() {
    every j in 0..readings.size {
      every i in 0..j {
        readings[i].percent() - readings[j].percent() < decline_points
      }
    }
  }

  var found = List<Fall>(), benchmark = readings.first() else return []
  for done, reading in readings {
    invariant every decline in found { is_evidence(decline) }
    invariant any i in 0..max(done, 1) { benchmark == readings[i] }
    invariant if found.is_empty() {
      every j in 0..done {
        readings[j].percent() <= benchmark.percent() and every i in 0..j {
          readings[i].percent() - readings[j].percent() < decline_points
        }
      }
    }

    invariant every decline in found {
      readings[..done].has(decline.from) and readings[..done].has(decline.to)
    }

    invariant every j in 0..done {
      ends_a_fall(found, readings[j]) == has_fallen(readings[j], readings, found)
    }

    invariant every decline in found { decline.to.sown_on <= benchmark.sown_on }
    invariant every i in 0..done {
      if every decline in found { decline.to.sown_on <= readings[i].sown_on } {
        readings[i].percent() <= benchmark.percent()
      }
    }

    if fall(benchmark, reading) is some(decline) {
      found.push(decline)
      benchmark = reading
    } else if reading.percent() >= benchmark.percent() {
      benchmark = reading
    }
  }

  found
}

// The fall from the best result to the latest, if that's far enough to collect the batch again.
fn fading(readings: [Reading]) -> Fall? {
  proved require is_one_series(readings)

  claim is_the_fading(result, readings)

  (best, latest) = (try readings.max_by(it => it.percent()), try readings.last())
  if 100 * latest.percent() >= fading_percent_of_best * best.percent() { return none }
  fall(best, latest)
}

// Seed that never sprouted has nothing to fall from, and would otherwise look sound for ever.
pub fn barely_sprouts(all: [Series]) -> Bool {
  not all.is_empty()
    and all.all(it => it.readings.last() is some(last) and last.percent() < poor_percent)
}

// ## What the claims mean
// These put NOTES.md's rules in another way than the code above does, so keep the two apart.

// Its results all have its pretreatment, and it shows just what they do.
pub spec fn is_judged(found: Series) -> Bool {
  not found.readings.is_empty()
    and found.readings.all(it => it.pretreatment == found.pretreatment)
    and is_one_series(found.readings)
    and are_the_declines(found.declines, found.readings)
    and is_the_fading(found.fading, found.readings)
}

spec fn is_one_series(readings: [Reading]) -> Bool {
  every j in 0..readings.size {
    every i in 0..j {
      readings[i].pretreatment == readings[j].pretreatment
        and readings[i].sown_on < readings[j].sown_on
    }
  }
}

spec fn is_evidence(found: Fall) -> Bool {
  found.from.pretreatment == found.to.pretreatment
    and found.from.percent() - found.to.percent() >= decline_points
}

// A result is a decline just when it's far enough below an earlier one, with no decline between.
spec fn are_the_declines(found: [Fall], readings: [Reading]) -> Bool {
  found.all(it => is_evidence(it) and readings.has(it.from) and readings.has(it.to))
    and every reading in readings {
      ends_a_fall(found, reading) == has_fallen(reading, readings, found)
    }
}

spec fn ends_a_fall(found: [Fall], reading: Reading) -> Bool {
  any decline in found { decline.to == reading }
}

spec fn has_fallen(to: Reading, readings: [Reading], found: [Fall]) -> Bool {
  any from in readings {
    from.sown_on < to.sown_on
      and from.percent() - to.percent() >= decline_points
      and every decline in found { not (from.sown_on < decline.to.sown_on < to.sown_on) }
  }
}

// There's a fall just when the latest result has faded from an earlier one, and it's from the best.
spec fn is_the_fading(found: Fall?, readings: [Reading]) -> Bool {
  latest = readings.last() else return found is none
  evidence = found else return every earlier in readings { not has_faded(earlier, latest) }
  evidence.to == latest
    and readings.has(evidence.from)
    and has_faded(evidence.from, latest)
    and every other in readings { other.percent() <= evidence.from.percent() }
}

spec fn has_faded(from: Reading, to: Reading) -> Bool {
  100 * to.percent() < fading_percent_of_best * from.percent()
    and from.percent() - to.percent() >= decline_points
}

pub spec fn has_day(found: Series, pretreatment: Str, day: time.Date) -> Bool {
  found.pretreatment == pretreatment and any reading in found.readings { reading.sown_on == day }
}

spec fn adds_up(day: Reading, dishes: [Reading]) -> Bool {
  day.sown == sown_that_day(dishes, day.sown_on)
    and day.sprouted == sprouted_that_day(dishes, day.sown_on)
}

pub spec fn sown_that_day(dishes: [Reading], day: time.Date) -> Int {
  dishes.sum(it => if it.sown_on == day { it.sown } else { 0 })
}

pub spec fn sprouted_that_day(dishes: [Reading], day: time.Date) -> Int {
  dishes.sum(it => if it.sown_on == day { it.sprouted } else { 0 })
}
