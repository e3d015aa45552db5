// What a batch's results say about how well it sprouts.
//
// Smoke can take a seed from 5% to 90%, so a result means nothing beside one that had another
// pretreatment. The results are therefore split into a series for each, before any are compared.
import time
import ./stock { SeedCount, SomeSeeds }
import ./thresholds { decline_points, fading_percent_of_best, poor_percent }

pub type Percent = Int where 0 <= it <= 100

// How many seeds sprouted, of those that were sown on one day with one pretreatment.
pub data Reading { pretreatment: Text, sown_on: time.Date, sown: SomeSeeds, sprouted: SeedCount }
  where sprouted <= sown

// Results are compared as the whole numbers that people are shown, so they can check the sums.
pub fn Reading.percent(self) -> Percent {
  // It's the nearest, and a half rounds up.
  claim -@sown < 2 * (result * @sown - 100 * @sprouted) <= @sown

  (200 * @sprouted + @sown) / (2 * @sown)
}

// The evidence of a decline. There's no other kind, and one that crosses pretreatments can't be
// made.
pub data Fall { from: Reading, to: Reading }
  where from.pretreatment == to.pretreatment and from.sown_on < to.sown_on

fn fall(from: Reading, to: Reading) -> Fall? {
  claim never panics
  claim if result is not none {
    from.pretreatment == to.pretreatment and from.percent() - to.percent() >= decline_points
  }

  is_comparable = from.pretreatment == to.pretreatment and from.sown_on < to.sown_on
  if is_comparable and from.percent() - to.percent() >= decline_points {
    Fall { from, to }
  } else {
    none
  }
}

// One pretreatment's results, oldest first, and what they show.
pub data Series {
  key pretreatment: Text,
  readings: List<Reading>,
  declines: List<Fall>,
  fading: Fall?,
}

// A series for each pretreatment, in the order that they were first tried.
pub fn all_series(results: [Reading]) -> List<Series> {
  // Whatever happens to the tests with other pretreatments, this one's declines are the same.
  claim every found in result {
    found == series(found.pretreatment, results.filter(it => it.pretreatment == found.pretreatment))
  }

  names = distinct(results.sorted_by(it => it.sown_on).map(it => it.pretreatment))
  names.map(name => series(name, results.filter(it => it.pretreatment == name)))
}

fn series(pretreatment: Str, results: [Reading]) -> Series {
  proved require results.all(it => it.pretreatment == pretreatment)

  claim every decline in result.declines { is_evidence(decline) }
  claim if result.fading is some(evidence) { is_evidence(evidence) }

  readings = by_day(results)
  Series { pretreatment, readings, declines: declines(readings), fading: fading(readings) }
}

spec fn is_evidence(found: Fall) -> Bool {
  found.from.pretreatment == found.to.pretreatment
    and found.from.percent() - found.to.percent() >= decline_points
}

fn distinct(names: [Text]) -> List<Text> {
  var seen = List<Text>()
  for name in names {
    if not seen.has(name) { seen.push(name) }
  }

  seen
}

// Dishes that were sown on the same day are replicates, so a gap between them isn't a decline.
// They're added together, and the sum fits, since it's no more than their batch received.
fn by_day(results: [Reading]) -> List<Reading> {
  claim if results.all(it => it.pretreatment == results[0].pretreatment) { is_one_series(result) }

  // No dish is dropped or counted twice, and no day is made up.
  claim every day in result { adds_up(day, results) }
  claim every dish in results {
    any day in result { day.sown_on == dish.sown_on }
  }

  var days = List<Reading>()
  in_order = results.sorted_by(it => it.sown_on)
  for done, next in in_order {
    invariant done == 0
      or (days.last() is some(last) and last.sown_on == in_order[done - 1].sown_on)
    invariant done > 0 or days.is_empty()
    invariant if results.all(it => it.pretreatment == results[0].pretreatment) {
      is_one_series(days) and days.all(it => it.pretreatment == results[0].pretreatment)
    }

    invariant every j in 0..days.size {
      every i in 0..j { days[i].sown_on < days[j].sown_on }
    }

    invariant every i in 0..done {
      any day in days { day.sown_on == in_order[i].sown_on }
    }

    invariant every day in days { adds_up(day, in_order[..done]) }

    if days.last() is some(last) and last.sown_on == next.sown_on {
      days[days.size - 1] = Reading {
        ..next,
        sown: last.sown + next.sown,
        sprouted: last.sprouted + next.sprouted,
      }
    } else {
      prove every dish in in_order[..done] { dish.sown_on < next.sown_on }
      prove sown_that_day(in_order[..done], next.sown_on) == 0
      prove sprouted_that_day(in_order[..done], next.sown_on) == 0
      days.push(next)
    }
  }

  days
}

spec fn adds_up(day: Reading, dishes: [Reading]) -> Bool {
  day.sown == sown_that_day(dishes, day.sown_on)
    and day.sprouted == sprouted_that_day(dishes, day.sown_on)
}

spec fn sown_that_day(dishes: [Reading], day: time.Date) -> Int {
  dishes.sum(it => if it.sown_on == day { it.sown } else { 0 })
}

spec fn sprouted_that_day(dishes: [Reading], day: time.Date) -> Int {
  dishes.sum(it => if it.sown_on == day { it.sprouted } else { 0 })
}

spec fn is_one_series(readings: [Reading]) -> Bool {
  every j in 0..readings.size {
    every i in 0..j {
      readings[i].pretreatment == readings[j].pretreatment
        and readings[i].sown_on < readings[j].sown_on
    }
  }
}

// Each result is held against the best since the last decline. Going by just the one before would
// miss a slow slide, and going by the best of all would count the same fall at every later test.
fn declines(readings: [Reading]) -> List<Fall> {
  proved require is_one_series(readings)

  claim every decline in result { is_evidence(decline) }

  // No large fall goes unnoticed, however slowly it came.
  claim if result.is_empty() {
    every j in 0..readings.size {
      every i in 0..j {
        readings[i].percent() - readings[j].percent() < decline_points
      }
    }
  }

  var found = List<Fall>(), benchmark = readings.first() else return []
  for done, reading in readings {
    invariant every decline in found { is_evidence(decline) }
    invariant any i in 0..max(done, 1) { benchmark == readings[i] }
    invariant if found.is_empty() {
      every j in 0..done {
        readings[j].percent() <= benchmark.percent() and every i in 0..j {
          readings[i].percent() - readings[j].percent() < decline_points
        }
      }
    }

    if fall(benchmark, reading) is some(decline) {
      found.push(decline)
      benchmark = reading
    } else if reading.percent() >= benchmark.percent() {
      benchmark = reading
    }
  }

  found
}

// The fall from the best result to the latest, if that's far enough to collect the batch again.
fn fading(readings: [Reading]) -> Fall? {
  (best, latest) = (try readings.max_by(it => it.percent()), try readings.last())
  if 100 * latest.percent() >= fading_percent_of_best * best.percent() { return none }
  fall(best, latest)
}

// Seed that never sprouted has nothing to fall from, and would otherwise look sound for ever.
pub fn barely_sprouts(all: [Series]) -> Bool {
  not all.is_empty()
    and all.all(it => it.readings.last() is some(last) and last.percent() < poor_percent)
}
