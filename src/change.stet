// A batch's last result, and which way it's heading. The list and the spreadsheet show these, and
// nothing is scheduled by them.
import time
import unicode
import ../share/viability { Reading, Series }
import ./best_result { has_the_best }
import ./judging { is_charted }

// The newest result. Of several pretreatments on that day, it's the one that did best.
pub fn last_result(series: [Series]) -> Reading? {
  claim if is_charted(series) { is_the_latest(result, series) }

  series.filter_map(it => it.readings.last()).max_by(it => (it.sown_on, it.percent()))
}

// Which way a batch is heading. One that crosses pretreatments can't be made, since sound seed
// would seem to be losing ground whenever a weaker one was tried.
pub data Change { from: Reading, to: Reading }
  where from.pretreatment == to.pretreatment and from.sown_on < to.sown_on

pub fn Change.points(self) -> Int {
  claim @from.percent() + result == @to.percent()

  @to.percent() - @from.percent()
}

// The lowest last step of the chart's lines that have the best result or the newest. The newest
// alone may be a control's, which says nothing of a fall in the others.
pub fn of(series: [Series]) -> Change? {
  claim if is_charted(series) { is_the_change(result, series) }

  // Whatever else is sown, the list shows a fall in the pretreatment that has worked best.
  claim if is_charted(series) {
    every found in series {
      if has_the_best(found, series) and found.readings[..] is [.., before, after] {
        result is some(change) and change.points() <= after.percent() - before.percent()
      }
    }
  }

  // Seed that has never done worse with any pretreatment is never said to be going down.
  claim if is_charted(series) and result is some(change) and change.points() < 0 {
    any found in series {
      any i in 1..found.readings.size {
        found.readings[i].percent() < found.readings[i - 1].percent()
      }
    }
  }

  last = try last_result(series)
  steps = followed_lines(series, last).filter_map(last_step)
  prove if is_charted(series) {
    every step in steps {
      any found in series { is_followed(found, series) and is_last_step(step, found) }
    }
  }

  prove if is_charted(series) {
    every found in series {
      if is_followed(found, series) and found.readings.size >= 2 {
        any step in steps { is_last_step(step, found) }
      }
    }
  }

  lowest(steps, last.sown_on)
}

fn followed_lines(series: [Series], last: Reading) -> List<Series> {
  claim if is_the_latest(last, series) {
    every found: Series {
      result.has(found) == (series.has(found) and is_followed(found, series))
    }
  }

  best = best_result.of(series)
  series.filter(line => {
    best.lines.has(line)
      or line.readings.any(it => it.sown_on == last.sown_on and it.percent() == last.percent())
  })
}

fn lowest(steps: [Change], last_day: time.Date) -> Change? {
  claim if result is some(step) {
    steps.has(step) and every other in steps { goes_first(step, other.from, other.to) }
  } else {
    steps.is_empty()
  }

  steps.min_by(it => {
    (
      it.points(),
      time.days_between(it.from.sown_on, last_day),
      unicode.name_key(it.to.pretreatment),
    )
  })
}

fn last_step(line: Series) -> Change? {
  [.., from, to] = line.readings[..] else return none
  Change { from, to }
}

// ## What the claims mean
// These are written apart from the code above, so keep them apart.

// It's on the chart, where nothing was sown later, or did better on the same day.
spec fn is_the_latest(latest: Reading?, series: [Series]) -> Bool {
  last = latest else return series.is_empty()
  series.any(found => found.readings.has(last)) and every found in series {
    every day in found.readings {
      day.sown_on < last.sown_on
        or (day.sown_on == last.sown_on and day.percent() <= last.percent())
    }
  }
}

// It's the last step of a line that has the best result or the last, and no other such line's goes
// before it. There's none just when each of those lines has only one result.
spec fn is_the_change(change: Change?, series: [Series]) -> Bool {
  step = change
    else return every found in series { not is_followed(found, series) or found.readings.size < 2 }

  series.any(found => is_followed(found, series) and is_last_step(step, found))
    and every found in series {
      if is_followed(found, series) and found.readings[..] is [.., from, to] {
        goes_first(step, from, to)
      }
    }
}

spec fn is_last_step(step: Change, found: Series) -> Bool {
  found.readings[..] is [.., from, to] and step.from == from and step.to == to
}

spec fn is_followed(found: Series, series: [Series]) -> Bool {
  has_the_best(found, series) or any day in found.readings { is_the_latest(day, series) }
}

// It's the lower step, or else the one that began later, or else it's no later by name.
spec fn goes_first(step: Change, from: Reading, to: Reading) -> Bool {
  (own, other) = (step.to.percent() - step.from.percent(), to.percent() - from.percent())
  if own != other { return own < other }
  if step.from.sown_on != from.sown_on { return step.from.sown_on > from.sown_on }
  unicode.name_key(step.to.pretreatment) <= unicode.name_key(to.pretreatment)
}
