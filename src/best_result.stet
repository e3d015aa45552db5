// A batch's best result, and the pretreatments that gave it. The schedule and the change both go
// by those, since they show a decline soonest.
import ../share/thresholds { poor_percent }
import ../share/viability { Series }

// `lines` are those of the chart that have the best result or share it, however low that is.
pub data Best { percent: Int, lines: List<Series> }

pub fn of(series: [Series]) -> Best {
  claim every found: Series {
    result.lines.has(found) == (series.has(found) and has_the_best(found, series))
  }

  claim every name: Text {
    result.is_worth_repeating(name) == has_matched_the_best(name, series)
  }

  percent = best_percent(series)
  prove every name: Text {
    if percent >= poor_percent and has_matched_the_best(name, series) {
      any own in series {
        own.pretreatment == name and own.readings.any(it => it.percent() == percent)
      }
    }
  }

  Best { percent, lines: series.filter(line => line.readings.any(it => it.percent() == percent)) }
}

// Whether a test with this pretreatment is one that the schedule waits for. Until a result shows
// some life, the seed may only be dormant, so anything is worth trying. The change has no such
// exception, since it only reports what has happened, and goes by `lines`.
pub fn Best.is_worth_repeating(self, pretreatment: Str) -> Bool {
  @percent < poor_percent or @lines.any(it => it.pretreatment == pretreatment)
}

fn best_percent(series: [Series]) -> Int {
  claim every found in series {
    every day in found.readings { day.percent() <= result }
  }

  claim result == 0 or any found in series {
    any day in found.readings { day.percent() == result }
  }

  series.flat_map(line => line.readings.map(it => it.percent())).max() else 0
}

// ## What the claims mean
// These are written apart from the code above, so keep them apart.

pub spec fn has_the_best(found: Series, series: [Series]) -> Bool {
  any own in found.readings {
    every other in series {
      every day in other.readings { day.percent() <= own.percent() }
    }
  }
}

// It has done as well as every result that shows some life.
pub spec fn has_matched_the_best(pretreatment: Str, series: [Series]) -> Bool {
  every found in series {
    every day in found.readings {
      day.percent() < poor_percent or any own in series {
        own.pretreatment == pretreatment and own.readings.any(it => it.percent() >= day.percent())
      }
    }
  }
}
