// Whether a batch has to be collected again.
import ../share/thresholds { comfortable_test_count, poor_percent }
import ../share/viability { Fall, Series }
import ./records { Batch }

// A reason to collect a batch again.
pub type Warning = fading(Fall) | barely_sprouts | running_out(tests_left: Int)

pub fn of(series: [Series], tests_left: Int) -> List<Warning> {
  claim every fall: Fall {
    result.has(:fading(fall)) == series.any(it => it.fading == some(fall))
  }

  claim result.has(:barely_sprouts) == viability.barely_sprouts(series)
  claim every left: Int {
    result.has(:running_out(left)) == (left == tests_left and left < comfortable_test_count)
  }

  var found = series.filter_map(it => it.fading).map(it => Warning.fading(it))
  if viability.barely_sprouts(series) { found.push(:barely_sprouts) }
  if tests_left < comfortable_test_count { found.push(:running_out(tests_left)) }
  found
}

// ## What the claims mean
// These are written apart from the code above, so keep them apart.

pub spec fn is_warranted(warning: Warning, batch: Batch, series: [Series]) -> Bool {
  spare = max(0, batch.stock.stored - batch.details.reserve)
  match warning {
    :fading(fall) => any found in series { found.fading == some(fall) }
    :barely_sprouts => series.size > 0 and every found in series {
      found.readings.last() is some(latest) and latest.percent() < poor_percent
    }
    :running_out(tests_left) => spare < comfortable_test_count * batch.details.test_size
      and tests_left == spare / batch.details.test_size
  }
}
