// The dates along the bottom of a chart.
import time

pub data Axis { first: time.Date, last: time.Date }

// How far along the axis a day is, in percent. There's a margin, so that no dot sits on an edge.
pub fn Axis.position(self, day: time.Date) -> F64 {
  length = max(1, time.days_between(@first, @last))
  4.0 + 92.0 * F64(time.days_between(@first, day)) / F64(length)
}

// This many labels fit on a phone.
const most_ticks = 5

// The months from one tick to the next.
pub fn Axis.step(self) -> Int {
  months = month_index(@last) - month_index(@first)
  steps: List<Int> = [1, 3, 6, 12, 24, 60, 120]
  steps.first_where(step => months <= step * most_ticks)
    else (120 * months.ceil_div(120 * most_ticks))
}

// The first days of the months that get a label.
pub fn Axis.ticks(self) -> List<time.Date> {
  var ticks = List<time.Date>()
  step = @step()
  for index in month_index(@first).ceil_div(step) * step..=month_index(@last) by step {
    if time.Date.of(index / 12, index % 12 + 1, 1) is some(day) and day >= @first {
      ticks.push(day)
    }
  }

  ticks
}

fn month_index(day: time.Date) -> Int { day.year * 12 + day.month - 1 }
