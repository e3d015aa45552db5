// A batch's results over time. Each pretreatment has a line of its own, so that the eye doesn't
// compare what the rules don't. Places are given in percent, which keeps the text the same size on
// any screen.
import locale
import time
import ../../share/viability { Reading, Series }
import ./time_axis { Axis }

pub view Chart(all: List<Series>, today: time.Date, due_on: time.Date?) {
  first = all.flat_map(it => it.readings).map(it => it.sown_on).min() else return
  axis = Axis { first, last: max(today, due_on else today) }

  <figure class="chart">
    <svg
      role="img"
      aria-label="The share of seeds that sprouted in each test. The table of tests has the figures."
    >
      <Grid axis={axis}/>
      if due_on is some(day) { <DueLine axis={axis} due_on={day}/> }
      for i, series in all {
        <SeriesLine axis={axis} series={series} color={i % colors}/>
      }
    </svg>
    <figcaption>
      <ul class="legend">
        for i, series in all {
          <li class="series-{i % colors}"><span class="swatch"></span>{series.pretreatment}</li>
        }
        if all.any(it => not it.declines().is_empty()) {
          <li><span class="swatch ring"></span>"Decline"</li>
        }
      </ul>
    </figcaption>
  </figure>
}

const colors = 7

fn x_of(axis: Axis, day: time.Date) -> Text { "{axis.position(day).to_fixed(1)}%" }
fn y_of(percent: Int) -> Text { "{100 - percent}%" }

view Grid(axis: Axis) {
  for percent in [0, 25, 50, 75, 100] {
    <line class="rule" x1="0" x2="100%" y1={y_of(percent)} y2={y_of(percent)}/>
    <text class="y-label" x="-8" y={y_of(percent)} dy="0.35em">"{percent}%"</text>
  }
  for tick in axis.ticks() key "{tick}" {
    <line class="rule" x1={x_of(axis, tick)} x2={x_of(axis, tick)} y1="100%" y2="102%"/>
    <text class="x-label" x={x_of(axis, tick)} y="100%" dy="1.7em">
      if tick.month == 1 { "{tick.year}" } else { {locale.month_name(tick.month, short: true)} }
    </text>
  }
}

view DueLine(axis: Axis, due_on: time.Date) {
  x = x_of(axis, due_on)

  <line class="due" x1={x} x2={x} y1="0" y2="100%"/>
  <text class="due-label" x={x} y="-10">"Next test"</text>
}

view SeriesLine(axis: Axis, series: Series, color: Int) {
  readings = series.readings

  <g class="series series-{color}">
    for i in 1..readings.size {
      <line
        x1={x_of(axis, readings[i - 1].sown_on)}
        y1={y_of(readings[i - 1].percent())}
        x2={x_of(axis, readings[i].sown_on)}
        y2={y_of(readings[i].percent())}
      />
    }
    for i, reading in readings key i {
      is_decline = series.declines().any(it => it.to == reading)
      <Dot
        axis={axis}
        reading={reading}
        is_decline={is_decline}
        has_label={is_decline or i == 0 or i == readings.size - 1}
      />
    }
  </g>
}

view Dot(axis: Axis, reading: Reading, is_decline: Bool, has_label: Bool) {
  (x, y) = (x_of(axis, reading.sown_on), y_of(reading.percent()))

  if is_decline { <circle class="ring" cx={x} cy={y} r="10"/> }
  <circle
    class="dot"
    cx={x}
    cy={y}
    r="5"
    data-tip="{reading.pretreatment}, {locale.date(reading.sown_on)}: {reading.sprouted} of {reading.sown} sprouted"
  />
  if has_label { <text x={x} y={y} dy="-15">"{reading.percent()}%"</text> }
}
