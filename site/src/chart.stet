// A batch's results over time. Each pretreatment has a line of its own, so that the eye doesn't
// compare what the rules don't. Places are given in percent, which keeps the text the same size on
// any screen.
import locale
import time
import ../../share/viability { Finding, Reading, Series }
import ./time_axis { Axis }
import ./wording

pub view Chart(all: List<Series>, today: time.Date, due_on: time.Date?) {
  first = all.flat_map(it => it.readings).map(it => it.sown_on).min() else return
  axis = Axis { first, last: max(today, due_on else today) }

  <figure class="chart">
    <svg
      role="img"
      aria-label="The share of seeds that sprouted in each test. The table of tests has the figures."
    >
      <Grid axis={axis}/>
      if due_on is some(day) { <DueLine axis={axis} due_on={day}/> }
      for i, series in all {
        <SeriesLine axis={axis} series={series} color={i % colors}/>
      }
    </svg>
    <figcaption>
      <ul class="legend">
        for i, series in all {
          <li class="series-{i % colors}"><span class="swatch"></span>{series.pretreatment}</li>
        }
        for finding in one_of_each_mark(all) key finding.name {
          <li>
            <svg class="key" aria-hidden="true"><Mark finding={finding} x="50%" y="50%"/></svg>
            {wording.finding_label(finding)}
          </li>
        }
      </ul>
    </figcaption>
  </figure>
}

const colors = 7

fn one_of_each_mark(all: [Series]) -> List<Finding> {
  findings = all.flat_map(it => it.findings)
  ["dip", "decline", "lifted_decline"].filter_map(
    name => findings.first_where(it => it.name == name)
  )
}

fn x_of(axis: Axis, day: time.Date) -> Text { "{axis.position(day).to_fixed(1)}%" }
fn y_of(percent: Int) -> Text { "{100 - percent}%" }

view Grid(axis: Axis) {
  for percent in [0, 25, 50, 75, 100] {
    <line class="rule" x1="0" x2="100%" y1={y_of(percent)} y2={y_of(percent)}/>
    <text class="y-label" x="-8" y={y_of(percent)} dy="0.35em">"{percent}%"</text>
  }
  for tick in axis.ticks() key "{tick}" {
    <line class="rule" x1={x_of(axis, tick)} x2={x_of(axis, tick)} y1="100%" y2="102%"/>
    <text class="x-label" x={x_of(axis, tick)} y="100%" dy="1.7em">
      if tick.month == 1 { "{tick.year}" } else { {locale.month_name(tick.month, short: true)} }
    </text>
  }
}

view DueLine(axis: Axis, due_on: time.Date) {
  x = x_of(axis, due_on)

  <line class="due" x1={x} x2={x} y1="0" y2="100%"/>
  <text class="due-label" x={x} y="-10">"Next test"</text>
}

view SeriesLine(axis: Axis, series: Series, color: Int) {
  readings = series.readings

  <g class="series series-{color}">
    for i in 1..readings.size {
      <line
        x1={x_of(axis, readings[i - 1].sown_on)}
        y1={y_of(readings[i - 1].percent())}
        x2={x_of(axis, readings[i].sown_on)}
        y2={y_of(readings[i].percent())}
      />
    }
    for i, reading in readings key i {
      finding = series.findings[i]
      <Dot
        axis={axis}
        reading={reading}
        finding={finding}
        has_label={finding is :decline(_) | :lifted_decline(_) or i == 0 or i == readings.size - 1}
      />
    }
  </g>
}

view Dot(axis: Axis, reading: Reading, finding: Finding, has_label: Bool) {
  (x, y) = (x_of(axis, reading.sown_on), y_of(reading.percent()))
  verdict = if wording.mark(finding) is some(words) { ". {words}" } else { "" }

  <Mark finding={finding} x={x} y={y}/>
  <circle
    class="dot"
    cx={x}
    cy={y}
    r="5"
    data-tip="{reading.pretreatment}, {locale.date(reading.sown_on)}: {reading.sprouted} of {reading.sown} sprouted{verdict}"
  />
  if has_label { <text x={x} y={y} dy="-15">"{reading.percent()}%"</text> }
}

// Each kind has its own outline, so that they don't differ by colour alone.
view Mark(finding: Finding, x: Text, y: Text) {
  match finding {
    :steady => {}
    :dip(_) => <circle class="mark dip" cx={x} cy={y} r="10" stroke-dasharray="4 3.85"/>
    :decline(_) => <circle class="mark decline" cx={x} cy={y} r="10"/>
    :lifted_decline(_) => <rect
      class="mark lifted"
      x={x}
      y={y}
      width="18"
      height="18"
      transform="translate(-9 -9)"
    />
  }
}
