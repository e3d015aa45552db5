// The words and small marks that several screens use, so that they all say things the same way.
import locale
import time
import ../../share/thresholds { poor_percent }
import ../../share/viability { Fall, Finding, Reading }
import ../../src/catalogue { Condition }
import ../../src/warnings { Warning }

pub fn seeds(count: Int) -> Text {
  if count == 1 { "1 seed" } else { "{count.with_commas()} seeds" }
}

pub fn months(count: Int) -> Text { count.with_noun("month", "months") }

// A stretch of time, in the unit that a person would use.
pub fn span(days: Int) -> Text {
  if days < 14 { return days.with_noun("day", "days") }
  if days < 63 { return "{days / 7} weeks" }
  if days < 731 { "{days * 12 / 365} months" } else { "{days / 365} years" }
}

pub fn due(due_on: time.Date, today: time.Date) -> Text {
  days = time.days_between(today, due_on)
  if days == 0 {
    "Due today"
  } else if days < 0 {
    "{span(-days)} overdue"
  } else {
    "In {span(days)}"
  }
}

expect [1, 13, 14, 62, 63, 730, 731].map(span)
  == ["1 day", "13 days", "2 weeks", "8 weeks", "2 months", "24 months", "2 years"]

pub fn fall(evidence: Fall) -> Text {
  "{evidence.to.pretreatment}: {result(evidence.from)}, down to {result(evidence.to)}."
}

pub fn result(reading: Reading) -> Text {
  "{reading.percent()}% in {locale.date(reading.sown_on, :month_and_year)}"
}

pub fn change(points: Int) -> Text {
  if points == 0 { return "No change" }
  direction = if points < 0 { "Down" } else { "Up" }
  "{direction} {points.abs().with_noun("point", "points")}"
}

expect [-100, -1, 0, 1, 2].map(change)
  == ["Down 100 points", "Down 1 point", "No change", "Up 1 point", "Up 2 points"]

pub table finding_label(finding: Finding) -> Str {
  :steady            => ""
  :dip(_)            => "Dip"
  :decline(_)        => "Decline"
  :lifted_decline(_) => "Lifted decline"
}

// This has both figures, since a replicate's own may not be its whole result's.
pub fn mark(finding: Finding) -> Text? {
  evidence = try finding.fall()
  "{finding_label(finding)}: {evidence.from.percent()}% to {evidence.to.percent()}%"
}

pub fn warning(reason: Warning) -> Text {
  match reason {
    :fading(evidence) => "It's fading. {fall(evidence)}"
    :barely_sprouts => "It barely sprouts. Nothing that's been tried reaches {poor_percent}%, so it's dead or needs another pretreatment."
    :running_out(0) => "It has run out. There isn't enough spare seed for a full test."
    :running_out(tests) =>
      "It's running out. There's seed for {tests.with_noun("more test", "more tests")}."
  }
}

pub table condition_label(condition: Condition) -> Str {
  :collect_again => "Collect again"
  :needs_check   => "Needs a check"
  :declined      => "Has declined"
  :steady        => "No decline"
  :untested      => "No result yet"
  :retired       => "Retired"
}

pub view ConditionBadge(condition: Condition) {
  <span
    class="badge"
    class.danger={condition is :collect_again}
    class.warning={condition is :needs_check | :declined}
    class.success={condition is :steady}
  >
    {condition_label(condition)}
  </span>
}

// A date, and how far off it is.
pub view DueDate(due_on: time.Date, today: time.Date) {
  <span class="two-lines">
    <span>{locale.date(due_on)}</span>
    <small class={if due_on <= today { "warning" } else { "muted" }}>
      {due(due_on, today)}
    </small>
  </span>
}
