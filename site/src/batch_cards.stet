// The parts of a batch's screen that sum it up.
import icons { Icon }
import locale
import time
import ../../share/viability { Fall }
import ../../src/batch_record { BatchRecord }
import ./wording

pub view Warnings(batch: BatchRecord, may_replace: Bool) {
  if not batch.outlook.warnings.is_empty() {
    <div class="alert danger warnings">
      <Icon name={icons.triangle_alert}/>
      <div>
        <strong>"Collect this seed again"</strong>
        for i, warning in batch.outlook.warnings key i { <p>{wording.warning(warning)}</p> }
        if may_replace {
          <a href="/new-batch?replaces={batch.id}">"Enter its replacement"</a>
        }
      </div>
    </div>
  }
  if batch.standing is not :in_use {
    <div class="alert">
      <Icon name={icons.archive}/>
      <p>
        "This batch is retired, so it takes no more tests. "
        if batch.standing is :replaced(id) {
          <a href="/batches/{id}">"See the batch that replaced it"</a>
        }
      </p>
    </div>
  }
}

pub view ScheduleCard(batch: BatchRecord) {
  outlook = batch.outlook
  declines: List<Fall> = outlook.series.flat_map(it => it.declines()).sorted_by(it => it.to.sown_on)

  <div class="card stack schedule">
    <h2>"Next test"</h2>
    if outlook.due_on is some(due_on) {
      <p class="row">
        <span class="figure">{locale.date(due_on)}</span>
        <span class="badge" class.warning={due_on <= batch.today}>
          {wording.due(due_on, batch.today)}
        </span>
      </p>
    } else {
      <p class="figure">"None can be sown"</p>
    }
    if outlook.check is some(dip) { <p>{check_sentence(dip)}</p> }
    if batch.standing is :in_use {
      <p>{interval_sentence(batch.details.interval_months, outlook.interval_months)}</p>
    }
    if last_test(batch) is some(day) {
      <p class="muted">{last_test_sentence(batch, day)}</p>
      if outlook.due_on is not none and outlook.last_sown_on != day {
        <p class="muted">
          "It doesn't put off the next, since it had too few seeds or its pretreatment hasn't matched the batch's best."
        </p>
      }
    }
    if not declines.is_empty() {
      <ul class="declines">
        for i, decline in declines key i {
          <li><Icon name={icons.trending_down}/>{wording.fall(decline)}</li>
        }
      </ul>
    }
  </div>
}

fn check_sentence(dip: Fall) -> Text {
  (name, from, to) = (dip.to.pretreatment, wording.result(dip.from), wording.result(dip.to))
  "This test is a check. {name} gave {from}, but {to}. That may only be bad luck, so test it again with {name}."
}

fn last_test(batch: BatchRecord) -> time.Date? {
  batch.trials.first_where(it => it.progress.outcome is :growing | :counted(_))?.sowing.sown_on
}

fn last_test_sentence(batch: BatchRecord, sown_on: time.Date) -> Text {
  is_growing =
    batch.trials.any(it => it.sowing.sown_on == sown_on and it.progress.outcome is :growing)
  ending = if is_growing { ", and is still growing." } else { "." }
  "The last test was sown on {locale.date(sown_on)}{ending}"
}

fn interval_sentence(planned: Int, current: Int) -> Text {
  often = if current == 1 { "every month" } else { "every {current} months" }
  if current == planned { return "It's tested {often}." }
  "It's tested {often}, down from {planned} because it has declined."
}

// The bar is all the seeds received. Tests eat into it from the right, and stop at the reserve.
pub view SeedsCard(batch: BatchRecord) {
  (stock, spare) = (batch.stock, batch.outlook.spare)
  parts: List<(Literal, Str, Int)> = [
    ("reserve", "In reserve", stock.stored - spare),
    ("spare", "Spare", spare),
    ("tested", "Tested", stock.tested),
  ]

  <div class="card stack seeds">
    <h2>"Seeds"</h2>
    <p>
      <span class="figure">"{stock.stored.with_commas()} stored"</span>
      <span class="muted">
        " + {stock.tested.with_commas()} tested = {stock.received.with_commas()} received"
      </span>
    </p>
    <div class="seed-bar" aria-hidden="true">
      for (part, _, count) in parts.filter(it => it.2 > 0) key part {
        <span class={part} style.flex-grow="{count}"></span>
      }
    </div>
    <ul class="legend">
      for (part, label, count) in parts key part {
        <li><span class="swatch {part}"></span>"{label} "<strong>{count.with_commas()}</strong></li>
      }
    </ul>
    if batch.standing is :in_use { <p class="muted">{supply_sentence(batch)}</p> }
  </div>
}

fn supply_sentence(batch: BatchRecord) -> Text {
  shortfall = batch.details.reserve - batch.stock.stored
  if shortfall > 0 {
    return "That's {wording.seeds(shortfall)} short of the reserve of {batch.details.reserve.with_commas()}."
  }

  tests = batch.outlook.tests_left.with_noun("more test", "more tests")
  "There's enough for {tests} of {wording.seeds(batch.details.test_size)}."
}
