// A batch's history, with the seeds that were stored after each event.
import locale
import ../../src/history { Line }
import ../../src/records { Event, Outcome, Sowing }
import ./wording

pub view HistoryList(lines: List<Line>) {
  <ul class="list history">
    for line in lines {
      <li>
        <div>"{line.name} {describe(line.event)}" <small>{locale.date(line.day)}</small></div>
        <span class="number muted">"{line.stored.with_commas()} stored"</span>
      </li>
    }
  </ul>
}

fn describe(event: Event) -> Text {
  match event {
    :received => "entered the batch."
    :sown(sowing) => "drew {wording.seeds(sowing.seeds)} for {test_name(sowing)}."
    :ended(sowing, outcome) => ending(sowing, outcome)
  }
}

fn ending(sowing: Sowing, outcome: Outcome) -> Text {
  match outcome {
    :growing => "left {test_name(sowing)} growing."
    :counted(sprouted) =>
      "counted {sprouted.with_commas()} of {sowing.seeds.with_commas()} in {test_name(sowing)}."
    :spoiled(reason) => "marked {test_name(sowing)} as spoiled: {reason}"
    :struck_out(reason) => "struck out {test_name(sowing)}: {reason}"
  }
}

fn test_name(sowing: Sowing) -> Text {
  "the test of {locale.date(sowing.sown_on)} ({sowing.pretreatment})"
}
