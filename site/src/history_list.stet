// A batch's history, with the seeds that were stored after each event.
import locale
import ../../src/history { Line }
import ../../src/records { Details, Outcome, Sowing }
import ./wording

pub view HistoryList(lines: List<Line>) {
  <ul class="list history">
    for line in lines {
      <li>
        <div>"{line.name} {describe(line)}" <small>{locale.date(line.day)}</small></div>
        <span class="number muted">"{line.stored.with_commas()} stored"</span>
      </li>
    }
  </ul>
}

fn describe(line: Line) -> Text {
  match line.event {
    :received => "entered the batch."
    :sown(sowing) => "drew {wording.seeds(sowing.seeds)} for {test_name(sowing)}."
    :ended(sowing, outcome) => ending(sowing, outcome)
    :corrected(was, now, has_changed_note, reason) => {
      var changed = changes(labelled_sowing(was), labelled_sowing(now))
      if has_changed_note { changed.push("the note") }
      "corrected {test_name(was)}, changing {locale.list(changed)}: {reason}"
    }
    :edited(was, now) => {
      var changed = changes(labelled_details(was), labelled_details(now))
      if line.has_changed_notes { changed.push("the notes") }
      "changed {locale.list(changed)}."
    }
    :retired => "retired the batch."
    :replaced(number) => "replaced the batch with a fresh collection, {number}."
    :restored => "brought the batch back into use."
    :recounted(was, reason) =>
      "recounted the seeds, which had stood at {was.with_commas()}: {reason}"
  }
}

fn ending(sowing: Sowing, outcome: Outcome) -> Text {
  match outcome {
    :growing => "left {test_name(sowing)} growing."
    :counted(sprouted) =>
      "counted {sprouted.with_commas()} of {sowing.seeds.with_commas()} in {test_name(sowing)}."
    :spoiled(reason) => "marked {test_name(sowing)} as spoiled: {reason}"
    :struck_out(reason) => "struck out {test_name(sowing)}: {reason}"
  }
}

fn test_name(sowing: Sowing) -> Text {
  "the test of {locale.date(sowing.sown_on)} ({sowing.pretreatment})"
}

fn changes(before: [(Text, Text)], after: [(Text, Text)]) -> List<Text> {
  var found = List<Text>()
  for i, (label, value) in after {
    if value != before[i].1 { found.push("the {label} from {before[i].1} to {value}") }
  }

  found
}

fn labelled_sowing(sowing: Sowing) -> List<(Text, Text)> {
  [
    ("seeds", sowing.seeds.with_commas()),
    ("pretreatment", sowing.pretreatment),
    ("day", locale.date(sowing.sown_on)),
  ]
}

fn labelled_details(details: Details) -> List<(Text, Text)> {
  [
    ("number", "“{details.number}”"),
    ("species", "“{details.species}”"),
    ("common name", "“{details.common_name}”"),
    ("shelf", "“{details.shelf}”"),
    ("collection date", locale.date(details.collected_on)),
    ("interval", wording.months(details.interval_months)),
    ("test size", details.test_size.with_commas()),
    ("reserve", details.reserve.with_commas()),
  ]
}
