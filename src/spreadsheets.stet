// The ledger as CSV, for reports and for sharing with other seed banks. Sites are left out.
import csv
import server/backend { User }
import ../share/viability { Series }
import ./access
import ./account
import ./change
import ./judging
import ./outlook { Outlook }
import ./records { Batch, Trial }
import ./state { State }

// Excel needs this mark to read the file as UTF-8.
const byte_order_mark = "\u{feff}"

export query batches(user: User, db: State) -> Text {
  var sheet = csv.Writer.for_people(',', [:codes, :words, :words, :words])
  sheet.write_row([
    "Batch", "Species", "Common name", "Shelf", "Collected", "Received", "Stored", "Tested",
    "Reserve", "Standing", "Change",
  ])
  for (id, batch) in access.batches(db, user) {
    sheet.write_row(batch_row(batch, outlook.of_saved(db, user, id, batch)))
  }

  "{byte_order_mark}{sheet.take_text()}"
}

fn batch_row(batch: Batch, forecast: Outlook) -> List<Text> {
  (details, stock) = (batch.details, batch.stock)
  [
    details.number,
    details.species,
    details.common_name,
    details.shelf,
    "{details.collected_on}",
    "{stock.received}",
    "{stock.stored}",
    "{stock.tested}",
    "{details.reserve}",
    batch.standing.name.replace("_", " "),
    if change.of(forecast.series) is some(step) { "{step.points()}" } else { "" },
  ]
}

export query tests(user: User, db: State) -> Text {
  var sheet = csv.Writer.for_people(',', [
    :codes, :words, :general, :words, :general, :general, :words, :words, :words, :words,
  ])
  sheet.write_row([
    "Batch", "Species", "Sown on", "Pretreatment", "Seeds used", "Sprouted", "Outcome", "Sown by",
    "Note", "Judged as",
  ])
  for (id, batch) in access.batches(db, user) {
    trials = access.trials_of(db, user, id).map(it => it.1).sorted_by(it => it.sowing.sown_on)
    series = judging.series_of(batch, trials)
    for trial in trials { sheet.write_row(trial_row(db, batch, trial, series)) }
  }

  "{byte_order_mark}{sheet.take_text()}"
}

fn trial_row(db: State, batch: Batch, trial: Trial, series: [Series]) -> List<Text> {
  [
    batch.details.number,
    batch.details.species,
    "{trial.sowing.sown_on}",
    trial.sowing.pretreatment,
    "{trial.seeds_used()}",
    if trial.outcome is :counted(sprouted) { "{sprouted}" } else { "" },
    trial.outcome.name.replace("_", " "),
    account.name_of(db, trial.sown_by),
    trial.sowing.note,
    judged_as_cell(trial, series),
  ]
}

fn judged_as_cell(trial: Trial, series: [Series]) -> Text {
  if trial.outcome is not :counted(_) { return "" }
  match viability.verdict_on(series, trial.sowing.pretreatment, trial.sowing.sown_on) {
    :too_few => "too few"
    :judged(:steady) => ""
    :judged(finding) => finding.name.replace("_", " ")
  }
}
