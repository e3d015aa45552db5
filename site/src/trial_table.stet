// A batch's tests.
import fields
import locale
import time
import extra/data_table
import ../../share/viability { Reading, Series, Verdict }
import ../../src/batch_record { BatchRecord, ListedTrial }
import ./result_dialog { ResultDialog }
import ./wording

// The fields that the table sorts by.
data TrialRow {
  id: Text,
  sown_on: time.Date,
  pretreatment: Text,
  seeds: Int,
  percent: Int?,
  note: Text,
}

TrialRow is fields.Fields

fn row_of(trial: ListedTrial) -> TrialRow {
  sowing = trial.sowing
  TrialRow {
    id: trial.progress.id,
    sown_on: sowing.sown_on,
    pretreatment: sowing.pretreatment,
    seeds: sowing.seeds,
    percent: percent_of(trial),
    note: sowing.note,
  }
}

fn percent_of(trial: ListedTrial) -> Int? {
  :counted(sprouted) = trial.progress.outcome else return none
  sowing = trial.sowing
  Reading {
    pretreatment: sowing.pretreatment,
    sown_on: sowing.sown_on,
    sown: sowing.seeds,
    sprouted,
  }.percent()
}

fn has_notes(trial: ListedTrial) -> Bool {
  not trial.sowing.note.is_blank() or trial.progress.outcome is :spoiled(_) | :struck_out(_)
}

pub view TrialTable(batch: BatchRecord) {
  var opened: ListedTrial? = none
  live columns = [
    data_table.column("sown_on", "Sown"),
    data_table.column("pretreatment", "Pretreatment"),
    data_table.column("seeds", "Seeds"),
    data_table.column("percent", "Result"),
    data_table.column(
      "note",
      "Notes",
      sortable: false,
      hidden: not batch.trials.any(has_notes),
      cell_class: "wrap",
    ),
    data_table.actions_column("Actions", width: 120),
  ]
  live table =
    data_table.table(batch.trials.map(row_of), row => row.id, @columns, default_sort: "-sown_on")

  <data_table.Table table={@table} label="Tests">
    view cell(row, field) {
      if batch.trials.first_where(it => it.progress.id == row.id) is some(trial) {
        <Cell trial={trial} all={batch.outlook.series} field={field} on.open={@opened = trial}/>
      }
    }
  </data_table.Table>
  if @opened is some(trial) {
    <ResultDialog species={batch.details.species} trial={trial} on.close={@opened = none}/>
  }
  if @table.page_count > 1 { <data_table.Footer table={@table}/> }
}

view Cell(trial: ListedTrial, all: List<Series>, field: Str, on.open) {
  match field {
    "sown_on" => <span class="two-lines">
      <span>{locale.date(trial.sowing.sown_on)}</span>
      <small class="muted">{trial.sown_by}</small>
    </span>
    "pretreatment" => "{trial.sowing.pretreatment}"
    "seeds" => if trial.progress.outcome is :struck_out(_) {
      <del>{trial.sowing.seeds.with_commas()}</del>
    } else {
      "{trial.sowing.seeds.with_commas()}"
    }
    "percent" => <Result trial={trial} all={all}/>
    "actions" => if trial.may_set_result {
      verb = if trial.progress.outcome is :growing { "Enter result" } else { "Change" }
      <button
        class="small"
        class.ghost={trial.progress.outcome is not :growing}
        aria-label="{verb}: {trial.sowing.pretreatment}, {locale.date(trial.sowing.sown_on)}"
        on.click={on.open()}
      >
        {verb}
      </button>
    }
    else => <span class="two-lines">
      if trial.progress.outcome is :spoiled(reason) | :struck_out(reason) {
        <span>"{trial.outcome_by}: {reason}"</span>
      }
      <span class="muted">{trial.sowing.note}</span>
    </span>
  }
}

view Result(trial: ListedTrial, all: List<Series>) {
  match trial.progress.outcome {
    :growing => <span class="badge primary">"Growing"</span>
    :counted(sprouted) => <span class="two-lines">
      <strong>"{percent_of(trial) else 0}%"</strong>
      <small class="muted">"{sprouted.with_commas()} sprouted"</small>
      <Mark verdict={viability.verdict_on(all, trial.sowing.pretreatment, trial.sowing.sown_on)}/>
    </span>
    :spoiled(_) => <span class="badge">"Spoiled"</span>
    :struck_out(_) => <span class="badge">"Struck out"</span>
  }
}

view Mark(verdict: Verdict) {
  match verdict {
    :too_few => <small class="warning">"Too few to judge"</small>
    :judged(found) => if wording.mark(found) is some(words) {
      <small class.warning={found is :dip(_)} class.danger={found is :decline(_)}>{words}</small>
    }
  }
}
