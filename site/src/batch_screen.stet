// One batch: how it's doing, what's left of it, and its tests.
import icons { Icon }
import locale
import widgets/tabs
import ../../src/account
import ../../src/batch_record { BatchRecord }
import ../../src/history
import ./batch_cards { ScheduleCard, SeedsCard, Warnings }
import ./chart { Chart }
import ./curator_menu { CuratorMenu }
import ./history_list { HistoryList }
import ./layout { Shell }
import ./site_form { SitePanel }
import ./sow_dialog { SowDialog }
import ./trial_table { TrialTable }
import ./wording { ConditionBadge }

table Part | label: Str {
  tests    | "Tests"
  history  | "History"
  site     | "Collection site"
}

view BatchScreen(id: Text) at "/batches/{id}" in Shell {
  live me = await Server.account.me()
  live batch = await Server.batch_record.get(id)
  live lines = await Server.history.of_batch(id)
  var is_sowing = false
  var part = Part.tests

  <title>"{@batch.details.number} {@batch.details.species}"</title>
  <header>
    <Heading batch={@batch}/>
    if @me.role is :curator { <CuratorMenu batch={@batch}/> }
    if @batch.outlook.due_on is not none {
      <button class="primary" on.click={@is_sowing = true}>
        <Icon name={icons.sprout}/>"Record a test"
      </button>
    }
  </header>
  if @is_sowing { <SowDialog batch_id={id} on.close={@is_sowing = false}/> }
  <Warnings batch={@batch} may_replace={@me.role is :curator}/>
  if not @batch.outlook.series.is_empty() {
    <div class="card stack">
      <h2>"How well it sprouts"</h2>
      <Chart all={@batch.outlook.series} today={@batch.today} due_on={@batch.outlook.due_on}/>
    </div>
  }
  <div class="columns">
    <ScheduleCard batch={@batch}/>
    <SeedsCard batch={@batch}/>
  </div>
  <tabs.Tabs
    id="parts"
    aria-label="Records"
    items={Part.all.filter(it => it is not :site or @me.role is :curator)}
    selected={@part}
    on.select={@part = value}
  >
    view label(tab) { {tab.label} }
  </tabs.Tabs>
  <tabs.Panel id="parts">
    match @part {
      :tests if @batch.trials.is_empty() => <p class="empty">
        "This batch hasn't been tested yet."
      </p>
      :tests => <TrialTable batch={@batch}/>
      :history => <HistoryList lines={@lines}/>
      :site => {}
    }

    // This is hidden and not removed, since nothing else keeps what's typed in it.
    if @me.role is :curator {
      <div hidden={@part is not :site}><SitePanel batch_id={id}/></div>
    }
  </tabs.Panel>
}

view Heading(batch: BatchRecord) {
  details = batch.details
  facts: List<Text> = [
    details.common_name,
    "Batch {details.number}",
    details.shelf,
    "Collected {locale.date(details.collected_on)}",
  ]

  <hgroup>
    <div class="row">
      <h1 class="species">{details.species}</h1>
      <ConditionBadge condition={batch.condition}/>
    </div>
    <p>{facts.filter(it => not it.is_blank()).join(" · ")}</p>
    if not details.notes.is_blank() { <p class="written">{details.notes}</p> }
  </hgroup>
}
