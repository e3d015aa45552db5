// One batch: how it's doing, what's left of it, and its tests.
import locale
import ../../src/batch_record { BatchRecord }
import ./batch_cards { ScheduleCard, SeedsCard, Warnings }
import ./layout { Shell }
import ./trial_table { TrialTable }
import ./wording { ConditionBadge }

view BatchScreen(id: Text) at "/batches/{id}" in Shell {
  live batch = await Server.batch_record.get(id)

  <title>"{@batch.details.number} {@batch.details.species}"</title>
  <header>
    <Heading batch={@batch}/>
  </header>
  <Warnings batch={@batch}/>
  <div class="columns">
    <ScheduleCard batch={@batch}/>
    <SeedsCard batch={@batch}/>
  </div>
  <section>
    <h2>"Tests"</h2>
    <TrialTable batch={@batch}/>
  </section>
}

view Heading(batch: BatchRecord) {
  details = batch.details
  facts: List<Text> = [
    details.common_name,
    "Batch {details.number}",
    details.shelf,
    "Collected {locale.date(details.collected_on)}",
  ]

  <hgroup>
    <div class="row">
      <h1 class="species">{details.species}</h1>
      <ConditionBadge condition={batch.condition}/>
    </div>
    <p>{facts.filter(it => not it.is_blank()).join(" · ")}</p>
    if not details.notes.is_blank() { <p class="written">{details.notes}</p> }
  </hgroup>
}
