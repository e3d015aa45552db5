// The rows of the first screen's lists.
import locale
import time
import ../../src/agenda { Dish, DueTest, Packet, ToCollect }
import ./wording

pub view DueRow(due: DueTest, today: time.Date, on.sow) {
  is_due = due.due_on <= today
  verb = if due.is_check { "Check" } else { "Repeat" }
  advice = if due.pretreatment is some(name) { "{verb}: {name}" } else { "No result yet" }

  <li>
    <div><PacketName packet={due.packet} detail={advice}/></div>
    <span class={if is_due { "badge warning" } else { "muted" }} data-tip={locale.date(due.due_on)}>
      {wording.due(due.due_on, today)}
    </span>
    <button class="small" aria-label="Record a test of {due.packet.number}" on.click={on.sow()}>
      "Record a test"
    </button>
  </li>
}

pub view DishRow(dish: Dish, today: time.Date, on.count) {
  sowing = dish.trial.sowing

  <li>
    <div>
      <PacketName packet={dish.packet} detail={sowing.pretreatment}/>
      <small>
        "{dish.trial.sown_by} sowed {wording.seeds(sowing.seeds)} on {locale.date(sowing.sown_on)}"
      </small>
    </div>
    if dish.ready_on <= today {
      <span class="badge success">"Ready to count"</span>
    } else {
      <span class="muted">"Ready in {wording.span(time.days_between(today, dish.ready_on))}"</span>
    }
    <button
      class="small"
      aria-label="Enter result for {dish.packet.number}, {sowing.pretreatment}"
      on.click={on.count()}
    >
      "Enter result"
    </button>
  </li>
}

pub view ToCollectRow(batch: ToCollect) {
  <li>
    <div>
      <PacketName packet={batch.packet} detail="{wording.seeds(batch.spare)} spare"/>
      for i, warning in batch.warnings key i { <p class="reason">{wording.warning(warning)}</p> }
    </div>
  </li>
}

view PacketName(packet: Packet, detail: Text) {
  facts: List<Text> = [packet.number, packet.shelf, detail]

  <a class="species" href="/batches/{packet.id}">{packet.species}</a>
  <small>{facts.filter(it => not it.is_blank()).join(" · ")}</small>
}
