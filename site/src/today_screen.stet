// The first screen, which has the work that's waiting.
import icons { Icon }
import locale
import ../../share/thresholds { days_of_notice }
import ../../src/account
import ../../src/agenda { Agenda, Dish }
import ./agenda_rows { DishRow, DueRow, ToCollectRow }
import ./layout { Shell }
import ./result_dialog { ResultDialog }
import ./sow_dialog { SowDialog }

view TodayScreen() at "/" in Shell {
  live me = await Server.account.me()
  live work = await Server.agenda.get()

  <title>"Today"</title>
  <header>
    <hgroup><h1>"Today in the seed store"</h1><p>{locale.date(@work.today, :full)}</p></hgroup>
  </header>
  if @work.batch_count == 0 and @work.dishes.is_empty() {
    <div class="empty">
      <Icon name={icons.sprout}/>
      <p>"No batch is in use. Once the curator enters one, its tests are scheduled here."</p>
      if @me.role is :curator {
        <a class="button primary" href="/new-batch">"Enter a batch"</a>
      }
    </div>
  } else {
    <Totals work={@work}/>
    <Lists work={@work}/>
  }
}

view Totals(work: Agenda) {
  ready = work.dishes.count(it => it.ready_on <= work.today)

  <dl class="stats">
    <div>
      <dt>"Tests due"</dt><dd>"{work.due.size}"</dd><dd>"{work.coming_up.size} more coming up"</dd>
    </div>
    <div><dt>"Ready to count"</dt><dd>"{ready}"</dd><dd>"of {work.dishes.size} growing"</dd></div>
    <div>
      <dt>"To collect again"</dt>
      <dd>"{work.to_collect.size}"</dd>
      <dd>"of {work.batch_count.with_noun("batch", "batches")}"</dd>
    </div>
    <div>
      <dt>"Seeds stored"</dt><dd>{work.seeds_stored.with_commas()}</dd><dd>"in batches in use"</dd>
    </div>
  </dl>
}

// The dialogs are here and not in the rows, since someone else's save can take a row away.
view Lists(work: Agenda) {
  var sowing_from: Text? = none
  var counting: Dish? = none

  <div class="columns agenda">
    <div class="stack wide">
      <Shortlist
        id="due"
        title="Tests due"
        icon={icons.calendar_clock}
        items={work.due}
        key_of={due_key}
        empty="No tests are due."
      >
        view row(due) {
          <DueRow due={due} today={work.today} on.sow={@sowing_from = due.packet.id}/>
        }
      </Shortlist>
      <Shortlist
        id="growing"
        title="Growing"
        icon={icons.sprout}
        items={work.dishes}
        key_of={dish_key}
        empty="Nothing is growing."
      >
        view row(dish) {
          <DishRow dish={dish} today={work.today} on.count={@counting = dish}/>
        }
      </Shortlist>
      <Shortlist
        id="coming-up"
        title="Coming up"
        icon={icons.calendar}
        items={work.coming_up}
        key_of={due_key}
        empty="Nothing else falls due in the next {days_of_notice} days."
      >
        view row(due) {
          <DueRow due={due} today={work.today} on.sow={@sowing_from = due.packet.id}/>
        }
      </Shortlist>
    </div>
    <Shortlist
      id="to-collect"
      title="Collect again"
      icon={icons.triangle_alert}
      items={work.to_collect}
      key_of={collect_key}
      empty="No batch is fading or running out."
    >
      view row(batch) { <ToCollectRow batch={batch}/> }
    </Shortlist>
  </div>
  if @sowing_from is some(id) {
    <SowDialog batch_id={id} on.close={@sowing_from = none}/>
  }
  if @counting is some(dish) {
    <ResultDialog species={dish.packet.species} trial={dish.trial} on.close={@counting = none}/>
  }
}

fn due_key(due: agenda.DueTest) -> Text { due.packet.id }
fn dish_key(dish: Dish) -> Text { dish.trial.progress.id }
fn collect_key(batch: agenda.ToCollect) -> Text { batch.packet.id }

const shortlist_size = 8

// A card with the first few items, so that one long list doesn't bury the others.
view Shortlist<T: Copy + Equal + Owned>(
  id: HtmlName,
  title: Str,
  icon: icons.Drawing,
  items: List<T>,
  key_of: fn(T) -> Text,
  empty: Str,
  row: view(T),
) {
  var shows_all = false
  live shown = if @shows_all { items.size } else { min(items.size, shortlist_size) }

  <div class="card stack" id={id}>
    <h2 class="row"><Icon name={icon}/>{title}</h2>
    if items.is_empty() {
      <p class="muted">{empty}</p>
    } else {
      <ul class="list">
        for item in items[..@shown] key key_of(item) { row(item) }
      </ul>
    }
    if @shown < items.size {
      <button class="ghost" on.click={@shows_all = true}>"Show all {items.size}"</button>
    }
  </div>
}
