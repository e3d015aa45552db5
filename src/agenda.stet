// The work that's waiting: tests to sow, dishes to count, and seed to collect again.
import time
import server/backend { Now, User }
import ../share/thresholds { days_of_notice, weeks_to_sprout }
import ./access
import ./batch_record { ListedTrial }
import ./outlook { Outlook }
import ./perth
import ./records { Batch, Trial }
import ./state { State }
import ./warnings { Warning }

// Enough to find a batch on its shelf.
pub data Packet { id: Text, number: Text, species: Text, shelf: Text }

pub data DueTest { packet: Packet, due_on: time.Date, pretreatment: Text?, is_check: Bool }
pub data Dish { packet: Packet, trial: ListedTrial, ready_on: time.Date }
pub data ToCollect { packet: Packet, spare: Int, warnings: List<Warning> }

// In each list, the most pressing comes first. Of a retired batch, only its dishes are here.
pub data Agenda {
  today: time.Date,
  batch_count: Int = 0,
  seeds_stored: Int = 0,
  due: List<DueTest> = [],
  coming_up: List<DueTest> = [],
  dishes: List<Dish> = [],
  to_collect: List<ToCollect> = [],
}

export query get(user: User, db: State, now: Now) -> Agenda {
  claim succeeds and result.today == perth.date(now)
  claim succeeds and every (id, batch) in db.batches.entries() {
    if outlook.of_saved(db, user, id, batch) returns forecast { lists(result, id, forecast) }
  }

  var agenda = Agenda { today: perth.date(now) }
  batches = access.batches(db, user)
  for done, (id, batch) in batches {
    invariant agenda.today == perth.date(now)
    invariant every (seen_id, seen) in batches[..done] {
      if outlook.of_saved(db, user, seen_id, seen) returns forecast {
        lists(agenda, seen_id, forecast)
      }
    }

    packet = Packet {
      id,
      number: batch.details.number,
      species: batch.details.species,
      shelf: batch.details.shelf,
    }

    trials = access.trials_of(db, user, id)
    agenda.add_batch(packet, batch, trials.map(it => it.1))
    agenda.add_dishes(db, user, packet, trials)
  }

  agenda.put_in_order()
  agenda
}

fn Agenda.put_in_order(edit self) {
  claim keeps_work(old self, self)

  @due.sort_by(it => it.due_on)
  @coming_up.sort_by(it => it.due_on)
  @dishes.sort_by(it => it.ready_on)
  @to_collect.sort_by(it => it.spare)
}

fn Agenda.add_batch(edit self, packet: Packet, batch: Batch, trials: [Trial]) {
  claim if outlook.of(batch, trials) returns forecast { lists(self, packet.id, forecast) }
  claim keeps_work(old self, self)

  if batch.standing is not :in_use { return }
  forecast = outlook.of(batch, trials)
  @batch_count += 1
  @seeds_stored += batch.stock.stored
  if not forecast.warnings.is_empty() {
    @to_collect.push(ToCollect { packet, spare: forecast.spare, warnings: forecast.warnings })
  }

  due_on = forecast.due_on else return
  pretreatment = forecast.suggested_pretreatment()
  next_test = DueTest { packet, due_on, pretreatment, is_check: forecast.check is not none }
  if due_on <= @today {
    @due.push(next_test)
  } else if time.days_between(@today, due_on) <= days_of_notice {
    @coming_up.push(next_test)
  }
}

fn Agenda.add_dishes(edit self, db: State, user: User, packet: Packet, trials: [(Text, Trial)]) {
  claim keeps_work(old self, self)

  for (id, trial) in trials.filter(it => it.1.outcome is :growing) {
    listed = batch_record.listed_trial(db, user, id, trial)
    @dishes.push(Dish { packet, trial: listed, ready_on: ready_on(trial) })
  }
}

fn ready_on(trial: Trial) -> time.Date {
  trial.sowing.sown_on.plus_days(7 * weeks_to_sprout) else panic("nothing is sown in the future")
}

// ## What the claims mean

// The agenda has all of the work that's waiting for this batch.
spec fn lists(agenda: Agenda, id: Str, forecast: Outlook) -> Bool {
  opaque

  is_warned_of = forecast.warnings.is_empty()
    or agenda.to_collect.any(it => it.packet.id == id and it.warnings == forecast.warnings)
  due_on = forecast.due_on else return is_warned_of
  is_warned_of
    and if due_on <= agenda.today {
      agenda.due.any(it => is_next_test(it, id, forecast))
    } else if time.days_between(agenda.today, due_on) <= days_of_notice {
      agenda.coming_up.any(it => is_next_test(it, id, forecast))
    }
}

spec fn is_next_test(listed: DueTest, id: Str, forecast: Outlook) -> Bool {
  listed.packet.id == id
    and forecast.due_on == some(listed.due_on)
    and listed.is_check == (forecast.check is not none)
    and if forecast.check is some(dip) { listed.pretreatment == some(dip.to.pretreatment) }
}

spec fn keeps_work(before: Agenda, after: Agenda) -> Bool {
  after.today == before.today and every id: Text, forecast: Outlook {
    if lists(before, id, forecast) { lists(after, id, forecast) }
  }
}
