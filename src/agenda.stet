// The work that's waiting: tests to sow, dishes to count, and seed to collect again.
import time
import server/backend { Now, User }
import ../share/thresholds { days_of_notice, weeks_to_sprout }
import ./access
import ./batch_record { ListedTrial }
import ./outlook { Warning }
import ./perth
import ./records { Batch, Trial }
import ./state { State }

// Enough to find a batch on its shelf.
pub data Packet { id: Text, number: Text, species: Text, shelf: Text }

pub data DueTest { packet: Packet, due_on: time.Date, pretreatment: Text? }
pub data Dish { packet: Packet, trial: ListedTrial, ready_on: time.Date }
pub data ToCollect { packet: Packet, spare: Int, warnings: List<Warning> }

// In each list, the most pressing comes first. Of a retired batch, only its dishes are here.
pub data Agenda {
  today: time.Date,
  batch_count: Int = 0,
  seeds_stored: Int = 0,
  due: List<DueTest> = [],
  coming_up: List<DueTest> = [],
  dishes: List<Dish> = [],
  to_collect: List<ToCollect> = [],
}

export query get(user: User, db: State, now: Now) -> Agenda {
  var agenda = Agenda { today: perth.date(now) }
  for (id, batch) in access.batches(db, user) {
    packet = Packet {
      id,
      number: batch.details.number,
      species: batch.details.species,
      shelf: batch.details.shelf,
    }

    trials = access.trials_of(db, user, id)
    agenda.add_batch(packet, batch, trials.map(it => it.1))
    for (trial_id, trial) in trials.filter(it => it.1.outcome is :growing) {
      listed = batch_record.listed_trial(db, user, trial_id, trial)
      agenda.dishes.push(Dish { packet, trial: listed, ready_on: ready_on(trial) })
    }
  }

  agenda.due.sort_by(it => it.due_on)
  agenda.coming_up.sort_by(it => it.due_on)
  agenda.dishes.sort_by(it => it.ready_on)
  agenda.to_collect.sort_by(it => it.spare)
  agenda
}

fn Agenda.add_batch(edit self, packet: Packet, batch: Batch, trials: [Trial]) {
  if batch.standing is not :in_use { return }
  forecast = outlook.of(batch, trials)
  @batch_count += 1
  @seeds_stored += batch.stock.stored
  if not forecast.warnings.is_empty() {
    @to_collect.push(ToCollect { packet, spare: forecast.spare, warnings: forecast.warnings })
  }

  due_on = forecast.due_on else return
  next_test = DueTest { packet, due_on, pretreatment: forecast.best_pretreatment() }
  if due_on <= @today {
    @due.push(next_test)
  } else if time.days_between(@today, due_on) <= days_of_notice {
    @coming_up.push(next_test)
  }
}

fn ready_on(trial: Trial) -> time.Date {
  trial.sowing.sown_on.plus_days(7 * weeks_to_sprout) else panic("nothing is sown in the future")
}
