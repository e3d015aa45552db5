// What a curator does to batches.
import calls { Edit, Seen }
import time
import server/backend { Now, Staff, Tx }
import ../share/stock { SeedCount, SomeSeeds, Stock }
import ../share/thresholds { days_set_aside }
import ./access
import ./history
import ./lookalikes
import ./perth
import ./records { Batch, BatchNumber, Details, Reason, Standing }
import ./state { State }

// What the form for a new batch starts with. `earlier` is from the batch that it will replace.
pub data NewForm { number: BatchNumber, earlier: Details? }

export query new_form(curator: Staff, db: State, now: Now, replaces: Text?) -> NewForm {
  NewForm {
    number: free_number(db, perth.date(now).year),
    earlier: replaces.map(id => access.batch_to_manage(db, curator, id).details),
  }
}

// The first of 2027-001, 2027-002 and so on that no batch has.
fn free_number(db: State, year: Int) -> BatchNumber {
  var serial = 1
  loop {
    number = BatchNumber.of("{year}-{serial.zero_pad(3)}") else panic("that's short enough")
    if holders_of(db, number).is_empty() { return number }
    serial += 1
  }
}

fn holders_of(db: State, number: Str) -> List<(Text, Batch)> {
  db.batches.all_with_key(it => it.look, lookalikes.key_of(number)).to_list()
}

// Returns the new batch's id. If it's a fresh collection, the batch that it `replaces` is retired.
export mutation add(
  curator: Staff,
  edit db: State,
  edit tx: Tx,
  details: Details,
  received: SomeSeeds,
  replaces: Text? = none,
) -> Text {
  (id, today) = (tx.new_id(), perth.date(tx.now))
  check_details(db, id, details, today)
  if replaces is some(old_id) {
    old_batch = access.batch_to_manage(db, curator, old_id)
    if old_batch.standing is :replaced(_) {
      fail calls.invalid("A fresh collection has already been entered for that batch.")
    }

    db.batches.put(old_id, Batch { ..old_batch, standing: :replaced(id) })
    history.record(edit db, edit tx, old_id, :replaced(details.number))
  }

  db.batches.insert(id, Batch { details, stock: Stock(received), entered_on: today })
  history.record(edit db, edit tx, id, :received)
  id
}

export query details(curator: Staff, db: State, id: Text) -> Details {
  access.batch_to_manage(db, curator, id).details
}

export mutation update(
  curator: Staff,
  edit db: State,
  edit tx: Tx,
  id: Text,
  change: Edit<Details>,
) -> Details {
  batch = access.batch_to_manage(db, curator, id)
  edited = change.over(batch.details)
  if edited == batch.details { return edited }
  check_details(db, id, edited, perth.date(tx.now))

  db.batches.put(id, batch.with_details(edited))
  history.record(edit db, edit tx, id, :edited(batch.details, edited))
  edited
}

// Corrects the seeds stored to what the curator has just counted.
export mutation recount(
  curator: Staff,
  edit db: State,
  edit tx: Tx,
  id: Text,
  seen: Seen<Stock>,
  stored: SeedCount,
  reason: Reason,
) {
  batch = access.batch_to_manage(db, curator, id)
  seen.check_unchanged(
    batch.stock,
    message: "This batch's seeds have just changed. Press Cancel, and check your count against its history.",
  )
  stock = batch.stock.after_recount(stored)
    else fail calls.invalid("That's more seeds than a batch can have.", field: "stored")
  if stored > batch.stock.stored { check_nothing_set_aside(db, id, perth.date(tx.now)) }

  db.batches.put(id, Batch { ..batch, stock })
  history.record(edit db, edit tx, id, :recounted(batch.stock.stored, reason))
}

// A higher count may include seeds that are waiting to be sown, and would offer them again.
fn check_nothing_set_aside(db: State, id: Str, today: time.Date) {
  waiting = db.trials.all_with_key(it => it.batch, id).values().filter(it => it.is_set_aside(today))
  latest = waiting.map(it => it.sowing.sown_on).max() else return
  first_day = latest.plus_days(days_set_aside) else panic("nothing is sown in the future")
  fail calls.invalid(
    "That's more than the ledger has, and a recent test's seeds may still be in the packet. A higher count can be saved from {perth.in_words(first_day)}.",
    field: "stored",
  )
}

export mutation set_retired(
  curator: Staff,
  edit db: State,
  edit tx: Tx,
  id: Text,
  seen: Seen<Standing>,
  is_retired: Bool,
) {
  batch = access.batch_to_manage(db, curator, id)
  seen.check_unchanged(batch.standing)
  if is_retired == (batch.standing is not :in_use) { return }

  db.batches.put(id, Batch { ..batch, standing: if is_retired { :retired } else { :in_use } })
  history.record(edit db, edit tx, id, if is_retired { :retired } else { :restored })
}

fn check_details(db: State, id: Str, wanted: Details, today: time.Date) {
  is_new = db.batches.get(id)?.details.number != wanted.number
  if is_new and lookalikes.flaw_in_number_or_pretreatment(wanted.number) is some(flaw) {
    fail calls.invalid(flaw.message, field: "number")
  }

  if holders_of(db, wanted.number).first_where(it => it.0 != id) is some((_, holder)) {
    fail calls.invalid(
      "A batch of {holder.details.species} already has that number.",
      field: "number",
    )
  }

  if wanted.collected_on > today {
    fail calls.invalid("That day hasn't come yet.", field: "collected_on")
  }

  trials = db.trials.all_with_key(it => it.batch, id).values()
  if trials.any(it => it.seeds_used() > 0 and it.sowing.sown_on < wanted.collected_on) {
    fail calls.invalid("Some of this seed had been sown before then.", field: "collected_on")
  }
}
