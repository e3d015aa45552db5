// Recording sprouting tests.
import calls
import time
import server/backend { Tx, User }
import ./access
import ./perth
import ./pretreatments
import ./records { Batch, Sowing, Trial }
import ./state { State }

// Takes seeds from a batch for a test, and returns the test's id. Changes take effect one at a
// time, so of two volunteers who draw at once, the second is checked against what the first has
// left.
export mutation sow(
  user: User,
  edit db: State,
  edit tx: Tx,
  batch_id: Text,
  sowing: Sowing,
) -> Text {
  batch = access.batch(db, user, batch_id)
  check_sowing(batch, sowing, perth.date(tx.now))
  stock = batch.stock.after_sowing(sowing.seeds, batch.details.reserve)
    else fail calls.invalid(why_too_many(batch), field: "seeds")

  id = tx.new_id()
  db.batches.put(batch_id, Batch { ..batch, stock })
  db.trials.insert(id, Trial { batch_id, sowing, sown_by: tx.user_id })
  id
}

fn check_sowing(batch: Batch, sowing: Sowing, today: time.Date) {
  if not pretreatments.is_known(sowing.pretreatment) {
    fail calls.invalid("Choose a pretreatment from the list.", field: "pretreatment")
  }

  if sowing.sown_on > today {
    fail calls.invalid("That day hasn't come yet.", field: "sown_on")
  }

  if sowing.sown_on < batch.details.collected_on {
    fail calls.invalid("That's before the seed was collected.", field: "sown_on")
  }
}

fn why_too_many(batch: Batch) -> Text {
  match batch.stock.spare(batch.details.reserve) {
    0 => "No seeds can be spared. All that's left is kept for regrowing."
    spare =>
      "Only {spare.with_noun("seed", "seeds")} can be spared. The rest are kept for regrowing."
  }
}
