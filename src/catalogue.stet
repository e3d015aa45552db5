// The list of every batch.
import fields
import time
import server/backend { Now, User }
import ./access
import ./change
import ./outlook { Outlook }
import ./perth
import ./records { Batch }
import ./state { State }

pub type Condition = collect_again | needs_check | declined | steady | untested | retired

pub data Listing {
  key id: Text,
  number: Text,
  species: Text,
  common_name: Text,
  shelf: Text,
  condition: Condition,
  latest_percent: Int?,
  latest_pretreatment: Text,
  change_points: Int?,
  change_pretreatment: Text,
  change_since: time.Date?,
  stored: Int,
  spare: Int,
  interval_months: Int,
  due_on: time.Date?,
}

pub Listing is fields.Fields

pub data Catalogue { today: time.Date, batches: List<Listing> }

export query all(user: User, db: State, now: Now) -> Catalogue {
  // Every batch is listed with its own change, even if it's retired.
  spec saved = access.batches(db, user)
  claim succeeds and result.batches.size == saved.size and every i, (id, batch) in saved {
    if outlook.of_saved(db, user, id, batch) returns forecast {
      step = change.of(forecast.series)
      result.batches[i].id == id
        and result.batches[i].change_points == step?.points()
        and result.batches[i].change_pretreatment == (step?.to.pretreatment else "")
        and result.batches[i].change_since == step?.from.sown_on
    }
  }

  batches = access.batches(db, user)
    .map(((id, batch)) => { listing(id, batch, outlook.of_saved(db, user, id, batch)) })

  Catalogue { today: perth.date(now), batches }
}

fn listing(id: Str, batch: Batch, forecast: Outlook) -> Listing {
  (latest, step) = (change.last_result(forecast.series), change.of(forecast.series))
  Listing {
    id,
    number: batch.details.number,
    species: batch.details.species,
    common_name: batch.details.common_name,
    shelf: batch.details.shelf,
    condition: condition(batch, forecast),
    latest_percent: latest.map(it => Int(it.percent())),
    latest_pretreatment: latest?.pretreatment else "",
    change_points: step?.points(),
    change_pretreatment: step?.to.pretreatment else "",
    change_since: step?.from.sown_on,
    stored: batch.stock.stored,
    spare: forecast.spare,
    interval_months: forecast.interval_months,
    due_on: forecast.due_on,
  }
}

pub fn condition(batch: Batch, forecast: Outlook) -> Condition {
  if batch.standing is not :in_use { return :retired }
  if not forecast.warnings.is_empty() { return :collect_again }
  if forecast.check is not none { return :needs_check }
  if forecast.series.any(it => not it.declines().is_empty()) { return :declined }
  if forecast.series.is_empty() { :untested } else { :steady }
}
