// All that's known about one batch.
import json { Json }
import time
import server/backend { Now, User }
import ../share/stock { Stock }
import ./access
import ./account
import ./catalogue { Condition }
import ./outlook { Outlook }
import ./perth
import ./records { Details, Sowing, Standing, Trial }
import ./state { State }
import ./trials { Progress }

pub data ListedTrial {
  progress: Progress,
  sowing: Sowing,
  sown_by: Text,
  outcome_by: Text,
  is_recounted: Bool,  // Its batch has been recounted since it was first recorded.
  may_set_result: Bool,
  may_correct_or_strike_out: Bool,
}

// A tab that's left open through a deploy still reads that field by its old name.
pub ListedTrial is Json { may_correct_or_strike_out as "may_strike_out" }

pub data BatchRecord {
  id: Text,
  today: time.Date,
  details: Details,
  stock: Stock,
  standing: Standing,
  condition: Condition,
  outlook: Outlook,
  trials: List<ListedTrial>,     // The last to be sown comes first.
  set_aside: List<ListedTrial>,  // Those whose seeds may still be in the packet.
}

export query get(user: User, db: State, now: Now, id: Text) -> BatchRecord {
  claim succeeds == (db.batches.row(id) is not none)
  claim if succeeds and db.batches.row(id) is some(saved) {
    result.stock == saved.stock and result.outlook == outlook.of_saved(db, user, id, saved)
  }

  (batch, saved_trials) = (access.batch(db, user, id), access.trials_of(db, user, id))
  forecast = outlook.of(batch, saved_trials.map(it => it.1))
  listed = saved_trials.map(((trial_id, trial)) => listed_trial(db, user, trial_id, trial))
  today = perth.date(now)
  BatchRecord {
    id,
    today,
    details: batch.details,
    stock: batch.stock,
    standing: batch.standing,
    condition: catalogue.condition(batch, forecast),
    outlook: forecast,
    trials: listed.sorted_by(it => it.sowing.sown_on).reversed(),
    set_aside: saved_trials
      .filter(it => it.1.is_set_aside(today))
      .map(((trial_id, trial)) => listed_trial(db, user, trial_id, trial)),
  }
}

pub fn listed_trial(db: State, user: User, id: Str, trial: Trial) -> ListedTrial {
  is_recounted = db.has_recounted_since(id, trial)
  ListedTrial {
    progress: Progress { id, outcome: trial.outcome },
    sowing: trial.sowing,
    sown_by: account.name_of(db, trial.sown_by),
    outcome_by: account.name_of(db, trial.outcome_by),
    is_recounted,
    may_set_result: access.trial_refusal(user, trial, :set_result, is_recounted) is none,
    may_correct_or_strike_out: access.trial_refusal(
      user, trial, :correct_or_strike_out, is_recounted,
    ) is none,
  }
}
