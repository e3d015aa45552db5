// What each of the store's rules means. Every function here says whether a change, from `before` to
// `after`, follows one rule. state.stet names them and applies them to every change, and
// state.tests breaks each on purpose. All three have the same headings, in the same order.
import time
import server/members { Members }
import ../share/thresholds { daily_entries, days_before_count, days_set_aside }
import ./lookalikes
import ./perth
import ./records { Batch, Trial }
import ./roles
import ./state { State }

// ## Seeds

// With the `where` on Stock, this makes the seeds received equal those stored plus those that the
// tests sowed.
pub fn tested_adds_up(before: State, after: State) -> Bool {
  after.trials.totals_match(
    before.trials,
    key: trial => trial.batch_id,
    amount: trial => trial.seeds_used(),
    totals: after.batches,
    totals_before: before.batches,
    total: batch => batch.stock.tested,
  )
}

// Whenever seeds go to a test, what's left covers the reserve. That's the reserve as it was too, so
// one change can't both lower it and sow.
pub fn spares_reserves(before: State, after: State) -> Bool {
  all_draws(before, after, (was, now) => {
    now.stock.stored >= max(now.details.reserve, was?.details.reserve else 0)
  })
}

pub fn spares_retired_batches(before: State, after: State) -> Bool {
  all_draws(before, after, (was, now) => {
    now.standing is :in_use and (was is none or was?.standing == :in_use)
  })
}

// Whether `rule` holds of each batch that seeds were drawn from, as it was and as it is now. The
// count of seeds tested doesn't show every draw, since a test that's struck out in the same change
// could make up for it. So this also looks at each new test.
fn all_draws(before: State, after: State, rule: fn(Batch?, Batch) -> Bool) -> Bool {
  of_counts = after.batches.all_changes(before.batches, (_, was, new_batch) => {
    now = new_batch else return true
    now.stock.tested <= (was?.stock.tested else 0)
      or was?.stock.stored == now.stock.stored
      or rule(was, now)
  })

  of_new_tests = after.trials.all_changes(before.trials, (_, old_trial, new_trial) => {
    if old_trial is not none { return true }
    trial = new_trial else return true
    now = after.batches.get(trial.batch_id) else return false
    not is_a_draw(before, trial) or rule(before.batches.get(trial.batch_id), now)
  })

  of_counts and of_new_tests
}

// A correction draws only its extra seeds, and not even those if a recount has found them gone.
fn is_a_draw(before: State, trial: Trial) -> Bool {
  earlier_id = trial.corrects?.id else return true
  earlier = before.trials.get(earlier_id) else return true
  trial.sowing.seeds > earlier.seeds_used() and not before.has_recounted_since(earlier_id, earlier)
}

// A test is recorded before its seeds are taken out, so a count of the packet may include them.
// While it might, the only seeds that a batch can gain are those that a test gives back.
pub fn keeps_seeds_set_aside(before: State, after: State, at: Moment) -> Bool {
  after.batches.all_changes(before.batches, (id, old_batch, new_batch) => {
    (some(was), some(now)) = (old_batch, new_batch) else return true
    now.stock.stored - was.stock.stored <= max(0, was.stock.tested - now.stock.tested)
      or before.trials.all_with_key(it => it.batch, id).values().all(trial => {
        trial.outcome is not :growing
          or time.days_between(trial.sowing.sown_on, perth.date(at)) >= days_set_aside
      })
  })
}

// ## The record

pub fn keeps_batches(before: State, after: State) -> Bool {
  after.batches.all_changes(before.batches, (_, _, batch) => batch is not none)
}

pub fn keeps_sowings(before: State, after: State) -> Bool {
  after.trials.all_changes(before.trials, (_, old_trial, new_trial) => {
    was = old_trial else return true
    new_trial is some(now)
      and now.batch_id == was.batch_id
      and now.sowing == was.sowing
      and now.sown_by == was.sown_by
      and now.corrects == was.corrects
  })
}

// Without this, a new test could get out of being a draw by calling itself a correction.
pub fn corrections_replace_tests(before: State, after: State) -> Bool {
  after.trials.all_changes(before.trials, (id, old_trial, new_trial) => {
    if old_trial is not none { return true }
    now = new_trial else return true
    earlier = now.corrects else return true
    was = before.trials.get(earlier.id) else return false
    is_the_only_one = after.trials.all_changes(before.trials, (other_id, old_other, other) => {
      other_id == id or old_other is not none or other?.corrects != now.corrects
    })

    is_the_only_one
      and was.outcome is not :struck_out(_)
      and after.trials.get(earlier.id)?.outcome is some(:struck_out(_))
      and now.batch_id == was.batch_id
      and now.outcome == was.outcome
      and earlier.first_id == was.first_id(earlier.id)
  })
}

pub fn leaves_struck_out(before: State, after: State) -> Bool {
  after.trials.all_old_rows(before.trials, it => it.outcome is not :struck_out(_))
}

pub fn tests_are_in_own_name(before: State, after: State, user_id: Str) -> Bool {
  after.trials.all_new_values(before.trials, it => it.sown_by, id => id == user_id)
    and after.trials.all_new_values(
      before.trials,
      it => (it.outcome, it.outcome_by),
      it => it.1 == user_id,
    )
}

pub fn only_adds_history(before: State, after: State, user_id: Str) -> Bool {
  after.history.all_old_rows(before.history, _ => false)
    and after.history.all_new_values(before.history, it => it.by, id => id == user_id)
}

pub fn is_in_history(before: State, after: State) -> Bool {
  after.batches.all_changes(before.batches, (id, _, _) => history_grew(before, after, id))
    and after.trials.all_changes(before.trials, (_, _, new_trial) => {
      new_trial is some(trial) and history_grew(before, after, trial.batch_id)
    })
}

fn history_grew(before: State, after: State, batch_id: Text) -> Bool {
  after.history.count_under(batch_id) > before.history.count_under(batch_id)
}

// ## Results

// This leaves alone a count that's already saved.
pub fn waits_for_counts(before: State, after: State, now: Moment) -> Bool {
  after.trials.all_new_values(
    before.trials,
    it => (it.outcome, it.sowing.sown_on),
    ((outcome, sown_on)) => {
      outcome is not :counted(_) or time.days_between(sown_on, perth.date(now)) >= days_before_count
    },
  )
}

// A test is given its batch's usual size, and no correction or edit changes that afterwards.
pub fn keeps_usual_sizes(before: State, after: State) -> Bool {
  of_tests = after.trials.all_changes(before.trials, (id, _, new_trial) => {
    now = new_trial else return true
    earlier = before.trials.get(id) else before.trials.get(now.corrects?.id else id)
    if earlier is some(was) { return now.usual_size == was.usual_size }
    now.usual_size == after.batches.get(now.batch_id)?.details.test_size
  })

  of_older_tests = after.batches.all_changes(before.batches, (_, old_batch, new_batch) => {
    old_batch is none
      or new_batch?.size_kept_for_older_tests() == old_batch?.size_kept_for_older_tests()
  })

  of_tests and of_older_tests
}

// ## What only a curator may do

pub fn only_changes_own_results(before: State, after: State, user_id: Str) -> Bool {
  after.trials.all_old_rows(before.trials, it => it.outcome is :growing or it.outcome_by == user_id)
}

pub fn only_strikes_out_own_tests(before: State, after: State, user_id: Str) -> Bool {
  after.trials.all_changes(before.trials, (_, _, new_trial) => {
    now = new_trial else return true
    now.outcome is not :struck_out(_) or now.sown_by == user_id
  })
}

// All that happened to the batches is that seeds moved between stored and tested.
pub fn only_moves_seeds(before: State, after: State) -> Bool {
  after.batches.all_changes(before.batches, (_, old_batch, new_batch) => {
    old_batch is some(was)
      and new_batch is some(now)
      and now.stock.received == was.stock.received
      and now == Batch { ..was, stock: now.stock }
  })
}

pub fn leaves_sites(before: State, after: State) -> Bool {
  after.sites.all_changes(before.sites, (_, _, _) => false)
}

pub fn only_adds_pretreatments(before: State, after: State, is_curator: Bool) -> Bool {
  after.pretreatments.all_changes(before.pretreatments, (_, was, _) => is_curator and was is none)
}

// Nothing is ever deleted, and every change to the ledger adds to its history. So this bounds all
// that one account can leave behind in a day.
pub fn is_within_allowance(before: State, after: State, now: Moment) -> Bool {
  after.history.all_changes(before.history, (_, _, new_entry) => {
    entry = new_entry else return true
    entry.at == now and after.entries_by(entry.by, perth.date(now)) <= daily_entries
  })
}

// ## Names

pub fn only_sets_own_name(before: State, after: State, user_id: Str) -> Bool {
  after.names.all_changes(before.names, (id, _, _) => id == user_id)
}

// People are shown by name alone, so the rules about ids mean nothing to a reader without this.
pub fn keeps_names_apart(before: State, after: State) -> Bool {
  after.names.all_changes(before.names, (id, _, new_name) => {
    name = new_name else return true
    after.names.all().to_list().all(((other_id, other)) => {
      other_id == id or lookalikes.key_of(other) != lookalikes.key_of(name)
    })
  })
}

// This leaves alone what's already saved.
pub fn new_names_are_plain(before: State, after: State) -> Bool {
  after.names.all_new_values(
    before.names,
    it => it,
    name => lookalikes.flaw_in_persons_name(name) is none,
  )
    and after.pretreatments.all_new_values(
      before.pretreatments,
      it => it,
      name => lookalikes.flaw_in_number_or_pretreatment(name) is none,
    )
    and after.batches.all_new_values(
      before.batches,
      it => it.details.number,
      number => lookalikes.flaw_in_number_or_pretreatment(number) is none,
    )
}

// ## Invitations

pub fn keeps_inviters(before: State, after: State, accounts: Members, user_id: Str) -> Bool {
  after.inviters.all_changes(before.inviters, (id, _, inviter) => {
    if inviter is some(sender_id) {
      sender_id == user_id
    } else {
      accounts.get(id)?.invited != true
    }
  })
}

// A change to an account changes no row here, so this has to look at every open invitation.
pub fn inviters_are_curators(after: State, accounts: Members) -> Bool {
  after.inviters.all().values().all(id => {
    accounts.get(id) is some(sender) and roles.is_curator(sender.role) and not sender.disabled
  })
}
