// What the server saves, and the rules that every change has to follow. Rows are held in memory,
// and each change is synced to a log on disk before the reply is sent.
import unicode
import server/members
import server/private_rows { Private }
import server/saved_state
import server/store
import ./records { Batch, Entry, Note, Pretreatment, Trial, UserName }
import ./roles
import ./roles { Role }

pub type State {
  // By user id. Show these to others, and not email addresses.
  pub names: store.Table<Text, UserName> = store.Table(),
  pub batches: store.Table<Text, Batch, store.InMemory, BatchIndexes> = store.Table(),
  pub trials: store.Table<Text, Trial, store.InMemory, TrialIndexes> = store.Table(),
  // By batch, and then oldest first.
  pub history: store.Table<(Text, Text), Entry> = store.Table(),
  pub sites: store.Table<Text, Private<Note>> = store.Table(),  // Where each batch was collected.
  pub pretreatments: store.Table<Text, Pretreatment> = store.Table(),  // Those that curators added.
}

pub State is store.Tables

pub data BatchIndexes { number: store.Index<Text> }

pub BatchIndexes is store.Indexes<Text, Batch> {
  fn add_keys(edit self, _id: Text, batch: Batch) {
    @number.add_unique(unicode.name_key(batch.details.number))
  }
}

pub data TrialIndexes { batch: store.Index<Text> }

pub TrialIndexes is store.Indexes<Text, Trial> {
  fn add_keys(edit self, _id: Text, trial: Trial) { @batch.add(trial.batch_id) }
}

pub const database = saved_state.Database<State>.new()

// Users sign in with an email address that they've shown is theirs. Their session is in a cookie.
pub const store_options: saved_state.Options = saved_state.Options {
  members: members.Options {
    token_transport: :cookie,
    names: :confirmed_emails,
    // This lets one curator demote or disable another, who may have left.
    top_role: Role.curator.rank(),
  },
}

pub State is saved_state.Stored {
  keeps_members = true
  keeps_jobs = true
  staff_role = Role.curator.rank()  // The lowest rank for an export that takes `Staff`.

  // This runs after every change, and if a rule is broken, nothing is saved. Each `proved require`
  // also has the prover show that no mutation can break that rule.
  fn rules(before: State, after: State, edit tx: saved_state.Tx) {
    State { names, batches, trials, history, sites, pretreatments } = after
    is_curator = roles.is_curator(tx.role)

    only_own_name = names.all_changes(before.names, (member_id, _, _) => member_id == tx.user_id)
    tx.guard_rule("only a curator can set someone else's name", only_own_name or is_curator)

    kept_reserve = tx.keeps_rule("no test dips into the reserve", spares_reserves(before, after))
    proved require kept_reserve

    only_from_batches_in_use = batches.all_changes(before.batches, (_, was, now) => {
      now?.standing == :in_use or (now?.stock.tested else 0) <= (was?.stock.tested else 0)
    })

    kept_retired = tx.keeps_rule("a retired batch takes no new tests", only_from_batches_in_use)
    proved require kept_retired

    none_removed = batches.all_changes(before.batches, (_, _, batch) => batch is not none)
    kept_batches = tx.keeps_rule("no batch is ever deleted", none_removed)
    proved require kept_batches

    kept_sowings =
      tx.keeps_rule("what a test sowed is never rewritten", keeps_sowings(before, after))
    proved require kept_sowings

    in_own_name = trials.all_new_values(before.trials, it => it.sown_by, id => id == tx.user_id)
      and trials.all_new_values(
        before.trials,
        it => (it.outcome, it.outcome_by),
        it => it.1 == tx.user_id,
      )
    kept_own_name =
      tx.keeps_rule("nobody records a test or a result in someone else's name", in_own_name)
    proved require kept_own_name

    stays_struck_out = trials.all_old_rows(before.trials, it => it.outcome is not :struck_out(_))
    kept_struck_out = tx.keeps_rule("a test that's struck out stays so", stays_struck_out)
    proved require kept_struck_out

    // A growing test's `outcome_by` is whoever sowed it, and anyone may count that.
    only_own_results = trials.all_old_rows(
      before.trials,
      it => it.outcome is :growing or it.outcome_by == tx.user_id,
    )
    tx.guard_rule("only a curator changes someone else's result", only_own_results or is_curator)

    sites_untouched = sites.all_changes(before.sites, (_, _, _) => false)
    kept_sites =
      tx.keeps_rule("only a curator says where seed was collected", is_curator or sites_untouched)
    proved require kept_sites

    only_added =
      pretreatments.all_changes(before.pretreatments, (_, was, _) => is_curator and was is none)
    kept_pretreatments = tx.keeps_rule("pretreatments are only added, and by a curator", only_added)
    proved require kept_pretreatments

    history_is_fixed = history.all_old_rows(before.history, _ => false)
      and history.all_new_values(before.history, it => it.by, id => id == tx.user_id)
    kept_history = tx.keeps_rule("history is only added to, in one's own name", history_is_fixed)
    proved require kept_history

    tx.guard_rule(
      "each change to a batch or a test goes in its history",
      is_in_history(before, after),
    )

    kept_batches_for_curators = tx.keeps_rule(
      "only a curator enters or edits a batch",
      is_curator or only_moves_seeds(before, after),
    )
    proved require kept_batches_for_curators
  }

  // With the `where` on Stock, this makes the seeds received equal those stored plus those that the
  // tests sowed. A new release also tests it on the rows that it starts with.
  fn invariants(before: State, after: State, edit checks: saved_state.Checks) {
    tested_adds_up = after.trials.totals_match(
      before.trials,
      key: trial => trial.batch_id,
      amount: trial => trial.seeds_used(),
      totals: after.batches,
      totals_before: before.batches,
      total: batch => batch.stock.tested,
    )
    kept_tested =
      checks.keeps_rule("a batch's seeds tested are the sum of its tests", tested_adds_up)
    proved require kept_tested
  }
}

// Whenever seeds go to a test, what's left covers the reserve. That's the reserve as it was too, so
// one change can't both lower it and sow.
fn spares_reserves(before: State, after: State) -> Bool {
  after.batches.all_changes(before.batches, (_, old_batch, new_batch) => {
    batch = new_batch else return true
    batch.stock.tested <= (old_batch?.stock.tested else 0)
      or batch.stock.stored >= max(batch.details.reserve, old_batch?.details.reserve else 0)
  })
}

fn keeps_sowings(before: State, after: State) -> Bool {
  after.trials.all_changes(before.trials, (_, old_trial, new_trial) => {
    was = old_trial else return true
    new_trial is some(now)
      and now.batch_id == was.batch_id
      and now.sowing == was.sowing
      and now.sown_by == was.sown_by
  })
}

fn is_in_history(before: State, after: State) -> Bool {
  after.batches.all_changes(before.batches, (id, _, _) => history_grew(before, after, id))
    and after.trials.all_changes(before.trials, (_, _, new_trial) => {
      new_trial is some(trial) and history_grew(before, after, trial.batch_id)
    })
}

fn history_grew(before: State, after: State, batch_id: Text) -> Bool {
  after.history.count_under(batch_id) > before.history.count_under(batch_id)
}

// Whether all that happened to the batches is that seeds moved between stored and tested.
fn only_moves_seeds(before: State, after: State) -> Bool {
  after.batches.all_changes(before.batches, (_, old_batch, new_batch) => {
    old_batch is some(was)
      and new_batch is some(now)
      and now.stock.received == was.stock.received
      and now == Batch { ..was, stock: now.stock }
  })
}
