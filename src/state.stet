// What the server saves, and the rules that every change has to follow. Rows are held in memory,
// and each change is synced to a log on disk before the reply is sent.
import time
import unicode
import server/members
import server/private_rows { Private }
import server/saved_state
import server/store
import ./lookalikes
import ./perth
import ./records { Batch, Entry, Note, Pretreatment, Trial, UserName }
import ./roles
import ./roles { Role }
import ./store_rules

pub type State {
  // By user id. Show these to others, and not email addresses.
  pub names: store.Table<Text, UserName> = store.Table(),
  // The id of whoever last sent each invitation that's yet to be accepted, by the invitee's id.
  // One that an older release sent has no row.
  pub inviters: store.Table<Text, Text> = store.Table(),
  pub batches: store.Table<Text, Batch, store.InMemory, BatchIndexes> = store.Table(),
  pub trials: store.Table<Text, Trial, store.InMemory, TrialIndexes> = store.Table(),
  // By batch, and then oldest first.
  pub history: store.Table<(Text, Text), Entry, store.InMemory, HistoryIndexes> = store.Table(),
  pub sites: store.Table<Text, Private<Note>> = store.Table(),  // Where each batch was collected.
  pub pretreatments: store.Table<Text, Pretreatment> = store.Table(),  // Those that curators added.
}

pub State is store.Tables

// `look` isn't unique, so that a store that already has two numbers that look alike still opens.
pub data BatchIndexes { number: store.Index<Text>, look: store.Index<Text> }

pub BatchIndexes is store.Indexes<Text, Batch> {
  fn add_keys(edit self, _id: Text, batch: Batch) {
    @number.add_unique(unicode.name_key(batch.details.number))
    @look.add(lookalikes.key_of(batch.details.number))
  }
}

pub data TrialIndexes { batch: store.Index<Text> }

pub TrialIndexes is store.Indexes<Text, Trial> {
  fn add_keys(edit self, _id: Text, trial: Trial) { @batch.add(trial.batch_id) }
}

pub data HistoryIndexes {
  recounted_batch: store.Index<Text>,
  author_and_day: store.Index<(Text, time.Date)>,
}

pub HistoryIndexes is store.Indexes<(Text, Text), Entry> {
  fn add_keys(edit self, key: (Text, Text), entry: Entry) {
    if entry.event is :recounted(_, _) { @recounted_batch.add(key.0) }
    @author_and_day.add((entry.by, perth.date(entry.at)))
  }
}

// Whether the batch has been recounted since this test was first recorded. Ids sort by age.
pub fn State.has_recounted_since(self, id: Str, trial: Trial) -> Bool {
  first_id = trial.first_id(id)
  @history.all_with_key(it => it.recounted_batch, trial.batch_id).keys().any(it => it.1 > first_id)
}

// How many lines of history this user added on that day.
pub fn State.entries_by(self, user_id: Str, day: time.Date) -> Int {
  @history.count_by(it => it.author_and_day, (user_id, day))
}

pub const database = saved_state.Database<State>.new()

// Users sign in with an email address that they've shown is theirs. Their session is in a cookie.
pub const store_options: saved_state.Options = saved_state.Options {
  members: members.Options {
    token_transport: :cookie,
    names: :confirmed_emails,
    // This lets one curator demote or disable another, who may have left.
    top_role: Role.curator.rank(),
  },
}

pub State is saved_state.Stored {
  keeps_members = true
  keeps_jobs = true
  staff_role = Role.curator.rank()  // The lowest rank for an export that takes `Staff`.

  // This runs after every change, and a new release tests it on the rows that it starts with.
  fn invariants(before: State, after: State, edit checks: saved_state.Checks) {
    tested_adds_up = checks.keeps_rule(
      "a batch's seeds tested are the sum of its tests",
      store_rules.tested_adds_up(before, after),
    )
    proved require tested_adds_up
  }

  // This runs after every change too, and if a rule is broken, nothing is saved and the log names
  // the first. Each `proved require` also has the prover show that no mutation can break that rule.
  // store_rules.stet says what each means, under the same headings and names.
  fn rules(before: State, after: State, edit tx: saved_state.Tx) {
    // A new table won't compile until it's listed here, as a reminder to give it rules.
    State { names: _, inviters: _, batches: _, trials: _, history: _, sites: _, pretreatments: _ } =
      after
    is_curator = roles.is_curator(tx.role)

    // ## Seeds

    spares_reserves =
      tx.keeps_rule("no test dips into the reserve", store_rules.spares_reserves(before, after))
    proved require spares_reserves

    spares_retired_batches = tx.keeps_rule(
      "a retired batch takes no new tests",
      store_rules.spares_retired_batches(before, after),
    )
    proved require spares_retired_batches

    keeps_seeds_set_aside = tx.keeps_rule(
      "no recount frees the seeds that a test has set aside",
      store_rules.keeps_seeds_set_aside(before, after, tx.now),
    )
    proved require keeps_seeds_set_aside

    // ## The record

    keeps_batches =
      tx.keeps_rule("no batch is ever deleted", store_rules.keeps_batches(before, after))
    proved require keeps_batches

    keeps_sowings = tx.keeps_rule(
      "what a test sowed is never rewritten",
      store_rules.keeps_sowings(before, after),
    )
    proved require keeps_sowings

    corrections_replace_tests = tx.keeps_rule(
      "a correction takes the place of one test, and keeps its outcome",
      store_rules.corrections_replace_tests(before, after),
    )
    proved require corrections_replace_tests

    leaves_struck_out = tx.keeps_rule(
      "a test that's struck out stays so",
      store_rules.leaves_struck_out(before, after),
    )
    proved require leaves_struck_out

    tests_are_in_own_name = tx.keeps_rule(
      "nobody records a test or a result in someone else's name",
      store_rules.tests_are_in_own_name(before, after, tx.user_id),
    )
    proved require tests_are_in_own_name

    only_adds_history = tx.keeps_rule(
      "history is only added to, in one's own name",
      store_rules.only_adds_history(before, after, tx.user_id),
    )
    proved require only_adds_history

    is_in_history = tx.keeps_rule(
      "each change to a batch or a test goes in its history",
      store_rules.is_in_history(before, after),
    )
    proved require is_in_history

    // ## Results

    waits_for_counts = tx.keeps_rule(
      "no count is saved before the seeds have had time to sprout",
      store_rules.waits_for_counts(before, after, tx.now),
    )
    proved require waits_for_counts

    keeps_usual_sizes = tx.keeps_rule(
      "a test keeps the usual size that it was first recorded under",
      store_rules.keeps_usual_sizes(before, after),
    )
    proved require keeps_usual_sizes

    // ## What only a curator may do

    only_changes_own_results = tx.keeps_rule(
      "only a curator changes someone else's result",
      is_curator or store_rules.only_changes_own_results(before, after, tx.user_id),
    )
    proved require only_changes_own_results

    only_strikes_out_own_tests = tx.keeps_rule(
      "only a curator strikes out someone else's test",
      is_curator or store_rules.only_strikes_out_own_tests(before, after, tx.user_id),
    )
    proved require only_strikes_out_own_tests

    only_moves_seeds = tx.keeps_rule(
      "only a curator enters or edits a batch",
      is_curator or store_rules.only_moves_seeds(before, after),
    )
    proved require only_moves_seeds

    leaves_sites = tx.keeps_rule(
      "only a curator says where seed was collected",
      is_curator or store_rules.leaves_sites(before, after),
    )
    proved require leaves_sites

    only_adds_pretreatments = tx.keeps_rule(
      "pretreatments are only added, and by a curator",
      store_rules.only_adds_pretreatments(before, after, is_curator),
    )
    proved require only_adds_pretreatments

    is_within_allowance = tx.keeps_rule(
      "a volunteer adds only so much in a day",
      is_curator or store_rules.is_within_allowance(before, after, tx.now),
    )
    proved require is_within_allowance

    // ## Names

    only_sets_own_name = tx.keeps_rule(
      "only a curator can set someone else's name",
      is_curator or store_rules.only_sets_own_name(before, after, tx.user_id),
    )
    proved require only_sets_own_name

    keeps_names_apart = tx.keeps_rule(
      "nobody is given a name that someone else has",
      store_rules.keeps_names_apart(before, after),
    )
    proved require keeps_names_apart

    new_names_are_plain =
      tx.keeps_rule("no new name is disguised", store_rules.new_names_are_plain(before, after))
    proved require new_names_are_plain

    // ## Invitations

    // These two read the library's accounts, which proofs can't see into.
    tx.guard_rule(
      "an invitation is under its sender's name until it's accepted or withdrawn",
      store_rules.keeps_inviters(before, after, tx.members, tx.user_id),
    )
    tx.guard_rule(
      "no invitation outlasts its sender's time as a curator",
      store_rules.inviters_are_curators(after, tx.members),
    )
  }
}
