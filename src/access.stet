// Who may do what. Queries and mutations get their rows from these functions, and don't test the
// user themselves.
import calls
import server/backend { Staff, Tx, User }
import server/private_rows
import ../share/thresholds { daily_entries }
import ./perth
import ./records { Batch, Entry, Note, Trial }
import ./roles
import ./state { State }

// Everyone who is signed in works on the same batches.
pub fn batches(db: State, _user: User) -> List<(Text, Batch)> { db.batches.all().to_list() }

pub fn batch(db: State, _user: User, id: Str) -> Batch { found_batch(db, id) }

pub fn batch_to_manage(db: State, _curator: Staff, id: Str) -> Batch { found_batch(db, id) }

fn found_batch(db: State, id: Str) -> Batch {
  db.batches.get(id) else fail calls.not_found("There's no such batch.")
}

pub fn trials_of(db: State, _user: User, batch_id: Str) -> List<(Text, Trial)> {
  // These are all of the batch's tests, each once, and none of another's.
  claim result.all_distinct(it => it.0)
  claim every (id, found) in result { found.batch_id == batch_id and db.trials.row(id) == found }
  claim every id: Text {
    if db.trials.row(id) is some(saved) and saved.batch_id == batch_id { result.has((id, saved)) }
  }

  db.trials.all_with_key(it => it.batch, batch_id).to_list()
}

pub fn history_of(db: State, _user: User, batch_id: Str) -> List<((Text, Text), Entry)> {
  db.history.all().under(batch_id).to_list()
}

// Refuses the change if whoever is making it may add no more history today.
pub fn check_allowance(db: State, tx: Tx) {
  if roles.is_curator(tx.role) { return }
  if db.entries_by(tx.user_id, perth.date(tx.now)) >= daily_entries {
    fail calls.forbidden("You've made as many entries as a volunteer can in one day.")
  }
}

// The owner of every private row.
pub const curators = "curators"

// This is the only way to read a site, and the server only supplies a Staff for a curator.
pub fn site_of(db: State, curator: Staff, batch_id: Str) -> Note {
  _ = batch_to_manage(db, curator, batch_id)
  stored = db.sites.get(batch_id) else return ""
  copy (stored.read(private_rows.read_as(curators)) else panic("the curators own every site"))
}

// A correction strikes out the test that it replaces, so the same people may do either.
pub type TrialAction = set_result | correct_or_strike_out

// Returns why `user` may not do `action` to this test, or none if they may. A batch's screen asks
// this too, so it offers only what the server would allow.
pub fn trial_refusal(user: User, saved: Trial, action: TrialAction, is_recounted: Bool) -> Str? {
  // A volunteer can never wipe out a result that someone else entered.
  claim if saved.outcome is not :growing and saved.outcome_by != user.id and result is none {
    user.role >= roles.Role.curator.rank()
  }

  // `State.rules` says what's never allowed. These say what always is.
  spec is_open = saved.outcome is :growing
    or (saved.outcome is :counted(_) | :spoiled(_) and saved.outcome_by == user.id)
  claim if is_open and (action is :set_result or (saved.sown_by == user.id and not is_recounted)) {
    result is none
  }

  claim if user.role >= roles.Role.curator.rank() and saved.outcome is not :struck_out(_) {
    result is none
  }

  if saved.outcome is :struck_out(_) { return "That test has been struck out." }
  if roles.is_curator(user.role) { return none }
  if saved.outcome is not :growing and saved.outcome_by != user.id {
    return "Someone else has entered this test's result, so only they or a curator can change it."
  }

  if action is :correct_or_strike_out and saved.sown_by != user.id {
    return "Only a curator or the person who sowed a test can correct it or strike it out."
  }

  // This would change the seeds received, which are the curator's to correct.
  if action is :correct_or_strike_out and is_recounted {
    return "This batch has been recounted since, so only a curator can correct the test or strike it out."
  }

  none
}

// Returns the test if `user` may do `action` to it. Otherwise the page shows why they may not.
pub fn trial(db: State, user: User, id: Str, action: TrialAction) -> Trial {
  saved = db.trials.get(id) else fail calls.not_found("There's no such test.")
  is_recounted = db.has_recounted_since(id, saved)
  if trial_refusal(user, saved, action, is_recounted) is some(reason) {
    fail calls.forbidden(reason)
  }

  saved
}
