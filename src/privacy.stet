// Proves that a volunteer can't learn where a batch was collected. Each proof makes one call on two
// stores that differ only in their sites, and compares the two. Nothing calls this code.
import calls { Edit, Seen }
import server/backend { Now, Tx, User }
import server/private_rows { Private }
import server/store
import ../share/stock { SeedCount }
import ./account
import ./agenda
import ./batch_record
import ./catalogue
import ./history
import ./pretreatments
import ./records { Note, Reason, Sowing, UserName }
import ./spreadsheets
import ./state { State }
import ./trials { Progress }

// Every query that takes the State and is open to a volunteer. Add a case for each new one.
pub type Query =
  | me
  | agenda
  | batch_record(id: Text)
  | catalogue
  | history(id: Text)
  | pretreatments
  | batches_sheet
  | tests_sheet
  | sowing_form(batch_id: Text)

pub type Sites = store.Table<Text, Private<Note>>

// `fails nothing` makes sure that refusals are caught and compared too.
pub fn sites_change_no_reply(
  db: State,
  sites: Sites,
  user: User,
  now: Now,
  asked: Query,
) -> ProofOnly<Bool> fails nothing {
  claim result

  match asked {
    :me => reads_alike(db, sites, it => account.me(user, it))
    :agenda => reads_alike(db, sites, it => agenda.get(user, it, now))
    :batch_record(id) => reads_alike(db, sites, it => batch_record.get(user, it, now, id))
    :catalogue => reads_alike(db, sites, it => catalogue.all(user, it, now))
    :history(id) => reads_alike(db, sites, it => history.of_batch(user, it, id))
    :pretreatments => reads_alike(db, sites, it => pretreatments.list(user, it))
    :batches_sheet => reads_alike(db, sites, it => spreadsheets.batches(user, it))
    :tests_sheet => reads_alike(db, sites, it => spreadsheets.tests(user, it))
    :sowing_form(id) => reads_alike(db, sites, it => trials.sowing_form(user, it, now, id))
  }
}

// A write gets the same reply or refusal, and saves the same rows in every other table. Each
// mutation that's open to a volunteer needs one of these, since together they're too long a search.
pub fn sites_change_no_rename(
  db: State,
  sites: Sites,
  user: User,
  tx: Tx,
  name: Edit<UserName>,
) -> ProofOnly<Bool> fails nothing {
  claim result

  writes_alike(db, sites, tx, (it, _) => account.rename(user, edit it, name))
}

pub fn sites_change_no_sowing(
  db: State,
  sites: Sites,
  user: User,
  tx: Tx,
  id: Text,
  sowing: Sowing,
  sprouted: SeedCount?,
) -> ProofOnly<Bool> fails nothing {
  claim result

  writes_alike(
    db,
    sites,
    tx,
    (it, own_tx) => trials.sow(user, edit it, edit own_tx, id, sowing, sprouted),
  )
}

pub fn sites_change_no_count(
  db: State,
  sites: Sites,
  user: User,
  tx: Tx,
  seen: Seen<Progress>,
  sprouted: SeedCount,
) -> ProofOnly<Bool> fails nothing {
  claim result

  writes_alike(
    db,
    sites,
    tx,
    (it, own_tx) => trials.count(user, edit it, edit own_tx, seen, sprouted),
  )
}

pub fn sites_change_no_spoiling(
  db: State,
  sites: Sites,
  user: User,
  tx: Tx,
  seen: Seen<Progress>,
  reason: Reason,
) -> ProofOnly<Bool> fails nothing {
  claim result

  writes_alike(
    db,
    sites,
    tx,
    (it, own_tx) => trials.spoil(user, edit it, edit own_tx, seen, reason),
  )
}

pub fn sites_change_no_strike_out(
  db: State,
  sites: Sites,
  user: User,
  tx: Tx,
  seen: Seen<Progress>,
  reason: Reason,
) -> ProofOnly<Bool> fails nothing {
  claim result

  writes_alike(
    db,
    sites,
    tx,
    (it, own_tx) => trials.strike_out(user, edit it, edit own_tx, seen, reason),
  )
}

pub fn sites_change_no_correction(
  db: State,
  sites: Sites,
  user: User,
  tx: Tx,
  seen: Seen<Progress>,
  sowing: Sowing,
  reason: Reason,
) -> ProofOnly<Bool> fails nothing {
  claim result

  writes_alike(
    db,
    sites,
    tx,
    (it, own_tx) => trials.correct(user, edit it, edit own_tx, seen, sowing, reason),
  )
}

fn reads_alike<T: Owned, E>(
  db: State,
  sites: Sites,
  call: fn(State) -> T fails E,
) -> ProofOnly<Bool> {
  other = with_sites(db, sites)
  (first, second) = (answer(() => call(db)), answer(() => call(other)))
  proof_only(identical(first, second))
}

fn writes_alike<T: Owned, E>(
  db: State,
  sites: Sites,
  tx: Tx,
  call: fn(edit State, edit Tx) -> T fails E,
) -> ProofOnly<Bool> {
  var one = copy db, one_tx = copy tx
  var other = with_sites(db, sites), other_tx = copy tx

  // allow(lost-edit): the two copies are only compared.
  first = answer(() => call(edit one, edit one_tx))

  // allow(lost-edit): the two copies are only compared.
  second = answer(() => call(edit other, edit other_tx))
  proof_only(identical(first, second) and identical(State { ..one, sites }, other))
}

fn with_sites(db: State, sites: Sites) -> State {
  var other = copy db
  other.sites = copy sites
  other
}

type Answer<T, E> = replied(T) | refused(E)

fn answer<T: Owned, E>(call: fn() -> T fails E) -> Answer<T, E> {
  :replied(call() catch refusal { return :refused(refusal) })
}
