// These tests break each rule on purpose. The mutations never do, so nothing else would notice if a
// rule were weakened or removed. They follow the order of state.stet and store_rules.stet.
import server/members
import ../share/stock { SeedCount, SomeSeeds, Stock }
import ./garden { day, kangaroo_paw, sowing_of }

// It's the first moment of 8 March in Perth, seven days after these tests are sown.
const now = day("2027-03-07").start_of_day() + 16h

// One batch of 200 seeds has a reserve of 100, and Ann has sown 20 of them.
fn sample_state() -> State {
  var sample = State {}
  sample.batches.insert("paw", new_batch("KP-1"))
  force_sowing(edit sample, "first", "ann", 20)
  sample.pretreatments.insert("1", "Acid")
  sample.history.insert(("paw", "1"), entry_by("cleo"))
  sample
}

fn entry_by(by: Str) -> Entry { Entry { at: now, by, event: :received, stored: 200 } }

fn new_batch(number: records.BatchNumber) -> Batch {
  details = records.Details { ..kangaroo_paw, number }
  Batch { details, stock: Stock(200), entered_on: day("2027-01-01") }
}

// Sows with none of the mutation's checks.
fn force_sowing(edit current: State, id: Str, sown_by: Str, seeds: SomeSeeds) {
  current.trials.insert(id, Trial {
    batch_id: "paw",
    sowing: sowing_of(seeds),
    sown_by,
    outcome: :counted(0),
    outcome_by: sown_by,
    usual_size: kangaroo_paw.test_size,
  })

  move_to_tested(edit current, seeds)
}

fn move_to_tested(edit current: State, seeds: Int) {
  _ = current.batches.update("paw", batch => {
    Stock { received, stored, tested } = copy batch.stock
    batch.stock = Stock { received, stored: stored - seeds, tested: tested + seeds }
  })
}

fn force_outcome(edit current: State, outcome: records.Outcome, outcome_by: Str) {
  trial = current.trials.get("first") else panic("the sample has it")
  current.trials.put("first", Trial { ..trial, outcome, outcome_by })
}

fn set_reserve(edit current: State, reserve: SeedCount) {
  _ = current.batches.update("paw", batch => { batch.details.reserve = reserve })
}

fn set_standing(edit current: State, standing: records.Standing) {
  _ = current.batches.update("paw", batch => { batch.standing = standing })
}

// Strikes out Ann's test of 20 seeds.
fn force_strike_out(edit current: State, by: Str) {
  force_outcome(edit current, :struck_out("Oops"), by)
  move_to_tested(edit current, -20)
}

// Strikes out Ann's test, and sows another in the same change.
fn swap_test(edit current: State, by: Str, seeds: SomeSeeds) {
  force_strike_out(edit current, by)
  force_sowing(edit current, "next", by, seeds)
}

// Sows a test that says that it corrects Ann's.
fn force_successor(edit current: State, id: Str, by: Str, seeds: SomeSeeds) {
  force_sowing(edit current, id, by, seeds)
  _ = current.trials.update(id, trial => {
    trial.corrects = records.Corrected { id: "first", first_id: "first" }
  })
}

fn force_correction(edit current: State, by: Str, seeds: SomeSeeds) {
  force_strike_out(edit current, by)
  force_successor(edit current, "next", by, seeds)
}

// The rule that this edit breaks, or "". Cleo is a curator, and anyone else is a volunteer. The
// edit comes with a line of history.
fn broken_by(user_id: Str, make_edit: fn(edit State)) -> Text {
  broken_from(sample_state(), user_id, make_edit)
}

fn broken_from(before: State, user_id: Str, make_edit: fn(edit State)) -> Text {
  role = if user_id == "cleo" { Role.curator } else { Role.volunteer }
  var after = copy before, tx = saved_state.fake_tx(user_id, now, role.rank())
  after.history.insert(("paw", "2"), entry_by(user_id))
  make_edit(edit after)
  saved_state.run_rules(before, after, edit tx)
  if tx.broken_rule is some(rule) { "{rule.text()}" } else { "" }
}

// ## Seeds

test "a batch's seeds tested are the sum of its tests" {
  expect broken_by("cleo", db => move_to_tested(edit db, each(-1, 1))).contains("sum of its tests")
}

test "no test dips into the reserve, even a curator's that lowers it" {
  expect broken_by("bo", db => force_sowing(edit db, "next", "bo", 80)) == ""
  expect broken_by("bo", db => force_sowing(edit db, "next", "bo", 81)).contains("reserve")
  lowering = broken_by("cleo", db => {
    set_reserve(edit db, 0)
    force_sowing(edit db, "next", "cleo", 81)
  })

  expect lowering.contains("reserve")
}

test "striking out one test doesn't let another dip into the reserve" {
  var low = sample_state()
  set_reserve(edit low, 190)  // It stores 180, and would store 200 without Ann's test.
  expect broken_from(low, "ann", db => swap_test(edit db, "ann", 10)) == ""
  expect broken_from(low, "ann", db => swap_test(edit db, "ann", each(11, 20))).contains("reserve")
}

test "only a correction's extra seeds have to be spare, and from a batch in use" {
  expect broken_by("ann", db => force_correction(edit db, "ann", 100)) == ""
  expect broken_by("ann", db => force_correction(edit db, "ann", 101)).contains("reserve")

  var closed = sample_state()
  rule = each("reserve", "retired")
  if rule == "reserve" {
    set_reserve(edit closed, 190)
  } else {
    set_standing(edit closed, :retired)
  }

  expect broken_from(closed, "ann", db => force_correction(edit db, "ann", each(19, 20))) == ""
  expect broken_from(closed, "ann", db => force_correction(edit db, "ann", 21)).contains(rule)
}

fn add_five_received(edit db: State) {
  force_correction(edit db, "cleo", 25)
  _ = db.batches.update("paw", batch => {
    batch.stock = Stock { received: 205, stored: 180, tested: 25 }
  })
}

test "after a recount, a correction may add to the seeds received, but not take from the reserve" {
  var low = sample_state()
  set_reserve(edit low, 190)
  expect broken_from(low, "cleo", add_five_received).contains("reserve")
  low.history.insert(("paw", "later"), Entry {
    ..entry_by("cleo"),
    event: :recounted(180, "Stocktake"),
  })

  expect broken_from(low, "cleo", add_five_received) == ""
  expect broken_from(low, "cleo", db => force_correction(edit db, "cleo", 25)).contains("reserve")
}

test "a retired batch takes no new tests" {
  sowing = broken_by("cleo", db => {
    set_standing(edit db, :retired)
    force_sowing(edit db, "next", "cleo", 5)
  })

  expect sowing.contains("retired")
}

test "a retired batch takes no test in place of another, or as it's brought back" {
  var retired = sample_state()
  set_standing(edit retired, each(:retired, :replaced("new")))
  swapping = broken_from(retired, "ann", db => swap_test(edit db, "ann", 20))
  restoring = broken_from(retired, "cleo", db => {
    set_standing(edit db, :in_use)
    force_sowing(edit db, "next", "cleo", 5)
  })

  expect swapping.contains("retired") and restoring.contains("retired")
  expect broken_from(retired, "ann", db => force_outcome(edit db, :counted(3), "ann")) == ""
}

fn force_recount(edit current: State, stored: SeedCount) {
  _ = current.batches.update("paw", batch => {
    batch.stock = batch.stock.after_recount(stored) else never
  })
}

test "no recount frees the seeds that a test has set aside, even as it ends that test" {
  var before = sample_state()
  force_outcome(edit before, :growing, "ann")
  expect broken_from(before, "cleo", db => force_recount(edit db, 200)) == ""

  _ = before.trials.update("first", trial => { trial.sowing.sown_on = day("2027-03-02") })
  expect broken_from(before, "cleo", db => force_recount(edit db, 181)).contains("set aside")
  expect broken_from(before, "cleo", db => force_recount(edit db, 179)) == ""
  expect broken_from(before, "cleo", db => force_strike_out(edit db, "cleo")) == ""
  spoiling = broken_from(before, "cleo", db => {
    force_outcome(edit db, :spoiled("Mould"), "cleo")
    force_recount(edit db, 200)
  })

  expect spoiling.contains("set aside")
}

// ## The record

test "no batch is ever deleted" {
  expect broken_by("cleo", db => db.batches.remove("paw")).contains("deleted")
}

test "what a test sowed is never rewritten" {
  rewriting = broken_by("cleo", db => {
    _ = db.trials.update("first", trial => { trial.sowing.pretreatment = "Heat" })
  })

  removing = broken_by("cleo", db => {
    db.trials.remove("first")
    move_to_tested(edit db, -20)
  })

  expect rewriting.contains("rewritten") and removing.contains("rewritten")
}

type FalseCorrection = keeps_the_old | twice | too_late | new_outcome | new_origin

test "a correction takes the place of one test, and keeps its outcome" {
  var before = sample_state()
  flaw = each(FalseCorrection.all)
  if flaw is :too_late { force_strike_out(edit before, "ann") }
  broken = broken_from(before, "ann", db => {
    if flaw is not :keeps_the_old | :too_late { force_strike_out(edit db, "ann") }
    if flaw is :twice { force_successor(edit db, "other", "ann", 5) }
    force_successor(edit db, "next", "ann", 5)
    _ = db.trials.update("next", trial => {
      if flaw is :new_outcome { trial.outcome = :counted(1) }
      if flaw is :new_origin {
        trial.corrects = records.Corrected { id: "first", first_id: "next" }
      }
    })
  })

  expect broken.contains("takes the place of one test")
}

test "a test that's struck out gives its seeds back, and stays so" {
  striking_out = broken_by("ann", db => force_outcome(edit db, :struck_out("Oops"), "ann"))
  expect striking_out.contains("sum of its tests")

  var before = sample_state(), tx = saved_state.fake_tx("ann", now)
  force_strike_out(edit before, "ann")
  saved_state.run_rules(before, sample_state(), edit tx)
  expect tx.broken_rule is some(rule) and "{rule.text()}".contains("stays so")
}

test "nobody records a test or a result in someone else's name" {
  forging = broken_by(each("bo", "cleo"), db => force_sowing(edit db, "next", "ann", 5))
  expect forging.contains("someone else's name")
  expect broken_by("cleo", db => force_outcome(edit db, :counted(3), "ann"))
    .contains("someone else's name")
}

test "history is only added to, in one's own name" {
  expect broken_by("cleo", db => db.history.remove(("paw", "1"))).contains("only added to")
  expect broken_by("ann", db => db.history.put(("paw", "1"), entry_by("ann")))
    .contains("only added to")
  expect broken_by("cleo", db => db.history.put(("paw", "3"), entry_by("ann"))).contains("own name")
}

test "each change to a batch or a test goes in its history" {
  is_of_batch = each(true, false)
  unrecorded = broken_by("cleo", db => {
    db.history.remove(("paw", "2"))
    if is_of_batch { set_reserve(edit db, 5) } else { force_outcome(edit db, :counted(3), "cleo") }
  })

  expect unrecorded.contains("goes in its history")
}

// ## Results

test "no count is saved before the seeds have had time to sprout, but one that's saved stays" {
  var before = sample_state()
  _ = before.trials.update("first", trial => { trial.sowing.sown_on = day("2027-03-02") })
  expect broken_from(before, "cleo", db => force_outcome(edit db, :counted(3), "cleo"))
    .contains("time to sprout")
  expect broken_from(before, "ann", db => force_outcome(edit db, :spoiled("Mould"), "ann")) == ""
  expect broken_from(before, "ann", db => force_sowing(edit db, "next", "ann", 5)) == ""

  sowing = broken_by("ann", db => {
    force_sowing(edit db, "next", "ann", 5)
    _ = db.trials.update("next", trial => { trial.sowing.sown_on = day("2027-03-02") })
  })

  expect sowing.contains("time to sprout")
}

fn set_usual_size(edit current: State, id: Str, size: SomeSeeds?) {
  _ = current.trials.update(id, trial => { trial.usual_size = size })
}

test "a test keeps the usual size that it was first recorded under" {
  (id, size) = (each("first", "next"), each(none, some(8)))
  is_correction = each(true, false)
  resizing = broken_by("cleo", db => {
    if is_correction {
      force_correction(edit db, "cleo", 5)
    } else {
      force_sowing(edit db, "next", "cleo", 5)
    }

    set_usual_size(edit db, id, size)
  })

  expect resizing.contains("keeps the usual size")
}

test "an edit keeps the usual size for tests that have none of their own" {
  held: SomeSeeds? = each(none, 8, 20)
  editing = broken_by("cleo", db => {
    _ = db.batches.update("paw", batch => {
      batch.details.test_size = 8
      batch.size_before_edits = held
    })
  })

  expect if held == 20 { editing == "" } else { editing.contains("keeps the usual size") }
}

// ## What only a curator may do

test "only a curator changes someone else's result" {
  expect broken_by("ann", db => force_outcome(edit db, :counted(3), "ann")) == ""
  expect broken_by("cleo", db => force_outcome(edit db, :counted(3), "cleo")) == ""
  expect broken_by("bo", db => force_outcome(edit db, :counted(3), "bo")).contains("else's result")
}

test "only a curator strikes out someone else's test, even one that the volunteer counted" {
  var before = sample_state()
  force_outcome(edit before, each(:growing, :counted(3), :spoiled("Mould")), "bo")
  expect broken_from(before, "bo", db => force_strike_out(edit db, "bo")).contains("else's test")
  expect broken_from(before, "cleo", db => force_strike_out(edit db, "cleo")) == ""
}

test "a volunteer strikes out their own test, until someone else has entered its result" {
  expect broken_by("ann", db => force_strike_out(edit db, "ann")) == ""

  var counted = sample_state()
  force_outcome(edit counted, each(:counted(3), :spoiled("Mould")), "bo")
  expect broken_from(counted, "ann", db => force_strike_out(edit db, "ann"))
    .contains("else's result")
}

test "only a curator enters or edits a batch" {
  expect broken_by("cleo", db => set_reserve(edit db, 500)) == ""
  expect broken_by("ann", db => set_reserve(edit db, 0)).contains("only a curator")
  entering = broken_by("ann", db => {
    db.batches.put("new", new_batch("KP-2"))
    db.history.put(("new", "1"), entry_by("ann"))
  })

  expect entering.contains("only a curator")
  recounting = broken_by("ann", db => {
    _ = db.batches.update("paw", batch => {
      batch.stock = Stock { received: 220, stored: 200, tested: 20 }
    })
  })

  expect recounting.contains("only a curator")
}

test "only a curator says where seed was collected" {
  site = Private<Note>("curators", "Quarry")
  expect broken_by("cleo", db => db.sites.put("paw", site)) == ""
  expect broken_by("ann", db => db.sites.put("paw", site)).contains("where seed was collected")
}

test "pretreatments are only added, and by a curator" {
  expect broken_by("cleo", db => db.pretreatments.put("2", "Cold")) == ""
  expect broken_by("ann", db => db.pretreatments.put("2", "Cold")).contains("pretreatments")
  expect broken_by("cleo", db => db.pretreatments.put("1", "Cold")).contains("pretreatments")
}

test "a volunteer adds only so much in a day, and can't date it to another" {
  var busy = sample_state()
  for serial in 1..2_000 { busy.history.insert(("paw", "1-{serial}"), entry_by("ann")) }
  expect broken_from(busy, "ann", _ => {}) == ""
  expect broken_from(busy, "ann", db => db.history.put(("paw", "3"), entry_by("ann")))
    .contains("only so much")
  expect broken_from(busy, "bo", db => db.history.put(("paw", "3"), entry_by("bo"))) == ""

  postdated = Entry { ..entry_by("ann"), at: now + 24h }
  expect broken_by("ann", db => db.history.put(("paw", "3"), postdated)).contains("only so much")
}

// ## Names

test "only a curator can set someone else's name" {
  expect broken_by(each("ann", "cleo"), db => db.names.put("ann", "Ann")) == ""
  expect broken_by("bo", db => db.names.put("ann", "Ann")).contains("someone else's name")
}

test "nobody is given a name that someone else has, though two who share one can still work" {
  var before = sample_state()
  before.names.put("bo", "Bo Lee")
  taking = broken_from(before, each("ann", "cleo"), db => db.names.put("ann", "bo  lee"))
  expect taking.contains("that someone else has")
  expect broken_from(before, "bo", db => db.names.put("bo", "BO LEE")) == ""

  before.names.put("ann", "Bo Lee")
  expect broken_from(before, "ann", db => force_sowing(edit db, "next", "ann", 5)) == ""
}

fn set_number(edit current: State, number: records.BatchNumber) {
  _ = current.batches.update("paw", batch => { batch.details.number = number })
}

test "no new name is disguised, but one that's saved stays" {
  expect broken_by("ann", db => db.names.put("ann", "\u{410}nn")).contains("disguised")
  expect broken_by("cleo", db => db.pretreatments.put("2", "Cold\u{2800}")).contains("disguised")
  expect broken_by("cleo", db => set_number(edit db, "KP-1\u{200e}")).contains("disguised")

  var before = sample_state()
  before.names.put("ann", "\u{410}nn")
  set_number(edit before, "KP-1\u{200e}")
  expect broken_from(before, "ann", db => force_sowing(edit db, "next", "ann", 5)) == ""
  expect broken_from(before, "cleo", db => set_reserve(edit db, 5)) == ""
}

// ## Invitations

// Adds an account that has yet to choose a password, and returns its id.
fn add_invitee(edit tx: saved_state.Tx, name: Str) -> Text {
  members.add_account(edit tx, "{name}@example.com", members.no_password(), database).id
}

type BadInviter = forged | dropped | demoted | disabled

test "an open invitation stays under the name of its sender, who stays a curator" {
  flaw: BadInviter? = each(none, :forged, :dropped, :demoted, :disabled)
  var tx = saved_state.fake_tx("cleo", now, Role.curator.rank())
  (cy, di) = (add_invitee(edit tx, "cy"), add_invitee(edit tx, "di"))
  role = if flaw == :demoted { Role.volunteer } else { Role.curator }
  members.set_role(edit tx, cy, role.rank(), members.allowed_by_app(), database)
  if flaw == :disabled {
    members.disable(edit tx, cy, members.allowed_by_app(), database)
  }

  var before = State {}, after = State {}
  if flaw != :forged { before.inviters.put(di, cy) }
  if flaw != :dropped { after.inviters.put(di, cy) }
  saved_state.run_rules(before, after, edit tx)
  broken = if tx.broken_rule is some(rule) { "{rule.text()}" } else { "" }
  expect match flaw {
    none => broken == ""
    some(:forged | :dropped) => broken.contains("under its sender's name")
    some(:demoted | :disabled) => broken.contains("time as a curator")
  }
}
