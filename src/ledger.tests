// Runs a long, random day's work on the real server and on a plain ledger, and compares the two
// after each step. The ledger is written from NOTES.md, with its figures spelled out, and calls
// none of the server's code. So it also covers what lies between the proofs, such as which lists a
// batch is left off.
import calls { Edit, Seen }
import random
import time
import server/scenarios { TestClient, kill, start }
import ../share/stock { Stock }
import ../share/viability { Reading }
import ./account { signed_in }
import ./agenda
import ./batches
import ./catalogue
import ./garden { accepts, changes, day, enter, judged_as, kangaroo_paw, seen_as }
import ./main { play }
import ./people { invited }
import ./records { Details, Outcome, Sowing, Standing }
import ./trials
import ./warnings { Warning }

type Person = ann | bo | curator

data Dish {
  id: Text,
  sowing: Sowing,
  sown_by: Person,
  outcome: Outcome,
  outcome_by: Person,
  usual_size: Int,
  is_recounted: Bool = false,
}

data Packet {
  id: Text,
  details: Details,
  received: Int,
  is_retired: Bool = false,
  dishes: List<Dish> = [],
}

const today = day("2027-03-01")
const treatments: List<records.Pretreatment> = ["Smoke", "Heat"]

// These are few, so that tests are often replicates, and they're in order.
const days: List<time.Date> = [
  "2024-02-29", "2025-08-31", "2026-03-01", "2026-05-30", "2026-11-30", "2027-02-22", "2027-02-23",
].map(it => day(it))

// ## The plain ledger

fn may_be_counted(sowing: Sowing) -> Bool { sowing.sown_on <= day("2027-02-22") }

fn Packet.tested(self) -> Int {
  @dishes.filter(it => it.outcome is not :struck_out(_)).sum(it => it.sowing.seeds)
}

fn Packet.spare(self) -> Int { max(0, @received - @tested() - @details.reserve) }

data Tally { on: time.Date, sown: Int, sprouted: Int }

fn Tally.percent(self) -> Int {
  (F64(100 * @sprouted) / F64(@sown)).round().to_int() else never
}

fn Tally.plus(self, other: Tally) -> Tally {
  Tally { on: other.on, sown: @sown + other.sown, sprouted: @sprouted + other.sprouted }
}

fn Packet.is_enough(self, replicates: [Dish]) -> Bool {
  sizes = replicates.map(it => it.usual_size) + [10, Int(@details.test_size)]
  sizes.any(size => replicates.sum(it => it.sowing.seeds) >= size)
}

// One pretreatment's result for each day that it has one with enough seeds.
fn Packet.results(self, treatment: Str) -> List<Tally> {
  days.filter_map(on => {
    var sown = 0, sprouted = 0, replicates = List<Dish>()
    for dish in @dishes {
      :counted(seeds) = dish.outcome else continue
      if dish.sowing.pretreatment != treatment or dish.sowing.sown_on != on { continue }
      sown += dish.sowing.seeds
      sprouted += seeds
      replicates.push(dish)
    }

    if not @is_enough(replicates) { return none }
    Tally { on, sown, sprouted }
  })
}

fn passes(high: Tally, low: Tally) -> Bool {
  (a, b, f, p) = (high.sown, low.sown, high.percent() - low.percent(), high.plus(low).percent())
  f * f * a * b >= 4 * p * (100 - p) * (a + b)
}

fn is_low(results: [Tally], i: Int, j: Int) -> Bool {
  results[i].percent() - results[j].percent() >= 10
}

fn is_clear(results: [Tally], i: Int, j: Int) -> Bool {
  is_low(results, i, j)
    and (passes(results[i], results[j])
      or (is_low(results, i, j - 1) and passes(results[i], results[j - 1].plus(results[j]))))
}

// What each of one pretreatment's results is judged as.
fn verdicts(results: [Tally]) -> List<Text> {
  var found = List<Text>()
  for j in 0..results.size {
    earlier =
      List.filled_by(j, i => i).filter(i => not found[i + 1..].any(it => it.ends_with("decline")))
    sources = earlier.filter(i => is_clear(results, i, j))
    if sources.max_by(i => (results[i].percent(), i)) is some(from) {
      is_back = List.filled_by(results.size, k => k > j and not is_low(results, from, k))
      is_lifted = List.filled_by(results.size - 1, k => is_back[k] and is_back[k + 1]).has(true)
      found.push(if is_lifted { "lifted decline" } else { "decline" })
    } else {
      found.push(if earlier.any(i => is_low(results, i, j)) { "dip" } else { "" })
    }
  }

  found
}

fn Packet.verdict(self, dish: Dish) -> Text {
  if dish.outcome is not :counted(_) { return "" }
  results = @results(dish.sowing.pretreatment)
  verdicts(results)[results.find_where(it => it.on == dish.sowing.sown_on) else return "too few"]
}

fn Packet.interval(self) -> Int {
  var bad_days = Set<time.Date>()
  for treatment in treatments {
    results = @results(treatment)
    for i, verdict in verdicts(results) {
      if verdict == "decline" { bad_days.add(results[i].on) }
    }
  }

  max(1, @details.interval_months >> bad_days.size)
}

fn Packet.best(self, treatment: Str) -> Int {
  @results(treatment).map(it => it.percent()).max() else 0
}

// The sowings that are growing or counted, and large enough with their replicates.
fn Packet.large_sowings(self) -> List<Sowing> {
  live = @dishes.filter(it => it.outcome is :growing | :counted(_))
  live.map(it => it.sowing).filter(own => {
    that_day = live.filter(it => it.sowing.sown_on == own.sown_on)
    @is_enough(that_day.filter(it => it.sowing.pretreatment == own.pretreatment))
  })
}

fn Packet.best_of_all(self) -> Int { treatments.map(it => @best(it)).max() else never }

// The day and the pretreatment of each dip that wants a check.
fn Packet.checks(self) -> List<(time.Date, Text)> {
  if @is_retired or @spare() == 0 { return [] }
  treatments.filter_map(treatment => {
    results = @results(treatment)
    [.., before, "dip"] = verdicts(results)[..] else return none
    on = results[results.size - 1].on
    is_met = @large_sowings().any(it => it.pretreatment == treatment and it.sown_on > on)
    if before == "dip" or @best(treatment) < @best_of_all() or is_met { return none }
    (on, Text(treatment))
  })
}

fn Packet.due_on(self) -> time.Date? {
  if @is_retired or @spare() == 0 { return none }
  best = @best_of_all()
  telling = @large_sowings().filter(it => best < 10 or @best(it.pretreatment) == best)
  last = telling.map(it => it.sown_on).max() else return today
  usual = last.plus_months(@interval()) else never
  (@checks().filter_map(it => it.0.plus_months(3)) + [usual]).min()
}

fn Packet.warnings(self) -> List<Text> {
  if @is_retired { return [] }
  var found = List<Text>(), latests = List<Int>()
  for treatment in treatments {
    results = @results(treatment)
    (last, latest) = (results.size - 1, results.last()?.percent() else continue)
    latests.push(latest)
    highs = List
      .filled_by(last, i => i)
      .filter(i => is_clear(results, i, last) and 4 * latest < 3 * results[i].percent())
    if highs.map(i => results[i].percent()).max() is some(high) {
      found.push("{treatment} {high} to {latest}")
    }
  }

  if latests.max() is some(most) and most < 10 { found.push("barely sprouts") }
  tests_left = @spare() / @details.test_size
  if tests_left < 3 { found.push("{tests_left} left") }
  found.sorted()
}

// The pretreatments that have the last result. There are two only if they tie on its day.
fn Packet.last_tried(self) -> List<Text> {
  last = treatments.flat_map(it => @results(it)).map(it => (it.on, it.percent())).max()
  treatments
    .filter(treatment => @results(treatment).any(it => last == some((it.on, it.percent()))))
    .map(it => Text(it))
}

// The points by which it has changed, since when, and with which pretreatment.
fn Packet.change(self) -> (Int, time.Date, Text)? {
  var lowest: (Int, time.Date, Text)? = none
  for treatment in treatments.sorted() {
    if @best(treatment) < @best_of_all() and not @last_tried().has(treatment) { continue }
    [.., before, last] = @results(treatment)[..] else continue
    points = last.percent() - before.percent()
    if lowest is some((low, since, _))
        and (low < points or (low == points and since >= before.on)) {
      continue
    }

    lowest = (points, before.on, Text(treatment))
  }

  lowest
}

fn Dish.is_open_to(self, person: Person) -> Bool {
  if @outcome is :struck_out(_) { return false }
  person is :curator or @outcome is :growing or @outcome_by == person
}

fn Dish.may_be_struck_out_by(self, person: Person) -> Bool {
  person is :curator or (person == @sown_by and not @is_recounted)
}

// ## Steps, which each expect the server to accept just what the ledger allows

fn pick<T: Copy>(edit dice: random.Rng, choices: [T]) -> T { choices[dice.below(choices.size)] }

fn any_sowing(edit dice: random.Rng) -> Sowing {
  Sowing {
    seeds: pick(edit dice, [4, 6, 9, 10, 20]),
    pretreatment: pick(edit dice, treatments),
    sown_on: pick(edit dice, days),
  }
}

fn Packet.sow(edit self, client: TestClient, person: Person, edit dice: random.Rng) {
  sowing = any_sowing(edit dice)
  sprouted = if dice.below(4) > 0 { some(dice.below(sowing.seeds + 1)) } else { none }
  call = Server.trials.sow(@id, sowing, sprouted)
  is_too_soon = sprouted is not none and not may_be_counted(sowing)
  if @is_retired or sowing.seeds > @spare() or is_too_soon {
    expect not accepts(client, call)
    return
  }

  outcome = if sprouted is some(seeds) { Outcome.counted(seeds) } else { Outcome.growing }
  @dishes.push(Dish {
    id: client.send(call),
    sowing,
    sown_by: person,
    outcome,
    outcome_by: person,
    usual_size: @details.test_size,
  })
}

fn Packet.change_dish(edit self, client: TestClient, person: Person, edit dice: random.Rng) {
  (at, tested) = (dice.below(@dishes.size), @tested())
  @dishes[at].change(client, person, edit dice)
  if @dishes[at].is_recounted { @received -= tested - @tested() }
}

fn Dish.change(edit self, client: TestClient, person: Person, edit dice: random.Rng) {
  seen = seen_as(@id, @outcome)
  sprouted = dice.below(@sowing.seeds + 2)
  (outcome, call, is_valid) = match dice.below(4) {
    0 => (Outcome.spoiled("Mould"), Server.trials.spoil(seen, "Mould"), true)
    1 => (
      Outcome.struck_out("Oops"),
      Server.trials.strike_out(seen, "Oops"),
      @may_be_struck_out_by(person),
    )
    else => (
      Outcome.counted(sprouted),
      Server.trials.count(seen, sprouted),
      sprouted <= @sowing.seeds and may_be_counted(@sowing),
    )
  }

  is_allowed = is_valid and @is_open_to(person)
  expect accepts(client, call) == is_allowed
  if is_allowed {
    @outcome = outcome
    @outcome_by = person
  }
}

fn Packet.correct_dish(edit self, client: TestClient, person: Person, edit dice: random.Rng) {
  at = dice.below(@dishes.size)
  was = copy @dishes[at]
  other = any_sowing(edit dice)
  sowing = pick(edit dice, [
    other,
    Sowing { ..was.sowing, seeds: other.seeds },
    Sowing { ..was.sowing, seeds: was.sowing.seeds + max(1, @spare() + dice.below(2)) },
    Sowing { ..was.sowing, pretreatment: other.pretreatment },
  ])

  extra = sowing.seeds - was.sowing.seeds
  is_allowed = was.is_open_to(person)
    and was.may_be_struck_out_by(person)
    and sowing != was.sowing
    and (extra <= 0 or was.is_recounted or (not @is_retired and extra <= @spare()))
    and if was.outcome is :counted(seeds) {
      seeds <= sowing.seeds and may_be_counted(sowing)
    } else {
      true
    }

  call = Server.trials.correct(seen_as(was.id, was.outcome), sowing, "Oops")
  if not is_allowed {
    expect not accepts(client, call)
    return
  }

  @dishes[at].outcome = :struck_out("Oops")
  @dishes.push(Dish { ..was, id: client.send(call), sowing, sown_by: person, outcome_by: person })
  if was.is_recounted { @received += extra }
}

fn Packet.manage(edit self, curator: TestClient, edit dice: random.Rng) {
  if @is_retired or dice.below(5) == 0 {
    seen = Seen.of(if @is_retired { Standing.retired } else { Standing.in_use })
    @is_retired = not @is_retired
    curator.send(Server.batches.set_retired(@id, seen, @is_retired))
  } else if dice.below(2) == 0 {
    seen = Seen.of(Stock { received: @received, stored: @received - @tested(), tested: @tested() })
    stored = pick(edit dice, [90, 159, 160, 300])
    is_waiting = @dishes.any(it => it.outcome is :growing and it.sowing.sown_on > day("2027-02-22"))
    is_allowed = stored <= @received - @tested() or not is_waiting
    expect accepts(curator, Server.batches.recount(@id, seen, stored, "Counted again"))
      == is_allowed
    if not is_allowed { return }
    @received = stored + @tested()
    for edit dish in @dishes { dish.is_recounted = true }
  } else {
    wanted = Details {
      ..@details,
      reserve: pick(edit dice, [0, 100, 150]),
      interval_months: pick(edit dice, [3, 12, 60]),
      test_size: pick(edit dice, [6, 20]),
    }

    @details = curator.send(Server.batches.update(@id, Edit.of(@details, wanted)))
    expect @details == wanted
  }
}

// ## Comparing

fn described(warning: Warning) -> Text {
  match warning {
    :fading(fall) => "{fall.to.pretreatment} {fall.from.percent()} to {fall.to.percent()}"
    :barely_sprouts => "barely sprouts"
    :running_out(tests_left) => "{tests_left} left"
  }
}

fn expect_agreement(client: TestClient, packets: [Packet]) {
  (listings, work) = (client.send(Server.catalogue.all()).batches, client.send(Server.agenda.get()))
  expect listings.map(it => it.id) == packets.map(it => it.id)
  sheet = changes(client)
  for i, packet in packets {
    (listing, id, due_on) = (listings[i], packet.id, packet.due_on())
    expect (listing.stored, listing.spare) == (packet.received - packet.tested(), packet.spare())
    expect (listing.interval_months, listing.due_on) == (packet.interval(), due_on)
    expect (listing.condition is :collect_again) == not packet.warnings().is_empty()
    checks = packet.checks()
    expect (listing.condition is :needs_check)
      == (packet.warnings().is_empty() and not checks.is_empty())
    for due in (work.due + work.coming_up).filter(it => it.packet.id == id) {
      expect due.is_check == not checks.is_empty()
      if checks.min() is some((on, _)) { expect checks.has((on, due.pretreatment else "")) }
    }

    expect packet.last_tried().is_empty() or packet.last_tried().has(listing.latest_pretreatment)
    change = packet.change()
    expect (listing.change_points, listing.change_since)
      == (change.map(it => it.0), change.map(it => it.1))
    expect listing.change_pretreatment == (change.map(it => it.2) else "")
    expect sheet[i] == (change.map(it => "{it.0}") else "")

    // 30 May is the ninetieth day from today.
    dates: List<time.Date> = if due_on is some(on) { [on] } else { [] }
    expect work.due.filter(it => it.packet.id == id).map(it => it.due_on)
      == dates.filter(it => it <= today)
    expect work.coming_up.filter(it => it.packet.id == id).map(it => it.due_on)
      == dates.filter(it => today < it <= day("2027-05-30"))
    warned = work.to_collect.filter(it => it.packet.id == id)
    expect warned.size == min(1, packet.warnings().size)
    expect warned.flat_map(it => it.warnings).map(described).sorted() == packet.warnings()
    expect work.dishes.filter(it => it.packet.id == id).map(it => it.trial.progress.id).sorted()
      == packet.dishes.filter(it => it.outcome is :growing).map(it => it.id)
  }

  expect judged_as(client) == packets.flat_map(packet => {
    packet.dishes.sorted_by(it => it.sowing.sown_on).map(it => packet.verdict(it))
  })

  expect work.seeds_stored
    == packets.filter(it => not it.is_retired).sum(it => it.received - it.tested())
}

test "the server agrees with a plain ledger" (seed: u64) with scenarios {
  set_time_limit(2m)
  play(() => {
    clients = [invited("ann").0, invited("bo").0, signed_in("admin")]
    scarce = Details { ..kangaroo_paw, number: "KP-2", test_size: 4 }
    var packets = [kangaroo_paw, scarce].map(details => Packet {
      id: enter(details, 300),
      details,
      received: 300,
    })

    var dice = random.new(seed)
    for _ in 0..75 {
      person = pick(edit dice, Person.all)
      edit packet = packets[dice.below(2)]
      match dice.below(25) {
        0 => {
          kill()
          start([])
        }
        1..=3 => packet.manage(clients[Int(Person.curator)], edit dice)
        4..=9 if not packet.dishes.is_empty() =>
          packet.change_dish(clients[Int(person)], person, edit dice)
        10..=14 if not packet.dishes.is_empty() =>
          packet.correct_dish(clients[Int(person)], person, edit dice)
        else => packet.sow(clients[Int(person)], person, edit dice)
      }

      expect_agreement(clients[Int(person)], packets)
    }
  })
}

// The runs above have too few days for many recoveries, so these are long series of one seed lot.
test "long series of results are judged as the plain ledger judges them" (seed: u64) {
  var dice = random.new(seed), results = List<Tally>(), readings = List<Reading>()
  level = pick(edit dice, [20, 50, 80, 95])
  for year in 2000..2030 {
    (sown_on, sown) = (day("{year}-06-01"), pick(edit dice, [10, 25, 25, 100, 400]))
    sprouted = sown * (level - 15 + dice.below(31)).clamp(0, 100) / 100
    results.push(Tally { on: sown_on, sown, sprouted })
    readings.push(Reading { pretreatment: "Smoke", sown_on, sown, sprouted })
  }

  found = viability.all_series(readings)[0].findings
  expect found.map(it => it.name.replace("_", " ").replace("steady", "")) == verdicts(results)
}
