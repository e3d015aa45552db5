import test_tabs { css }
import server/scenarios
import ./agenda
import ./garden { Bench, day, seen_as }
import ./main { play }
import ./outlook { Drawn, FewSeeds, Treatment, dish, drawn_dish, outlook_after }
import ./records { Pretreatment }
import ./trials

// ## What puts off the next test

test "a batch that has never been tested is due from the day that it was entered" {
  expect outlook_after([]).due_on == day("2026-11-05")
  expect outlook_after([]).warnings.is_empty()
}

test "a test is due one interval after the latest sowing, whenever that was entered" {
  trials = [dish("2026-03-10", :counted(18)), dish("2025-03-10", :counted(18))]
  expect outlook_after(trials).due_on == day("2027-03-10")
  expect outlook_after([dish("2024-02-29", :counted(18))]).due_on == day("2025-02-28")
}

test "a growing test puts off the next, and one that's spoiled or struck out doesn't" {
  first = dish("2025-03-10", :counted(18))
  growing = outlook_after([first, dish("2026-04-01", :growing)])
  expect growing.due_on == day("2027-04-01") and growing.interval_months == 12
  lost = outlook_after([first, dish("2026-04-01", each(:spoiled("Mould"), :struck_out("Oops")))])
  expect lost.due_on == day("2026-03-10") and lost.warnings.is_empty()
}

test "any pretreatment puts off the next test until a result, with enough seeds, reaches 10%" {
  heat = dish("2026-03-10", :growing, "Heat")
  expect outlook_after([dish("2025-03-10", :counted(9), of: 100), heat]).due_on == day("2027-03-10")
  expect outlook_after([dish("2025-03-10", :counted(9), of: 9), heat]).due_on == day("2027-03-10")
  expect outlook_after([dish("2025-03-10", :counted(10), of: 100), heat]).due_on
    == day("2026-03-10")
}

test "a pretreatment that holds the best result puts off the next test, however it does now" {
  trials = [
    dish("2023-03-10", :counted(18)),
    dish("2025-03-10", :counted(17), "Heat"),
    dish("2024-03-10", :counted(4)),
  ]
  expect outlook_after(trials).due_on == day("2024-09-10")
}

test "a sowing that can't show a decline in the best pretreatment never makes a batch due later" (
  earlier: List<Drawn>,
  tried: Treatment,
  few: FewSeeds,
) {
  others = earlier.filter(it => it.0 != tried).map(it => drawn_dish(it, 20))
  pretreatment = Pretreatment.of(tried.name) else never
  small = dish("2027-01-10", each(:growing, :counted(few)), pretreatment, of: few)
  expect outlook_after(others + [small]).due_on == outlook_after(others).due_on

  best =
    outlook_after(others).series.flat_map(it => it.readings).map(it => it.percent()).max() else 0
  if best < 10 { return }
  worse = dish("2027-01-10", each(:growing, :counted(best - 1)), pretreatment, of: 100)
  expect outlook_after(others + [worse]).due_on == outlook_after(others).due_on
}

test "another pretreatment leaves a batch overdue, until it matches the best"
    with scenarios, test_tabs {
  play(() => {
    bench = Bench()
    _ = bench.sow("2021-03-01", 23)
    id = bench.sow("2026-12-01", none, pretreatment: "Heat")
    tab = bench.ann.open_tab("/batches/{bench.id}")
    expect tab.texts(css(".schedule p")) == [
      "1 Mar 2022 5 years overdue",
      "It's tested every 12 months.",
      "The last test was sown on 1 Dec 2026, and is still growing.",
      "It doesn't put off the next, since it had too few seeds or its pretreatment hasn't matched the batch's best.",
    ]

    bench.ann.send(Server.trials.count(seen_as(id, :growing), 0))
    expect bench.ann.send(Server.agenda.get()).due.map(it => "{it.due_on}") == ["2022-03-01"]
    bench.ann.send(Server.trials.count(seen_as(id, :counted(0)), 22))
    expect bench.summary() == "steady, 12 months, due 2022-03-01"

    bench.ann.send(Server.trials.count(seen_as(id, :counted(22)), 23))
    expect bench.summary() == "steady, 12 months, due 2027-12-01"
  })
}

test "while nothing has worked, any pretreatment puts off the next test, given ten seeds"
    with scenarios {
  play(() => {
    bench = Bench()
    _ = bench.sow("2024-03-01", 1, pretreatment: "Untreated")
    _ = bench.sow("2026-12-01", none, of: 5)
    expect bench.summary() == "collect_again barely_sprouts, 12 months, due 2025-03-01"
    _ = bench.sow("2026-12-01", none, of: 5)
    expect bench.summary() == "collect_again barely_sprouts, 12 months, due 2027-12-01"
  })
}

// ## The interval

test "each decline halves the interval, down to a month" {
  var trials = List<Trial>(), intervals = List<Int>()
  for i, sprouted in [200, 180, 180, 160, 140, 120] {
    trials.push(dish("{2020 + i}-08-31", :counted(sprouted), of: 200))
    intervals.push(outlook_after(trials).interval_months)
  }

  expect intervals == [12, 6, 6, 3, 1, 1]
  expect outlook_after(trials[..2]).due_on == day("2022-02-28")
}

test "a dip halves nothing, and isn't fading however far it is" {
  outlook = outlook_after([dish("2024-03-10", :counted(16)), dish("2025-03-10", :counted(11))])
  expect outlook.interval_months == 12 and outlook.warnings.is_empty()
}

test "a lower result with another pretreatment changes nothing" {
  outlook =
    outlook_after([dish("2025-03-10", :counted(18)), dish("2026-03-10", :counted(0), "Heat")])
  expect outlook.interval_months == 12 and outlook.warnings.is_empty()
  expect outlook.due_on == day("2026-03-10")
}

test "two pretreatments that decline on one day halve the interval once" {
  firsts = [dish("2025-03-10", :counted(18)), dish("2025-03-10", :counted(18), "Heat")]
  smoke = dish("2026-03-10", :counted(10))
  expect outlook_after(firsts + [smoke, dish("2026-03-10", :counted(10), "Heat")]).interval_months
    == 6
  expect outlook_after(firsts + [smoke, dish("2026-09-10", :counted(10), "Heat")]).interval_months
    == 3
}

test "a day's halving stands until each of its declines is lifted" {
  var trials = List<Trial>()
  for i, sprouted in [18, 10, 18, 18] {
    trials.push(dish("{2020 + i}-03-10", :counted(sprouted)))
    trials.push(dish("{2020 + i}-03-10", :counted(sprouted), "Heat"))
  }

  expect outlook_after(trials[..7]).interval_months == 6
  expect outlook_after(trials).interval_months == 12
}

test "a weaker pretreatment's recovery undoes its own halving, and no more" {
  var trials: List<Trial> = [dish("2020-01-20", :counted(20))]
  for i, sprouted in [15, 5, 15, 15] {
    trials.push(dish("{2020 + i}-03-10", :counted(sprouted), "Heat"))
  }

  expect outlook_after(trials[..4]).due_on == day("2020-07-20")
  expect outlook_after(trials).due_on == day("2021-01-20")
}

test "a halving still applies after the curator changes the interval" with scenarios {
  play(() => {
    bench = Bench()
    _ = bench.sow("2025-03-01", 23)
    _ = bench.sow("2026-03-01", 12)
    expect bench.summary() == "collect_again fading, 6 months, due 2026-09-01"
    bench.amend(it => { it.interval_months = 24 })
    expect bench.summary() == "collect_again fading, 12 months, due 2027-03-01"
    bench.amend(it => { it.interval_months = 5 })
    expect bench.summary() == "collect_again fading, 2 months, due 2026-05-01"
    bench.amend(it => { it.interval_months = 1 })
    expect bench.summary() == "collect_again fading, 1 months, due 2026-04-01"
  })
}
