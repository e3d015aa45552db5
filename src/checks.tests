import test_tabs { css }
import server/scenarios
import ./agenda
import ./garden { Bench, day, judged_as, seen_as, tested_by_25 }
import ./main { play }
import ./outlook { batch_storing, dish, outlook_after }
import ./records { Details }
import ./trials

test "of several checks the earliest goes first, and the next is wanted once that's met" {
  dips = [
    dish("2025-03-10", :counted(18)),
    dish("2025-03-11", :counted(18), "Heat"),
    dish("2026-04-10", :counted(16)),
    dish("2026-03-10", :counted(16), "Heat"),
  ]
  both = outlook_after(dips)
  expect both.due_on == day("2026-06-10") and both.suggested_pretreatment() == "Heat"
  one = outlook_after(dips + [dish("2026-06-10", :growing, "Heat")])
  expect one.due_on == day("2026-07-10") and one.suggested_pretreatment() == "Smoke"
}

test "of two checks on one day, the pretreatment that was tried first goes first" {
  dips = [
    dish("2025-03-11", :counted(18), "Heat"),
    dish("2025-03-10", :counted(18)),
    dish("2026-03-10", :counted(15), "Heat"),
    dish("2026-03-10", :counted(16)),
  ]
  expect outlook_after(dips).suggested_pretreatment() == "Smoke"
}

test "no check is met by a replicate of the dip, an earlier sowing or a lost one" {
  dipped = [dish("2025-03-10", :counted(18)), dish("2026-03-10", :counted(16))]
  other = each(
    dish("2026-03-10", :growing),
    dish("2026-03-09", :growing),
    dish("2026-04-10", :spoiled("Mould")),
    dish("2026-04-10", :struck_out("Oops")),
    dish("2026-04-10", :counted(9), of: 9),
  )
  expect outlook_after(dipped + [other]).due_on == day("2026-06-10")
  expect outlook_after(dipped + [other, dish("2026-03-11", :growing)]).due_on == day("2027-03-11")
}

test "a dip wants no check once another pretreatment does better, or the batch is retired" {
  dipped = [dish("2025-03-10", :counted(18)), dish("2026-03-10", :counted(16))]
  expect outlook_after(dipped + [dish("2024-03-10", :counted(19), "Heat")]).check is none
  retired = outlook.of(Batch { ..batch_storing(500), standing: :retired }, dipped)
  expect retired.check is none and retired.due_on is none
}

test "a dip just after a decline wants a check, which a short interval comes before" {
  trials = [
    dish("2024-03-10", :counted(20)),
    dish("2025-03-10", :counted(16)),
    dish("2026-11-30", :counted(14)),
  ]
  expect outlook_after(trials).due_on == day("2027-02-28")
  var batch = batch_storing(500)
  batch.details.interval_months = 4
  expect outlook.of(batch, trials).due_on == day("2027-01-30")
    and outlook.of(batch, trials).check is not none
}

// ## On the server and the page

// 88% and then 76%.
fn Bench.dip(self) {
  _ = @sow("2025-03-01", 22)
  _ = @sow("2026-03-01", 19)
}

// The tests that the first screen has as due.
fn Bench.due(self) -> List<Text> { @ann.open_tab("/").texts(css("#due li small")) }

test "a dip is checked in three months, and only once" with scenarios, test_tabs {
  play(() => {
    bench = Bench()
    bench.dip()
    expect bench.falls() == ["dip 88 to 76"]
    expect bench.summary() == "needs_check, 12 months, due 2026-06-01"
    expect bench.due() == ["KP-1 · Fridge A · Check: Smoke"]
    tab = bench.ann.open_tab("/batches/{bench.id}")
    expect tab.is_visible("Needs a check")
    expect tab.texts(css(".schedule p")) == [
      "1 June 2026 8 months overdue",
      "This test is a check. Smoke gave 88% in March 2025, but 76% in March 2026. That may only be bad luck, so test it again with Smoke.",
      "It's tested every 12 months.",
      "The last test was sown on 1 Mar 2026.",
    ]

    check = bench.sow("2026-06-01", 22)
    expect bench.falls() == ["dip 88 to 76"]
    expect bench.summary() == "steady, 12 months, due 2027-06-01"

    bench.ann.send(Server.trials.count(seen_as(check, :counted(22)), 19))
    expect bench.falls() == ["dip 88 to 76", "dip 88 to 76"]
    expect bench.summary() == "steady, 12 months, due 2027-06-01"
  })
}

test "a check that's as low as its dip makes a decline" with scenarios {
  play(() => {
    bench = Bench()
    _ = bench.sow("2025-03-01", 20)
    _ = bench.sow("2026-03-01", 14)
    expect bench.falls() == ["dip 80 to 56"]
    _ = bench.sow("2026-06-01", 14)
    expect bench.falls() == ["dip 80 to 56", "decline 80 to 56", "fading 80 to 56"]
    expect bench.summary() == "collect_again fading, 6 months, due 2026-12-01"
    expect judged_as(bench.ann) == ["", "dip", "decline"]
  })
}

test "only a large enough sowing with the dip's pretreatment meets its check"
    with scenarios, test_tabs {
  play(() => {
    bench = Bench()
    bench.dip()
    _ = bench.sow("2026-07-01", 22, pretreatment: "Heat")
    expect bench.summary() == "needs_check, 12 months, due 2026-06-01"
    expect bench.ann.send(Server.trials.sowing_form(bench.id)).suggested == "Smoke"

    first = bench.sow("2026-08-01", none, of: 5)
    expect bench.summary() == "needs_check, 12 months, due 2026-06-01"
    expect bench.due() == ["KP-1 · Fridge A · Check: Smoke"]

    _ = bench.sow("2026-08-01", none, of: 5)
    expect bench.summary() == "steady, 12 months, due 2027-08-01"
    bench.ann.send(Server.trials.spoil(seen_as(first, :growing), "Mould"))
    expect bench.summary() == "needs_check, 12 months, due 2026-06-01"
  })
}

test "a dip in a weaker pretreatment wants no check" with scenarios {
  play(() => {
    bench = Bench()
    _ = bench.sow("2021-03-01", 5, pretreatment: "Untreated")
    _ = bench.sow("2022-03-01", 2, pretreatment: "Untreated")
    _ = bench.sow("2026-03-01", 23)
    expect bench.falls() == ["dip 20 to 8"]
    expect bench.summary() == "steady, 12 months, due 2027-03-01"
  })
}

test "a check is due on the usual date if that's sooner" with scenarios {
  play(() => {
    bench = Bench(Details { ..tested_by_25, interval_months: 2 })
    bench.dip()
    expect bench.summary() == "needs_check, 2 months, due 2026-05-01"
  })
}

test "a batch with nothing spare for its check is only listed to be collected again"
    with scenarios {
  play(() => {
    bench = Bench(received: 150)
    bench.dip()
    expect bench.summary() == "collect_again running_out, 12 months, not due"
    work = bench.ann.send(Server.agenda.get())
    expect work.due.is_empty() and work.coming_up.is_empty()
    expect work.to_collect.flat_map(it => it.warnings) == [:running_out(0)]
  })
}
