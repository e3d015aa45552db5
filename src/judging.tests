// Which results have enough seeds to be judged.
import test_tabs { css }
import server/scenarios
import ../share/stock { SomeSeeds }
import ./account { signed_in }
import ./change { last_result }
import ./garden { Bench, correction, day, judged_as, rows, sowing_of, tested_by_25 }
import ./main { play }
import ./outlook { Drawn, FewSeeds, batch_storing, dish, drawn_dish, outlook_after }
import ./records { Details, Sowing }

test "a result needs ten counted seeds, or the batch's usual test if that's fewer" {
  (usual, needed) = each((25, 10), (11, 10), (10, 10), (9, 9), (4, 4))
  var batch = batch_storing(500)
  batch.details.test_size = usual
  short = [
    dish("2025-03-10", :counted(1), of: 1),
    dish("2025-03-10", :counted(0), of: needed - 2),
    dish("2025-03-10", each(:growing, :spoiled("Mould"), :struck_out("Oops"))),
    dish("2025-03-10", :counted(0), "Heat", of: 1),
    dish("2025-03-11", :counted(0), of: 1),
  ]
  expect outlook.of(batch, short).series.is_empty() and outlook.of(batch, short).warnings.is_empty()
  topped_up = short[..] + [dish("2025-03-10", :counted(0), of: 1)]
  expect last_result(outlook.of(batch, topped_up).series)?.sown == needed
}

test "a result that's too small changes no chart, decline, warning, last result or suggestion" (
  large: List<Drawn>,
  small: Drawn,
  seeds: FewSeeds,
) {
  others = large.filter(it => (it.0, it.1) != (small.0, small.1)).map(it => drawn_dish(it, 20))
  (before, after) = (outlook_after(others), outlook_after([drawn_dish(small, seeds)] + others))
  expect after.series == before.series and after.warnings == before.warnings
  expect after.interval_months == before.interval_months
  expect last_result(after.series) == last_result(before.series)
  expect change.of(after.series) == change.of(before.series)
  expect after.suggested_pretreatment() == before.suggested_pretreatment()
}

test "one seed is no evidence, until its replicates bring it to ten" with scenarios, test_tabs {
  play(() => {
    bench = Bench()
    _ = bench.sow("2024-03-01", 1, of: 1)
    _ = bench.sow("2026-03-01", 70, of: 100)
    tab = bench.ann.open_tab("/batches/{bench.id}")
    expect tab.texts(css(".warnings p")) == [] and tab.texts(css(".declines li")) == []
    expect tab.count(css(".chart .dot")) == 1
    expect tab.texts(css(".schedule p"))[..2]
      == ["1 Mar 2027 Due today", "It's tested every 12 months."]
    expect tab.is_visible("899 stored")

    _ = bench.sow("2024-03-01", 9, of: 9)
    tab.reload()
    expect tab.texts(css(".declines li"))
      == ["Smoke: 100% in March 2024, down to 70% in March 2026."]
    expect tab.texts(css(".warnings p"))
      == ["It's fading. Smoke: 100% in March 2024, down to 70% in March 2026."]
    expect tab.count(css(".chart .dot")) == 2
    expect tab.is_visible("It's tested every 6 months, down from 12 because it has declined.")
    expect tab.is_visible("1 Sept 2026")
  })
}

test "a test is listed as too few to judge only if its whole result is" with scenarios, test_tabs {
  play(() => {
    bench = Bench()
    _ = bench.sow("2025-03-01", 9, of: 9, pretreatment: "Heat")
    _ = bench.sow("2025-03-01", 1, of: 4)
    _ = bench.sow("2025-03-01", 3, of: 6)
    _ = bench.sow("2026-03-01", 0, of: 2)
    tab = bench.ann.open_tab("/batches/{bench.id}")
    expect rows(tab) == [
      "1 Mar 2026 ann | Smoke | 2 | 0% 0 sprouted Too few to judge | Change",
      "1 Mar 2025 ann | Smoke | 6 | 50% 3 sprouted | Change",
      "1 Mar 2025 ann | Smoke | 4 | 25% 1 sprouted | Change",
      "1 Mar 2025 ann | Heat | 9 | 100% 9 sprouted Too few to judge | Change",
    ]

    tab.click("Record a test")
    expect tab.value(css("dialog select")) == "Smoke"
    expect tab.has_text(css(".comparison"), "Its last result was 40% in March 2025.")
    tab.click("Cancel")
    tab.visit("/batches")
    expect rows(tab)[0].contains("No decline | 40% Smoke | – | 979")
  })
}

// ## The usual size that each test keeps

fn under_size(usual_size: SomeSeeds, trial: Trial) -> Trial { Trial { ..trial, usual_size } }

test "a result has enough seeds by the size that any test in it has kept, and by no other's" {
  small = [dish("2025-03-10", :counted(3), of: 3), dish("2025-03-10", :counted(1), of: 2)]
  expect last_result(outlook_after([small[0], under_size(5, small[1])]).series)?.sown == 5
  expect outlook_after([small[0], under_size(6, small[1])]).series.is_empty()
  outsider = each(
    dish("2025-03-10", each(:growing, :spoiled("Mould"), :struck_out("Oops")), of: 1),
    dish("2025-03-10", :counted(0), "Heat", of: 1),
    dish("2025-03-11", :counted(0), of: 1),
  )
  expect outlook_after(small + [under_size(5, outsider)]).series.is_empty()
}

test "a sowing of the size that it has kept puts off the next test, and meets a check" {
  dipped = [dish("2025-03-10", :counted(18)), dish("2026-03-10", :counted(16))]
  small = dish("2026-04-10", :growing, of: 8)
  expect outlook_after(dipped + [under_size(8, small)]).due_on == day("2027-04-10")
  expect outlook_after(dipped + [under_size(9, small)]).due_on == day("2026-06-10")
}

test "a test that an older release saved keeps the size that its batch had before it was edited" {
  edited = Batch { ..batch_storing(500), size_before_edits: 8 }
  older = dish("2025-03-10", :counted(4), of: 8)
  expect last_result(outlook.of(edited, [older]).series)?.sown == 8
  expect outlook.of(edited, [under_size(20, older)]).series.is_empty()
}

test "raising the usual test size keeps a dead batch's warnings" with scenarios {
  play(() => {
    bench = Bench(Details { ..tested_by_25, test_size: 8 })
    for (year, sprouted) in [(2023, 8), (2024, 7), (2025, 2)] {
      _ = bench.sow("{year}-03-01", sprouted, of: 8)
    }

    last = bench.sow("2026-03-01", 0, of: 8)
    dead = "collect_again fading barely_sprouts, 6 months, due 2026-06-01"
    expect bench.summary() == dead
    bench.amend(it => { it.test_size = 10 })
    expect bench.summary() == dead
    noted = Sowing { ..sowing_of(8, on: "2026-03-01"), note: "Tray 2" }
    _ = signed_in("admin").send(correction(last, noted, :counted(0)))
    expect bench.summary() == dead

    _ = bench.sow("2026-09-01", 8, of: 8)
    expect bench.summary() == dead
    expect judged_as(bench.ann) == ["", "dip", "decline", "", "dip", "too few"]
  })
}

test "a small result is judged only for as long as the usual size is lowered to it" with scenarios {
  play(() => {
    bench = Bench()
    _ = bench.sow("2025-03-01", 23)
    _ = bench.sow("2026-03-01", 1, of: 5)
    expect judged_as(bench.ann) == ["", "too few"]
    bench.amend(it => { it.test_size = 5 })
    expect judged_as(bench.ann) == ["", "decline"]
    expect bench.summary() == "collect_again fading, 6 months, due 2026-09-01"
    bench.amend(it => { it.test_size = 25 })
    expect judged_as(bench.ann) == ["", "too few"]
    expect bench.summary() == "steady, 12 months, due 2026-03-01"
  })
}
