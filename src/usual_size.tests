// Which results are judged after a batch's usual test size has changed.
import server/scenarios
import ./account { signed_in }
import ./garden { Bench, correction, judged_as, sowing_of, tested_by_25 }
import ./main { play }
import ./records { Details, Sowing }

with scenarios

test "raising the usual test size keeps a dead batch's warnings" {
  play(() => {
    bench = Bench(Details { ..tested_by_25, test_size: 8 })
    for (year, sprouted) in [(2023, 8), (2024, 7), (2025, 2)] {
      _ = bench.sow("{year}-03-01", sprouted, of: 8)
    }

    last = bench.sow("2026-03-01", 0, of: 8)
    dead = "collect_again fading barely_sprouts, 6 months, due 2026-06-01"
    expect bench.summary() == dead
    bench.amend(it => { it.test_size = 10 })
    expect bench.summary() == dead
    noted = Sowing { ..sowing_of(8, on: "2026-03-01"), note: "Tray 2" }
    _ = signed_in("admin").send(correction(last, noted, :counted(0)))
    expect bench.summary() == dead

    _ = bench.sow("2026-09-01", 8, of: 8)
    expect bench.summary() == dead
    expect judged_as(bench.ann) == ["", "dip", "decline", "", "dip", "too few"]
  })
}

test "a small result is judged only for as long as the usual size is lowered to it" {
  play(() => {
    bench = Bench()
    _ = bench.sow("2025-03-01", 23)
    _ = bench.sow("2026-03-01", 1, of: 5)
    expect judged_as(bench.ann) == ["", "too few"]
    bench.amend(it => { it.test_size = 5 })
    expect judged_as(bench.ann) == ["", "decline"]
    expect bench.summary() == "collect_again fading, 6 months, due 2026-09-01"
    bench.amend(it => { it.test_size = 25 })
    expect judged_as(bench.ann) == ["", "too few"]
    expect bench.summary() == "steady, 12 months, due 2026-03-01"
  })
}
