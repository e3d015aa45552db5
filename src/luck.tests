// Telling a real decline from bad luck. Each batch is usually tested every 12 months, 25 seeds at a
// time, and keeps 100.
import calls { Seen }
import test_tabs { css }
import server/scenarios { TestClient }
import ../share/stock { SeedCount, SomeSeeds }
import ./batch_record
import ./garden { enter, sowing_of, tested_by_25 }
import ./main { play }
import ./people { invited }
import ./records { Details, Pretreatment }
import ./trials { Progress }

with scenarios

// A batch, and the volunteer who tests it.
data Bench { id: Text, ann: TestClient }

fn Bench.new(details: Details = tested_by_25, received: SomeSeeds = 1_000) -> Bench {
  Bench { id: enter(details, received), ann: invited("ann").0 }
}

fn Bench.sow(
  self,
  on: Str,
  sprouted: SeedCount?,
  of: SomeSeeds = 25,
  pretreatment: Pretreatment = "Smoke",
) -> Progress {
  id = @ann.send(Server.trials.sow(@id, sowing_of(of, pretreatment, on), sprouted))
  Progress { id, outcome: if sprouted is some(seeds) { :counted(seeds) } else { :growing } }
}

// Its condition, its interval and the day that it's due.
fn Bench.schedule(self) -> Text {
  batch = @ann.send(Server.batch_record.get(@id))
  due = if batch.outlook.due_on is some(day) { "due {day}" } else { "not due" }
  "{batch.condition.name}, {batch.outlook.interval_months} months, {due}"
}

// The falls in its results, and then those that have it called fading.
fn Bench.falls(self) -> List<Text> {
  outlook = @ann.send(Server.batch_record.get(@id)).outlook
  outlook.series.flat_map(it => it.findings).filter_map(finding => {
    :dip(fall) | :decline(fall) | :lifted_decline(fall) = finding else return none
    "{finding.name} {fall.from.percent()} to {fall.to.percent()}"
  })
    + outlook.warnings.filter_map(warning => {
      :fading(fall) = warning else return none
      "fading {fall.from.percent()} to {fall.to.percent()}"
    })
}

test "a fall of ten points is a decline in the largest of batches" {
  play(() => {
    bench = Bench(received: 1_000_000_000)
    _ = bench.sow("2025-03-01", 360_000_000, of: 400_000_000)
    _ = bench.sow("2026-03-01", 320_000_000, of: 400_000_000)
    expect bench.falls() == ["decline 90 to 80"]
    expect bench.schedule() == "declined, 6 months, due 2026-09-01"
  })
}

test "a lucky ten of ten doesn't hide a clear fall from a lower result" with test_tabs {
  play(() => {
    bench = Bench()
    _ = bench.sow("2024-03-01", 10, of: 10)
    _ = bench.sow("2025-03-01", 190, of: 200)
    _ = bench.sow("2026-03-01", 168, of: 200)
    expect bench.schedule() == "declined, 6 months, due 2026-09-01"
    expect bench.ann.open_tab("/batches/{bench.id}").texts(css(".declines li"))
      == ["Smoke: 95% in March 2025, down to 84% in March 2026."]
  })
}

test "a decline is lifted by two good results, and a fresh fall halves the interval only once" {
  play(() => {
    bench = Bench()
    _ = bench.sow("2022-03-01", 23)
    _ = bench.sow("2023-03-01", 17)
    expect bench.falls() == ["decline 92 to 68", "fading 92 to 68"]

    _ = bench.sow("2024-03-01", 21)
    expect bench.falls() == ["decline 92 to 68"]
    expect bench.schedule() == "declined, 6 months, due 2024-09-01"

    _ = bench.sow("2025-03-01", 22)
    expect bench.falls() == ["lifted_decline 92 to 68"]
    expect bench.schedule() == "steady, 12 months, due 2026-03-01"

    _ = bench.sow("2026-03-01", 15)
    expect bench.falls() == ["lifted_decline 92 to 68", "decline 88 to 60", "fading 92 to 60"]
    expect bench.schedule() == "collect_again, 6 months, due 2026-09-01"
  })
}
