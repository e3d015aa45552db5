// Which results are judged after a batch's usual test size has changed.
import calls { Edit }
import server/scenarios { TestClient }
import ../share/stock { SomeSeeds }
import ./account { signed_in }
import ./batch_record
import ./batches
import ./garden { correction, enter, judged_as, sowing_of, tested_by_25 }
import ./main { play }
import ./records { Details, Sowing }
import ./trials

with scenarios

fn set_size(curator: TestClient, id: Str, test_size: SomeSeeds) {
  was = curator.send(Server.batches.details(id))
  _ = curator.send(Server.batches.update(id, Edit.of(was, Details { ..was, test_size })))
}

// Its condition and warnings, its interval and the day that it's due.
fn standing(curator: TestClient, id: Str) -> Text {
  batch = curator.send(Server.batch_record.get(id))
  words = ([Text(batch.condition.name)] + batch.outlook.warnings.map(it => Text(it.name))).join(" ")
  "{words}, {batch.outlook.interval_months} months, due {batch.outlook.due_on else never}"
}

test "raising the usual test size keeps a dead batch's warnings" {
  play(() => {
    (paw, curator) = (enter(Details { ..tested_by_25, test_size: 8 }, 1_000), signed_in("admin"))
    for (year, sprouted) in [(2023, 8), (2024, 7), (2025, 2)] {
      _ = curator.send(Server.trials.sow(paw, sowing_of(8, on: "{year}-03-01"), sprouted))
    }

    last = sowing_of(8, on: "2026-03-01")
    id = curator.send(Server.trials.sow(paw, last, 0))
    dead = "collect_again fading barely_sprouts, 6 months, due 2026-06-01"
    expect standing(curator, paw) == dead
    set_size(curator, paw, 10)
    expect standing(curator, paw) == dead
    _ = curator.send(correction(id, Sowing { ..last, note: "Tray 2" }, :counted(0)))
    expect standing(curator, paw) == dead

    _ = curator.send(Server.trials.sow(paw, sowing_of(8, on: "2026-09-01"), 8))
    expect standing(curator, paw) == dead
    expect judged_as(curator) == ["", "dip", "decline", "", "dip", "too few"]
  })
}

test "a small result is judged only for as long as the usual size is lowered to it" {
  play(() => {
    (paw, curator) = (enter(tested_by_25, 1_000), signed_in("admin"))
    _ = curator.send(Server.trials.sow(paw, sowing_of(25, on: "2025-03-01"), 23))
    _ = curator.send(Server.trials.sow(paw, sowing_of(5, on: "2026-03-01"), 1))
    expect judged_as(curator) == ["", "too few"]
    set_size(curator, paw, 5)
    expect judged_as(curator) == ["", "decline"]
    expect standing(curator, paw) == "collect_again fading, 6 months, due 2026-09-01"
    set_size(curator, paw, 25)
    expect judged_as(curator) == ["", "too few"]
    expect standing(curator, paw) == "steady, 12 months, due 2026-03-01"
  })
}
