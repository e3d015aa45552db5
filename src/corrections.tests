// Correcting what a test sowed. Each batch has a reserve of 100.
import calls { Edit, Seen }
import tasks
import server/scenarios { TestClient }
import ../share/stock { Stock, max_seeds }
import ./account { signed_in }
import ./batch_record
import ./batches
import ./garden { correction, counts, enter, sowing_of, tested_by_25 }
import ./main { play }
import ./people { invited }
import ./records { Details, Outcome, Sowing, Standing }
import ./trials { Progress }

with scenarios

// The batch's tests, newest first.
fn tests_of(client: TestClient, batch_id: Str) -> List<Text> {
  client.send(Server.batch_record.get(batch_id)).trials.map(it => {
    "{it.sown_by}: {it.sowing.seeds} {it.sowing.pretreatment}, {it.progress.outcome.name}"
  })
}

test "Bo can't have the seeds of a test while Ann corrects it" {
  play(() => {
    (paw, (ann, _), (bo, _)) = (enter(tested_by_25, 125), invited("ann"), invited("bo"))
    id = ann.send(Server.trials.sow(paw, sowing_of(25, "Heat")))
    replies = simulate(only: [], () => tasks.map_index(2, i => match i {
      0 => ann.post_call(correction(id, sowing_of(25, "Smoke")))
      else => bo.post_call(Server.trials.sow(paw, sowing_of(25)))
    }))

    expect replies.map(it => it.status()) == [200, 400]
    expect replies[1].contains("No seeds can be spared.")
    expect counts(ann, paw) == (125, 100, 25)
    expect tests_of(ann, paw) == ["ann: 25 Smoke, growing", "ann: 25 Heat, struck_out"]
  })
}

test "whether Bo asks before or after the correction, he's refused, and he can't make it himself" {
  play(() => {
    (paw, (ann, _), (bo, _)) = (enter(tested_by_25, 125), invited("ann"), invited("bo"))
    id = ann.send(Server.trials.sow(paw, sowing_of(25, "Heat")))
    expect bo.send(Server.trials.sow(paw, sowing_of(25))) fails e and e.kind is :invalid
    expect bo.send(correction(id, sowing_of(25))) fails e and e.kind is :forbidden
    _ = ann.send(correction(id, sowing_of(25)))
    expect bo.send(Server.trials.sow(paw, sowing_of(25))) fails e and e.kind is :invalid
    expect counts(ann, paw) == (125, 100, 25)
  })
}

test "a correction is checked like a new test, and keeps its count" {
  play(() => {
    (paw, (ann, _)) = (enter(tested_by_25, 150), invited("ann"))
    id = ann.send(Server.trials.sow(paw, sowing_of(25, on: "2026-03-01"), 20))
    refusals: List<(Sowing, Text)> = [
      (sowing_of(19, on: "2026-03-01"), "That's fewer than the 20 that sprouted."),
      (sowing_of(51, on: "2026-03-01"), "That's 26 more. Only 25 seeds can be spared."),
      (
        sowing_of(25, on: "2027-02-28"),
        "This test has a count, which couldn't then be entered until 7 March 2027.",
      ),
      (sowing_of(25, on: "2027-03-02"), "That day hasn't come yet."),
      (sowing_of(25, on: "2020-01-14"), "That's before the seed was collected."),
      (sowing_of(25, "smoek", "2026-03-01"), "Choose a pretreatment from the list."),
      (sowing_of(25, on: "2026-03-01"), "Nothing has been changed."),
    ]
    for (sowing, why) in refusals {
      expect ann.send(correction(id, sowing, :counted(20))) fails e and e.message.starts_with(why)
      expect counts(ann, paw) == (150, 125, 25) and tests_of(ann, paw) == ["ann: 25 Smoke, counted"]
    }

    _ = ann.send(correction(id, sowing_of(50, on: "2026-03-01"), :counted(20)))
    expect counts(ann, paw) == (150, 100, 50)
    expect ann.send(Server.batch_record.get(paw)).outlook.latest()?.percent() == 40
  })
}

test "a retired batch that's short of its reserve takes seeds back, but gives none" {
  play(() => {
    (paw, (ann, _), curator) = (enter(tested_by_25, 125), invited("ann"), signed_in("admin"))
    first = ann.send(Server.trials.sow(paw, sowing_of(25)))
    _ = curator.send(Server.batches.update(paw, Edit.of(tested_by_25, Details {
      ..tested_by_25,
      reserve: 120,
    })))

    curator.send(Server.batches.set_retired(paw, Seen.of(Standing.in_use), true))

    second = ann.send(correction(first, sowing_of(20)))
    expect counts(ann, paw) == (125, 105, 20)
    expect ann.send(correction(second, sowing_of(21))) fails e
      and e.message == "This batch has been retired, so no more seeds can be drawn."
    _ = ann.send(correction(second, sowing_of(20, "Heat")))
    expect counts(ann, paw) == (125, 105, 20)
  })
}

test "after a recount, a curator's corrections change the seeds received, down the whole chain" {
  play(() => {
    (paw, (ann, _), curator) = (enter(tested_by_25, 200), invited("ann"), signed_in("admin"))
    first = ann.send(Server.trials.sow(paw, sowing_of(20)))
    ledger = Seen.of(Stock { received: 200, stored: 180, tested: 20 })
    curator.send(Server.batches.recount(paw, ledger, 170, "Stocktake"))
    expect counts(ann, paw) == (190, 170, 20)
    expect ann.send(correction(first, sowing_of(30))) fails e
      and e.message.starts_with("This batch has been recounted since")
    expect curator.send(correction(first, sowing_of(max_seeds))) fails e
      and e.message == "That's more seeds than a batch can have."

    var id = curator.send(correction(first, sowing_of(30)))
    expect counts(ann, paw) == (200, 170, 30)
    expect tests_of(ann, paw) == ["Curator: 30 Smoke, growing", "ann: 20 Smoke, struck_out"]
    if each(false, true) {
      id = curator.send(correction(id, sowing_of(500)))
      expect counts(ann, paw) == (670, 170, 500)
      id = curator.send(correction(id, sowing_of(5)))
      expect counts(ann, paw) == (175, 170, 5)
    }

    curator.send(Server.trials.strike_out(Seen.of(Progress { id, outcome: :growing }), "Oops"))
    expect counts(ann, paw) == (170, 170, 0)
  })
}

test "a test that has changed since the form was opened isn't corrected" {
  play(() => {
    (paw, (ann, _)) = (enter(), invited("ann"))
    id = ann.send(Server.trials.sow(paw, sowing_of(20)))
    ann.send(Server.trials.spoil(Seen.of(Progress { id, outcome: :growing }), "Mould"))
    expect ann.send(correction(id, sowing_of(30))) fails e and e.code == "changed_elsewhere"
    _ = ann.send(correction(id, sowing_of(30), :spoiled("Mould")))
    expect tests_of(ann, paw) == ["ann: 30 Smoke, spoiled", "ann: 20 Smoke, struck_out"]
  })
}

test "of two people who correct a test at once, only one does" {
  play(() => {
    (paw, pair) = (enter(), [invited("ann").0, signed_in("admin")])
    id = pair[0].send(Server.trials.sow(paw, sowing_of(20)))
    replies = simulate(
      only: [],
      () => tasks.map_index(2, i => pair[i].post_call(correction(id, sowing_of(30)))),
    )
    expect replies.map(it => it.status()).sorted() == [200, 403]
    expect counts(pair[0], paw) == (200, 170, 30)
  })
}
