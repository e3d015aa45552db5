// Correcting what a test sowed. Each batch has a reserve of 100.
import tasks
import server/scenarios { TestClient }
import ./batch_record
import ./garden { counts, enter, sowing_of, tested_by_25, try_to_correct }
import ./main { play }
import ./people { invited }
import ./trials

with scenarios

// The batch's tests, newest first.
fn tests_of(client: TestClient, batch_id: Str) -> List<Text> {
  client.send(Server.batch_record.get(batch_id)).trials.map(it => {
    "{it.sown_by}: {it.sowing.seeds} {it.sowing.pretreatment}, {it.progress.outcome.name}"
  })
}

test "Bo can't have the seeds of a test while Ann corrects it" {
  play(() => {
    (paw, (ann, _), (bo, _)) = (enter(tested_by_25, 125), invited("ann"), invited("bo"))
    id = ann.send(Server.trials.sow(paw, sowing_of(25, "Heat")))
    replies = simulate(only: [], () => tasks.map_index(2, i => match i {
      0 => try_to_correct(ann, paw, id, sowing_of(25, "Smoke"))
      else => bo.post_call(Server.trials.sow(paw, sowing_of(25)))
    }))

    expect replies.map(it => it.status()) == [200, 400]
    expect replies[1].contains("No seeds can be spared.")
    expect counts(ann, paw) == (125, 100, 25)
    expect tests_of(ann, paw) == ["ann: 25 Smoke, growing", "ann: 25 Heat, struck_out"]
  })
}
