import test_tabs { css }
import server/scenarios { Reply, TestClient, anonymous, wait }
import server/two_worlds
import ./account { signed_in }
import ./batches
import ./garden { enter, kangaroo_paw, sowing_of }
import ./main { play }
import ./people { invited }
import ./records { Details }
import ./trials

with scenarios

test "a curator notes a site, which another curator sees and a volunteer doesn't" with test_tabs {
  play(() => {
    (paw, (ann, _)) = (enter(), invited("ann"))
    office = signed_in("admin").open_tab("/batches/{paw}")
    office.click("Collection site")
    office.type("Where it was collected", "Firebreak behind the quarry")
    office.click("Save site")

    second = invited("di", :curator).0.open_tab("/batches/{paw}")
    second.click("Collection site")
    expect second.value("Where it was collected") == "Firebreak behind the quarry"

    bench = ann.open_tab("/batches/{paw}")
    expect bench.texts(css("[role=tab]")) == ["Tests", "History"]
    expect ann.send(Server.sites.of_batch(paw)) fails e and e.kind is :forbidden
    expect ann.send(Server.sites.update(paw, Edit.of("", "Anywhere"))) fails e
      and e.kind is :forbidden
  })
}

test "a site that's half typed is still there after a look at the history" with test_tabs {
  play(() => {
    office = signed_in("admin").open_tab("/batches/{enter()}")
    office.click("Collection site")
    office.type("Where it was collected", "Firebreak behind the")
    office.click("History")
    expect not office.is_visible("Save site")
    office.click("Collection site")
    expect office.value("Where it was collected") == "Firebreak behind the"
  })
}

type Interruption = tests | history | sowing | someone_else_sows | no_signal | another_window

type Interruptions = List<Interruption> where it.size <= 4

test "a site is saved as it was typed, whatever happens on the batch's screen meanwhile" (
  interruptions: Interruptions,
) with test_tabs {
  set_time_limit(2m)
  play(() => {
    (paw, curator) = (enter(), signed_in("admin"))
    office = curator.open_tab("/batches/{paw}")
    office.click("Collection site")
    office.type("Where it was collected", "Quarry")
    for interruption in interruptions {
      match interruption {
        :tests => office.click("Tests")
        :history => office.click("History")
        :sowing => {
          office.click("Record a test")
          office.click("Save test")
        }
        :someone_else_sows => _ = curator.send(Server.trials.sow(paw, sowing_of(20)))
        :no_signal => office.set_network(:offline)
        :another_window => office.hide()
      }

      wait(45s)
      office.set_network(:ok)
      office.show()
      wait(45s)
    }

    office.click("Collection site")
    office.click("Save site")
    expect curator.send(Server.sites.of_batch(paw)) == "Quarry"
  })
}

// This plays the scene with each site, and fails if any route then sends an outsider something
// different.
test "nothing that a volunteer reads or does tells them where a batch was collected" {
  set_time_limit(5m)
  two_worlds.run(play, worlds => {
    (paw, curator, (ann, _)) = (enter(), signed_in("admin"), invited("ann"))
    _ = worlds.secretly_either(
      owner: curator,
      outsiders: [ann, anonymous()],
      () => curator.post_call(Server.sites.update(paw, Edit.of("", "Quarry"))),
      () => curator.post_call(Server.sites.update(paw, Edit.of("", "Swamp"))),
    )
  })
}

// A site's row can be counted without being read, and that would show which plants are rare.
test "a volunteer can't tell whether a batch has a site" {
  set_time_limit(5m)
  two_worlds.run(play, worlds => {
    (paw, curator, (ann, _)) = (enter(), signed_in("admin"), invited("ann"))
    _ = worlds.secretly(
      owner: curator,
      outsiders: [ann, anonymous()],
      () => curator.post_call(Server.sites.update(paw, Edit.of("", "Quarry"))),
    )
  })
}

test "no route tells a volunteer of a site that a curator has taken out of a batch's notes" {
  set_time_limit(5m)
  two_worlds.run(play, worlds => {
    (paw, curator, (ann, _)) = (enter(), signed_in("admin"), invited("ann"))
    _ = worlds.secretly_either(
      owner: curator,
      outsiders: [ann, anonymous()],
      () => note_and_then_move(curator, paw, "Quarry"),
      () => note_and_then_move(curator, paw, "Swamp"),
    )
  })
}

fn note_and_then_move(curator: TestClient, id: Text, notes: Note) -> Reply {
  careless = Details { ..kangaroo_paw, notes }
  _ = curator.send(Server.batches.update(id, Edit.of(kangaroo_paw, careless)))
  _ = curator.send(Server.batches.update(id, Edit.of(careless, kangaroo_paw)))
  curator.post_call(Server.sites.update(id, Edit.of("", notes)))
}
