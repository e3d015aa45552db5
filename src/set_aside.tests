// Recounting a packet that may still hold the seeds for a test. Each batch keeps 100.
import calls { Seen }
import tasks
import test_tabs { css }
import server/scenarios { move_clock }
import ../share/stock { Stock }
import ./account { signed_in }
import ./batches
import ./garden { Bench, correction, counts, enter, recount, seen_as, sowing_of, tested_by_25 }
import ./main { play }
import ./people { invited }
import ./records { Details, Standing }
import ./trials

with scenarios

test "a recount doesn't free the seeds that a test has set aside" {
  play(() => {
    (paw, curator) = (enter(tested_by_25, 125), signed_in("admin"))
    _ = invited("ann").0.send(Server.trials.sow(paw, sowing_of(25)))
    expect counts(curator, paw) == (125, 100, 25)
    for stored in [125, 101] {
      expect recount(curator, paw, stored) fails e
        and e.kind is :invalid
        and e.message.ends_with("can be saved from 8 March 2027.")
    }

    expect invited("bo").0.send(Server.trials.sow(paw, sowing_of(25))) fails e
      and e.message.starts_with("No seeds can be spared.")
    recount(curator, paw, 95)
    expect counts(curator, paw) == (120, 95, 25)
  })
}

test "only a growing test that's under 7 days old holds up a higher count" {
  play(() => {
    (paw, curator) = (enter(tested_by_25, 200), signed_in("admin"))
    _ = curator.send(Server.trials.sow(paw, sowing_of(25, on: "2027-02-22")))
    recount(curator, paw, 180)
    expect counts(curator, paw) == (205, 180, 25)

    id = curator.send(Server.trials.sow(paw, sowing_of(25, on: "2027-02-23")))
    expect counts(curator, paw) == (205, 155, 50)
    expect recount(curator, paw, 160) fails e and e.message.ends_with("from 2 March 2027.")
    curator.send(Server.trials.spoil(seen_as(id, :growing), "Mould"))
    recount(curator, paw, 160)
    expect counts(curator, paw) == (210, 160, 50)
  })
}

test "a higher count waits for the latest test of its own batch, until that day begins in Perth" {
  play(() => {
    (paw, curator) = (enter(tested_by_25, 200), signed_in("admin"))
    other = enter(Details { ..tested_by_25, number: "KP-2" }, 200)
    for on in ["2027-02-23", "2027-02-24", "2027-02-23"] {
      _ = curator.send(Server.trials.sow(paw, sowing_of(25, on: on)))
    }

    recount(curator, other, 210)
    recount(curator, paw, 125)
    move_clock(30h + 50m)
    expect recount(curator, paw, 126) fails e and e.message.ends_with("from 3 March 2027.")
    move_clock(10m)
    recount(curator, paw, 126)
    expect counts(curator, paw) == (201, 126, 75)
  })
}

test "a test that's recorded as a recount is saved keeps its seeds" {
  play(() => {
    (paw, (ann, _), curator) = (enter(tested_by_25, 125), invited("ann"), signed_in("admin"))
    counting = Server.batches.recount(paw, Seen.of(Stock(125)), 130, "Stocktake")
    simulate(only: [], () => {
      replies = tasks.map_index(2, i => match i {
        0 => curator.post_call(counting)
        else => ann.post_call(Server.trials.sow(paw, sowing_of(25)))
      })

      expect replies[1].status() == 200
      expect counts(ann, paw)
        == if replies[0].status() == 200 { (130, 105, 25) } else { (125, 100, 25) }
    })
  })
}

test "any recount settles every earlier test, even one whose seeds were still set aside" {
  play(() => {
    (bench, curator) = (Bench(received: 150), signed_in("admin"))
    fixing = correction(bench.sow("2027-03-01", none), sowing_of(40))
    recount(curator, bench.id, 125)
    expect counts(curator, bench.id) == (150, 125, 25)
    expect bench.ann.send(fixing) fails e and e.message.starts_with("This batch has been recounted")

    _ = curator.send(fixing)
    expect counts(curator, bench.id) == (165, 125, 40)
    recount(curator, bench.id, 110)
    expect counts(curator, bench.id) == (150, 110, 40)
  })
}

test "a higher count goes by a test's corrected day, on a retired batch too" {
  play(() => {
    (bench, curator) = (Bench(received: 200), signed_in("admin"))
    first = bench.sow("2027-02-22", none)
    second = bench.ann.send(correction(first, sowing_of(25, on: "2027-02-23")))
    expect recount(curator, bench.id, 180) fails e and e.message.ends_with("from 2 March 2027.")
    curator.send(Server.batches.set_retired(bench.id, Seen.of(Standing.in_use), true))
    expect recount(curator, bench.id, 180) fails e and e.message.ends_with("from 2 March 2027.")

    _ = bench.ann.send(correction(second, sowing_of(25, on: "2027-02-22")))
    recount(curator, bench.id, 180)
    expect counts(curator, bench.id) == (205, 180, 25)
  })
}

test "the recount form lists the tests whose seeds are to be left out, and says when to come back"
    with test_tabs {
  play(() => {
    (paw, (ann, _), (bo, _)) = (enter(tested_by_25, 200), invited("ann"), invited("bo"))
    _ = bo.send(Server.trials.sow(paw, sowing_of(30, on: "2027-02-22")))
    id = bo.send(Server.trials.sow(paw, sowing_of(20)))
    bo.send(Server.trials.spoil(seen_as(id, :growing), "Dropped"))
    tab = signed_in("admin").open_tab("/batches/{paw}")
    tab.click("Manage")
    tab.click("Recount seeds")
    expect not tab.has_text(css("dialog"), "Leave their seeds out")
    tab.click("Cancel")

    _ = bo.send(Server.trials.sow(paw, sowing_of(1, on: "2027-02-23")))
    _ = ann.send(Server.trials.sow(paw, sowing_of(25)))
    tab.reload()
    tab.click("Manage")
    tab.click("Recount seeds")
    expect tab.texts(css("dialog li"))
      == ["bo sowed 1 seed on 23 Feb 2027.", "ann sowed 25 seeds on 1 Mar 2027."]
    expect tab.has_text(css("dialog"), "Leave their seeds out of your count.")
    tab.type("Seeds in the packet", "150")
    tab.type("Why does it differ?", "Stocktake")
    tab.click("Save count")
    expect tab.has_text(css(".field-error"), "A higher count can be saved from 8 March 2027.")
    expect counts(ann, paw) == (200, 124, 76)
  })
}
