// Recounting a packet. Each batch keeps 100.
import calls { Seen }
import tasks
import test_tabs { css }
import server/scenarios { move_clock }
import ../share/stock { Stock, max_seeds }
import ./account { signed_in }
import ./batches
import ./garden {
  Bench, correction, counts, enter, recount, seen_as, sowing_of, tested_by_25, tests_of,
}
import ./history { history_on }
import ./main { play }
import ./people { invited }
import ./records { Details, Standing }
import ./trials

with scenarios

test "a recount keeps the ledger balanced, and is refused if a test has drawn meanwhile"
    with test_tabs {
  play(() => {
    (paw, (ann, _)) = (enter(), invited("ann"))
    tab = signed_in("admin").open_tab("/batches/{paw}")
    tab.click("Manage")
    tab.click("Recount seeds")
    tab.type("Seeds in the packet", "190")
    tab.type("Why does it differ?", "First estimated by weight")
    _ = ann.send(Server.trials.sow(paw, sowing_of(20)))
    tab.click("Save count")
    expect tab.has_text(css("dialog"), "This batch's seeds have just changed.")
    expect counts(ann, paw) == (200, 180, 20)

    tab.click("Cancel")
    tab.click("Manage")
    tab.click("Recount seeds")
    tab.type("Seeds in the packet", "170")
    tab.type("Why does it differ?", "First estimated by weight")
    tab.click("Save count")
    expect tab.is_visible("170 stored + 20 tested = 190 received")
    expect history_on(tab)[0]
      == "Curator recounted the seeds, which had stood at 180: First estimated by weight 1 Mar 2027 170 stored"
  })
}

// ## Seeds that are set aside for a test, and may still be in the packet

test "a recount doesn't free the seeds that a test has set aside" {
  play(() => {
    (paw, curator) = (enter(tested_by_25, 125), signed_in("admin"))
    _ = invited("ann").0.send(Server.trials.sow(paw, sowing_of(25)))
    expect counts(curator, paw) == (125, 100, 25)
    for stored in [125, 101] {
      expect recount(curator, paw, stored) fails e
        and e.kind is :invalid
        and e.message.ends_with("can be saved from 8 March 2027.")
    }

    expect invited("bo").0.send(Server.trials.sow(paw, sowing_of(25))) fails e
      and e.message.starts_with("No seeds can be spared.")
    recount(curator, paw, 95)
    expect counts(curator, paw) == (120, 95, 25)
  })
}

test "only a growing test that's under 7 days old holds up a higher count" {
  play(() => {
    (paw, curator) = (enter(tested_by_25, 200), signed_in("admin"))
    _ = curator.send(Server.trials.sow(paw, sowing_of(25, on: "2027-02-22")))
    recount(curator, paw, 180)
    expect counts(curator, paw) == (205, 180, 25)

    id = curator.send(Server.trials.sow(paw, sowing_of(25, on: "2027-02-23")))
    expect counts(curator, paw) == (205, 155, 50)
    expect recount(curator, paw, 160) fails e and e.message.ends_with("from 2 March 2027.")
    curator.send(Server.trials.spoil(seen_as(id, :growing), "Mould"))
    recount(curator, paw, 160)
    expect counts(curator, paw) == (210, 160, 50)
  })
}

test "a higher count waits for the latest test of its own batch, until that day begins in Perth" {
  play(() => {
    (paw, curator) = (enter(tested_by_25, 200), signed_in("admin"))
    other = enter(Details { ..tested_by_25, number: "KP-2" }, 200)
    for on in ["2027-02-23", "2027-02-24", "2027-02-23"] {
      _ = curator.send(Server.trials.sow(paw, sowing_of(25, on: on)))
    }

    recount(curator, other, 210)
    recount(curator, paw, 125)
    move_clock(30h + 50m)
    expect recount(curator, paw, 126) fails e and e.message.ends_with("from 3 March 2027.")
    move_clock(10m)
    recount(curator, paw, 126)
    expect counts(curator, paw) == (201, 126, 75)
  })
}

test "a test that's recorded as a recount is saved keeps its seeds" {
  play(() => {
    (paw, (ann, _), curator) = (enter(tested_by_25, 125), invited("ann"), signed_in("admin"))
    counting = Server.batches.recount(paw, Seen.of(Stock(125)), 130, "Stocktake")
    simulate(only: [], () => {
      replies = tasks.map_index(2, i => match i {
        0 => curator.post_call(counting)
        else => ann.post_call(Server.trials.sow(paw, sowing_of(25)))
      })

      expect replies[1].status() == 200
      expect counts(ann, paw)
        == if replies[0].status() == 200 { (130, 105, 25) } else { (125, 100, 25) }
    })
  })
}

test "a higher count goes by a test's corrected day, on a retired batch too" {
  play(() => {
    (bench, curator) = (Bench(received: 200), signed_in("admin"))
    first = bench.sow("2027-02-22", none)
    second = bench.ann.send(correction(first, sowing_of(25, on: "2027-02-23")))
    expect recount(curator, bench.id, 180) fails e and e.message.ends_with("from 2 March 2027.")
    curator.send(Server.batches.set_retired(bench.id, Seen.of(Standing.in_use), true))
    expect recount(curator, bench.id, 180) fails e and e.message.ends_with("from 2 March 2027.")

    _ = bench.ann.send(correction(second, sowing_of(25, on: "2027-02-22")))
    recount(curator, bench.id, 180)
    expect counts(curator, bench.id) == (205, 180, 25)
  })
}

test "the recount form lists the tests whose seeds are to be left out, and says when to come back"
    with test_tabs {
  play(() => {
    (paw, (ann, _), (bo, _)) = (enter(tested_by_25, 200), invited("ann"), invited("bo"))
    _ = bo.send(Server.trials.sow(paw, sowing_of(30, on: "2027-02-22")))
    id = bo.send(Server.trials.sow(paw, sowing_of(20)))
    bo.send(Server.trials.spoil(seen_as(id, :growing), "Dropped"))
    tab = signed_in("admin").open_tab("/batches/{paw}")
    tab.click("Manage")
    tab.click("Recount seeds")
    expect not tab.has_text(css("dialog"), "Leave their seeds out")
    tab.click("Cancel")

    _ = bo.send(Server.trials.sow(paw, sowing_of(1, on: "2027-02-23")))
    _ = ann.send(Server.trials.sow(paw, sowing_of(25)))
    tab.reload()
    tab.click("Manage")
    tab.click("Recount seeds")
    expect tab.texts(css("dialog li"))
      == ["bo sowed 1 seed on 23 Feb 2027.", "ann sowed 25 seeds on 1 Mar 2027."]
    expect tab.has_text(css("dialog"), "Leave their seeds out of your count.")
    tab.type("Seeds in the packet", "150")
    tab.type("Why does it differ?", "Stocktake")
    tab.click("Save count")
    expect tab.has_text(css(".field-error"), "A higher count can be saved from 8 March 2027.")
    expect counts(ann, paw) == (200, 124, 76)
  })
}

// ## Tests from before a recount

// Ann records a test against the wrong batch, so the curator finds its 20 seeds in the packet.
test "seeds that a recount has found don't come back again when their test is struck out" {
  play(() => {
    (paw, (ann, _), curator) = (enter(received: 120), invited("ann"), signed_in("admin"))
    seen = seen_as(ann.send(Server.trials.sow(paw, sowing_of(20, on: "2027-02-22"))), :growing)
    ledger = Seen.of(Stock { received: 120, stored: 100, tested: 20 })
    curator.send(Server.batches.recount(paw, ledger, 120, "Stocktake"))

    expect ann.send(Server.trials.strike_out(seen, "Wrong batch")) fails e
      and e.message.starts_with("This batch has been recounted since")
    curator.send(Server.trials.strike_out(seen, "Wrong batch"))
    expect counts(ann, paw) == (120, 120, 0)
    expect ann.send(Server.trials.sow(paw, sowing_of(21))) fails e
      and e.message.starts_with("Only 20 seeds can be spared.")
  })
}

test "after a recount, only a curator is offered a strike-out, and is told that no seeds go back"
    with test_tabs {
  play(() => {
    (paw, (ann, _), curator) = (enter(), invited("ann"), signed_in("admin"))
    _ = ann.send(Server.trials.sow(paw, sowing_of(20, on: "2027-02-22")))
    ledger = Seen.of(Stock { received: 200, stored: 180, tested: 20 })
    curator.send(Server.batches.recount(paw, ledger, 200, "Stocktake"))
    (bench, office) = (ann.open_tab("/batches/{paw}"), curator.open_tab("/batches/{paw}"))
    bench.click("Enter result: Smoke, 22 Feb 2027")
    expect bench.is_visible("Spoiled") and not bench.is_visible("Entered by mistake")
    expect not bench.is_visible("Fix details")

    office.click("Enter result: Smoke, 22 Feb 2027")
    office.click("Fix details")
    expect office.has_text(css("dialog"), "so this changes the seeds received")
    office.click("Entered by mistake")
    expect office.has_text(css("dialog"), "so no seeds go back")
    office.type("What was the mistake?", "Wrong packet")
    office.click("Strike out")
    expect office.is_visible("200 stored + 0 tested = 200 received")
  })
}

test "after a recount, a curator's corrections change the seeds received, down the whole chain" {
  play(() => {
    (paw, (ann, _), curator) = (enter(tested_by_25, 200), invited("ann"), signed_in("admin"))
    first = ann.send(Server.trials.sow(paw, sowing_of(20)))
    ledger = Seen.of(Stock { received: 200, stored: 180, tested: 20 })
    curator.send(Server.batches.recount(paw, ledger, 170, "Stocktake"))
    expect counts(ann, paw) == (190, 170, 20)
    expect ann.send(correction(first, sowing_of(30))) fails e
      and e.message.starts_with("This batch has been recounted since")
    expect curator.send(correction(first, sowing_of(max_seeds))) fails e
      and e.message == "That's more seeds than a batch can have."

    var id = curator.send(correction(first, sowing_of(30)))
    expect counts(ann, paw) == (200, 170, 30)
    expect tests_of(ann, paw) == ["Curator: 30 Smoke, growing", "ann: 20 Smoke, struck_out"]
    if each(false, true) {
      id = curator.send(correction(id, sowing_of(500)))
      expect counts(ann, paw) == (670, 170, 500)
      id = curator.send(correction(id, sowing_of(5)))
      expect counts(ann, paw) == (175, 170, 5)
    }

    curator.send(Server.trials.strike_out(seen_as(id, :growing), "Oops"))
    expect counts(ann, paw) == (170, 170, 0)
  })
}

test "any recount settles every earlier test, even one whose seeds were still set aside" {
  play(() => {
    (bench, curator) = (Bench(received: 150), signed_in("admin"))
    fixing = correction(bench.sow("2027-03-01", none), sowing_of(40))
    recount(curator, bench.id, 125)
    expect counts(curator, bench.id) == (150, 125, 25)
    expect bench.ann.send(fixing) fails e and e.message.starts_with("This batch has been recounted")

    _ = curator.send(fixing)
    expect counts(curator, bench.id) == (165, 125, 40)
    recount(curator, bench.id, 110)
    expect counts(curator, bench.id) == (150, 110, 40)
  })
}
