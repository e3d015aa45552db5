// Correcting what a test sowed. Each batch has a reserve of 100.
import calls { Edit, Seen }
import tasks
import test_tabs { css }
import server/scenarios { wait }
import ./account { signed_in }
import ./batch_record
import ./batches
import ./change
import ./garden { correction, counts, enter, rows, seen_as, sowing_of, tested_by_25, tests_of }
import ./main { play }
import ./people { invited }
import ./records { Details, Sowing, Standing }
import ./trials

with scenarios

test "Bo can't have the seeds of a test while Ann corrects it" {
  play(() => {
    (paw, (ann, _), (bo, _)) = (enter(tested_by_25, 125), invited("ann"), invited("bo"))
    id = ann.send(Server.trials.sow(paw, sowing_of(25, "Heat")))
    replies = simulate(only: [], () => tasks.map_index(2, i => match i {
      0 => ann.post_call(correction(id, sowing_of(25, "Smoke")))
      else => bo.post_call(Server.trials.sow(paw, sowing_of(25)))
    }))

    expect replies.map(it => it.status()) == [200, 400]
    expect replies[1].contains("No seeds can be spared.")
    expect counts(ann, paw) == (125, 100, 25)
    expect tests_of(ann, paw) == ["ann: 25 Smoke, growing", "ann: 25 Heat, struck_out"]
  })
}

test "whether Bo asks before or after the correction, he's refused, and he can't make it himself" {
  play(() => {
    (paw, (ann, _), (bo, _)) = (enter(tested_by_25, 125), invited("ann"), invited("bo"))
    id = ann.send(Server.trials.sow(paw, sowing_of(25, "Heat")))
    expect bo.send(Server.trials.sow(paw, sowing_of(25))) fails e and e.kind is :invalid
    expect bo.send(correction(id, sowing_of(25))) fails e and e.kind is :forbidden
    _ = ann.send(correction(id, sowing_of(25)))
    expect bo.send(Server.trials.sow(paw, sowing_of(25))) fails e and e.kind is :invalid
    expect counts(ann, paw) == (125, 100, 25)
  })
}

test "a correction is checked like a new test, and keeps its count" {
  play(() => {
    (paw, (ann, _)) = (enter(tested_by_25, 150), invited("ann"))
    id = ann.send(Server.trials.sow(paw, sowing_of(25, on: "2026-03-01"), 20))
    refusals: List<(Sowing, Text)> = [
      (sowing_of(19, on: "2026-03-01"), "That's fewer than the 20 that sprouted."),
      (
        sowing_of(51, on: "2026-03-01"),
        "That's 26 more. Only 25 seeds can be spared. The rest are kept for regrowing. If they really were sown, ask a curator for a recount.",
      ),
      (
        sowing_of(25, on: "2027-02-28"),
        "This test has a count, which couldn't then be entered until 7 March 2027.",
      ),
      (sowing_of(25, on: "2027-03-02"), "That day hasn't come yet."),
      (sowing_of(25, on: "2020-01-14"), "That's before the seed was collected."),
      (sowing_of(25, "smoek", "2026-03-01"), "Choose a pretreatment from the list."),
      (sowing_of(25, on: "2026-03-01"), "Nothing has been changed."),
    ]
    for (sowing, why) in refusals {
      expect ann.send(correction(id, sowing, :counted(20))) fails e and e.message.starts_with(why)
      expect counts(ann, paw) == (150, 125, 25) and tests_of(ann, paw) == ["ann: 25 Smoke, counted"]
    }

    _ = ann.send(correction(id, sowing_of(50, on: "2026-03-01"), :counted(20)))
    expect counts(ann, paw) == (150, 100, 50)
    expect change.last_result(ann.send(Server.batch_record.get(paw)).outlook.series)?.percent()
      == 40
  })
}

test "a retired batch that's short of its reserve takes seeds back, but gives none" {
  play(() => {
    (paw, (ann, _), curator) = (enter(tested_by_25, 125), invited("ann"), signed_in("admin"))
    first = ann.send(Server.trials.sow(paw, sowing_of(25)))
    _ = curator.send(Server.batches.update(paw, Edit.of(tested_by_25, Details {
      ..tested_by_25,
      reserve: 120,
    })))

    curator.send(Server.batches.set_retired(paw, Seen.of(Standing.in_use), true))

    second = ann.send(correction(first, sowing_of(20)))
    expect counts(ann, paw) == (125, 105, 20)
    expect ann.send(correction(second, sowing_of(21))) fails e
      and e.message == "This batch has been retired, so no more seeds can be drawn."
    _ = ann.send(correction(second, sowing_of(20, "Heat")))
    expect counts(ann, paw) == (125, 105, 20)
  })
}

test "a test that has changed since the form was opened isn't corrected" {
  play(() => {
    (paw, (ann, _)) = (enter(), invited("ann"))
    id = ann.send(Server.trials.sow(paw, sowing_of(20)))
    ann.send(Server.trials.spoil(seen_as(id, :growing), "Mould"))
    expect ann.send(correction(id, sowing_of(30))) fails e and e.code == "changed_elsewhere"
    _ = ann.send(correction(id, sowing_of(30), :spoiled("Mould")))
    expect tests_of(ann, paw) == ["ann: 30 Smoke, spoiled", "ann: 20 Smoke, struck_out"]
  })
}

test "of two people who correct a test at once, only one does" {
  play(() => {
    (paw, pair) = (enter(), [invited("ann").0, signed_in("admin")])
    id = pair[0].send(Server.trials.sow(paw, sowing_of(20)))
    replies = simulate(
      only: [],
      () => tasks.map_index(2, i => pair[i].post_call(correction(id, sowing_of(30)))),
    )
    expect replies.map(it => it.status()).sorted() == [200, 403]
    expect counts(pair[0], paw) == (200, 170, 30)
  })
}

// ## Through the page

test "a volunteer who goes to strike out a test is pointed to correcting it, and does"
    with test_tabs {
  play(() => {
    (paw, (ann, _)) = (enter(tested_by_25, 150), invited("ann"))
    sowing = Sowing { ..sowing_of(25, "Heat", "2026-03-01"), note: "Top shelf" }
    _ = ann.send(Server.trials.sow(paw, sowing, 20))
    tab = ann.open_tab("/batches/{paw}")
    tab.click("Change: Heat, 1 Mar 2026")
    tab.click("Entered by mistake")
    expect tab.is_visible(
      "This is for a test that never happened. If it was sown, but a detail is wrong, choose Fix details instead."
    )

    tab.click("Fix details")
    expect (tab.value("Seeds sown"), tab.value("Sown on")) == ("25", "2026-03-01")
    expect (tab.value(css("dialog select")), tab.value("Note")) == ("Heat", "Top shelf")
    tab.type("Why is it being corrected?", "Misread the label")
    tab.click("Save correction")
    expect tab.has_text(css("dialog"), "Nothing has been changed.")
    tab.type("Seeds sown", "19")
    tab.click("Save correction")
    expect tab.texts(css(".field-error")) == ["That's fewer than the 20 that sprouted."]

    tab.type("Seeds sown", "40")
    tab.type("Sown on", "2026-03-02")
    tab.type(css("dialog select"), "Smoke")
    tab.type("Note", "Low shelf")
    tab.click("Save correction")
    expect rows(tab) == [
      "2 Mar 2026 ann | Smoke | 40 | 50% 20 sprouted | Low shelf | Change",
      "1 Mar 2026 ann | Heat | 25 | Struck out | ann: Misread the label Top shelf | ",
    ]
    expect tab.is_visible("110 stored + 40 tested = 150 received")
  })
}

test "a test is corrected once from the first screen, whatever the network does" with test_tabs {
  play(() => {
    (paw, (ann, _)) = (enter(), invited("ann"))
    _ = ann.send(Server.trials.sow(paw, sowing_of(20)))
    (anns, bos) = (ann.open_tab("/"), invited("bo").0.open_tab("/"))
    bos.click("Enter result for KP-1, Smoke")
    expect bos.texts(css("dialog [role=tab]")) == ["Counted", "Spoiled"]

    anns.click("Enter result for KP-1, Smoke")
    anns.click("Fix details")
    anns.type("Seeds sown", "30")
    anns.type("Why is it being corrected?", "Miscounted")
    anns.set_network(each(:lost_request(1), :lost_reply(1), :repeat(5s)))
    anns.click("Save correction")
    wait(45s)
    expect tests_of(ann, paw) == ["ann: 30 Smoke, growing", "ann: 20 Smoke, struck_out"]
    expect counts(ann, paw) == (200, 170, 30) and not anns.is_visible("Save correction")
  })
}

test "a curator's open form doesn't correct a test that has been counted meanwhile" with test_tabs {
  play(() => {
    (paw, (ann, _)) = (enter(), invited("ann"))
    id = ann.send(Server.trials.sow(paw, sowing_of(20, on: "2027-02-01")))
    tab = signed_in("admin").open_tab("/batches/{paw}")
    tab.click("Enter result: Smoke, 1 Feb 2027")
    tab.click("Fix details")
    tab.type("Seeds sown", "30")
    tab.type("Why is it being corrected?", "Miscounted")
    ann.send(Server.trials.count(seen_as(id, :growing), 12))
    wait(10s)
    tab.click("Save correction")
    expect tab.has_text(css("dialog"), "Someone has just changed this test.")
    expect tests_of(ann, paw) == ["ann: 20 Smoke, counted"]
  })
}

test "the form for one test doesn't start with what was typed for another" with test_tabs {
  play(() => {
    (paw, (ann, _)) = (enter(), invited("ann"))
    _ = ann.send(Server.trials.sow(paw, sowing_of(20, "Smoke")))
    _ = ann.send(Server.trials.sow(paw, sowing_of(15, "Heat")))
    tab = ann.open_tab("/batches/{paw}")
    tab.click("Enter result: Smoke, 1 Mar 2027")
    tab.click("Fix details")
    tab.type("Seeds sown", "5")
    if each(true, false) { tab.click("Cancel") } else { tab.reload() }
    tab.click("Enter result: Heat, 1 Mar 2027")
    tab.click("Fix details")
    expect (tab.value("Seeds sown"), tab.value(css("dialog select"))) == ("15", "Heat")
  })
}

test "a test's four tabs fit one line on a phone" with test_tabs {
  set_time_limit(2m)
  play(() => {
    (paw, (ann, _)) = (enter(), invited("ann"))
    _ = ann.send(Server.trials.sow(paw, sowing_of(20)))
    tab = ann.open_tab("/")
    tab.click("Enter result for KP-1, Smoke")
    tabs = css("dialog [role=tab]")
    expect tab.texts(tabs) == ["Counted", "Spoiled", "Fix details", "Entered by mistake"]
    for width in [320, 360, 390, 430, 480] {
      tab.resize(width, 800)
      (row, boxes) = (tab.bounding_box(css("dialog [role=tablist]")), tab.bounding_boxes(tabs))
      expect boxes.all(it => it.y == boxes[0].y and it.x + it.width <= row.x + row.width)
      expect not tab.overflows_horizontally(css("dialog"))
    }
  })
}
