import tasks
import test_tabs { BrowserTab, css }
import server/scenarios { anonymous, becomes_true, wait }
import ./account { signed_in }
import ./garden { Bench, counts, enter, plant_garden, rows, seen_as, sowing_of, tested_by_25 }
import ./main { play }
import ./people { invited }

with scenarios

test "a test may take every spare seed, and not one more" {
  play(() => {
    (paw, (ann, _)) = (enter(), invited("ann"))
    _ = ann.send(Server.trials.sow(paw, sowing_of(70)))
    expect ann.send(Server.trials.sow(paw, sowing_of(31))) fails e
      and e.message == "Only 30 seeds can be spared. The rest are kept for regrowing."
    expect counts(ann, paw) == (200, 130, 70)

    _ = ann.send(Server.trials.sow(paw, sowing_of(30)))
    expect ann.send(Server.trials.sow(paw, sowing_of(1))) fails e
      and e.message.starts_with("No seeds can be spared.")
    expect counts(ann, paw) == (200, 100, 100)
  })
}

test "five volunteers draw 30 of 100 spare seeds at once, and exactly three get them" {
  play(() => {
    simulate(only: [], () => {
      paw = enter()
      volunteers = ["ann", "bo", "cy", "di", "ed"].map(name => invited(name).0)
      replies =
        tasks.map_index(5, i => volunteers[i].post_call(Server.trials.sow(paw, sowing_of(30))))
      expect replies.count(reply => reply.status() == 200) == 3
      expect replies.count(reply => reply.contains("Only 10 seeds can be spared.")) == 2
      expect counts(volunteers[0], paw) == (200, 110, 90)
    })
  })
}

test "of two volunteers who draw the last spare seeds at once, exactly one gets them" {
  play(() => {
    (paw, pair) = (enter(received: 120), [invited("ann").0, invited("bo").0])
    replies = simulate(
      only: [],
      () => tasks.map_index(2, i => pair[i].post_call(Server.trials.sow(paw, sowing_of(20)))),
    )
    expect replies.count(reply => reply.status() == 200) == 1
    expect counts(pair[0], paw) == (120, 100, 20)
  })
}

test "seeds are drawn once, even if the server crashes or its disk fails" {
  set_time_limit(2m)
  play(() => {
    (paw, (ann, _)) = (enter(), invited("ann"))
    same_call = ann.with_header("idempotency-key", "first-sowing")
    _ = simulate(() => same_call.post_call(Server.trials.sow(paw, sowing_of(20))))
    _ = same_call.send(Server.trials.sow(paw, sowing_of(20)))
    expect counts(ann, paw) == (200, 180, 20)
  })
}

test "a test is sown between the day of collection and today, in Perth" {
  play(() => {
    (paw, (ann, _)) = (enter(), invited("ann"))
    expect ann.send(Server.trials.sow(paw, sowing_of(5, on: "2020-01-14"))) fails e
      and e.message == "That's before the seed was collected."
    _ = ann.send(Server.trials.sow(paw, sowing_of(5, on: "2020-01-15")))

    tuesday = Server.trials.sow(paw, sowing_of(5, on: "2027-03-02"))
    expect ann.send(tuesday) fails e and e.message == "That day hasn't come yet."
    wait(7h)  // It's past midnight in Perth, and still Monday in UTC.
    _ = ann.send(tuesday)
  })
}

test "a test needs a volunteer, a batch, some seeds and a listed pretreatment" {
  play(() => {
    (paw, (ann, _)) = (enter(), invited("ann"))
    expect anonymous().send(Server.trials.sow(paw, sowing_of(5))) fails e and e.kind is :signed_out
    expect ann.send(Server.trials.sow("nothing", sowing_of(5))) fails e and e.kind is :not_found
    expect ann.send(Server.trials.sow(paw, sowing_of(5, pretreatment: "smoek"))) fails e
      and e.message == "Choose a pretreatment from the list."

    sowing = `"pretreatment":"Smoke","sown_on":"2027-03-01","seeds":`
    forged = "\{\"batch_id\":\"{paw}\",\"sowing\":\{{sowing}{each(0, -5)}\}\}"
    expect ann.post("/_calls/trials/sow", forged).contains("Enter a whole number of seeds")
    expect counts(ann, paw) == (200, 200, 0)
  })
}

// ## Results

test "no more seeds sprout than were sown" {
  play(() => {
    (paw, (ann, _)) = (enter(), invited("ann"))
    expect ann.send(Server.trials.sow(paw, sowing_of(20, on: "2027-02-01"), 21)) fails e
      and e.message == "That's more than the 20 sown."
    expect counts(ann, paw) == (200, 200, 0)

    dish = ann.send(Server.trials.sow(paw, sowing_of(20, on: "2027-02-01")))
    expect ann.send(Server.trials.count(seen_as(dish, :growing), 21)) fails e
      and e.message == "That's more than the 20 sown."
    ann.send(Server.trials.count(seen_as(dish, :growing), 20))
  })
}

test "a test can be spoiled at once, but isn't counted until it has had seven days" {
  play(() => {
    (paw, (ann, _)) = (enter(tested_by_25, 1_000), invited("ann"))
    six_days_ago = sowing_of(25, on: "2027-02-23")
    too_soon = "It's too soon. A count can be entered from 2 March 2027."
    expect ann.send(Server.trials.sow(paw, six_days_ago, 0)) fails e and e.message == too_soon
    expect counts(ann, paw) == (1_000, 1_000, 0)

    dish = ann.send(Server.trials.sow(paw, six_days_ago))
    expect ann.send(Server.trials.count(seen_as(dish, :growing), 0)) fails e
      and e.message == too_soon
    ann.send(Server.trials.spoil(seen_as(dish, :growing), "Mould"))
    count = Server.trials.count(seen_as(dish, :spoiled("Mould")), 0)
    expect signed_in("admin").send(count) fails e and e.message == too_soon
    _ = ann.send(Server.trials.sow(paw, sowing_of(25, on: "2027-02-22"), 0))

    wait(7h)  // It's past midnight in Perth, and still Monday in UTC.
    ann.send(count)
  })
}

test "anyone counts a growing test, and then only they or a curator can change it" {
  play(() => {
    (paw, (ann, _), (bo, _)) = (enter(), invited("ann"), invited("bo"))
    dish = ann.send(Server.trials.sow(paw, sowing_of(20, on: "2027-02-01")))
    expect bo.send(Server.trials.strike_out(seen_as(dish, :growing), "Mine now")) fails e
      and e.message.starts_with("Only a curator or the person who sowed")
    bo.send(Server.trials.count(seen_as(dish, :growing), 15))

    counted_by_bo = seen_as(dish, :counted(15))
    for call in [
      Server.trials.count(counted_by_bo, 3),
      Server.trials.spoil(counted_by_bo, "Mould"),
      Server.trials.strike_out(counted_by_bo, "Oops"),
    ] {
      expect ann.send(call) fails e and e.message.starts_with("Someone else has entered")
    }

    bo.send(Server.trials.count(counted_by_bo, 16))
    signed_in("admin").send(Server.trials.count(seen_as(dish, :counted(16)), 17))
  })
}

test "a curator whose screen is behind doesn't overwrite a result unseen" {
  play(() => {
    (paw, (ann, _)) = (enter(), invited("ann"))
    dish = ann.send(Server.trials.sow(paw, sowing_of(20, on: "2027-02-01")))
    ann.send(Server.trials.count(seen_as(dish, :growing), 15))
    expect signed_in("admin").send(Server.trials.count(seen_as(dish, :growing), 2)) fails e
      and e.code == "changed_elsewhere"
  })
}

test "a spoiled test has used its seeds, and one that's struck out gives them back once" {
  play(() => {
    (paw, (ann, _)) = (enter(), invited("ann"))
    dish = ann.send(Server.trials.sow(paw, sowing_of(20)))
    ann.send(Server.trials.spoil(seen_as(dish, :growing), "Mould"))
    expect counts(ann, paw) == (200, 180, 20)

    ann.send(Server.trials.strike_out(seen_as(dish, :spoiled("Mould")), "Wrong batch"))
    struck = seen_as(dish, :struck_out("Wrong batch"))
    for call in [Server.trials.strike_out(struck, "Again"), Server.trials.count(struck, 5)] {
      expect signed_in("admin").send(call) fails e and e.message == "That test has been struck out."
    }

    expect counts(ann, paw) == (200, 200, 0)
  })
}

test "a test that two people strike out at once gives its seeds back once, whoever is drawing" {
  set_time_limit(2m)
  play(() => {
    (paw, (ann, _), (bo, _)) = (enter(received: 120), invited("ann"), invited("bo"))
    seen = seen_as(ann.send(Server.trials.sow(paw, sowing_of(20))), :growing)
    curator = signed_in("admin")
    replies = simulate(only: [], () => tasks.map_index(3, i => match i {
      0 => ann.post_call(Server.trials.strike_out(seen, "Oops"))
      1 => curator.post_call(Server.trials.strike_out(seen, "Oops"))
      else => bo.post_call(Server.trials.sow(paw, sowing_of(20)))
    }))

    expect replies[..2].map(it => it.status()).sorted() == [200, 403]

    // Bo gets the seeds only if they were back in the packet by then.
    was_too_soon = replies[2].contains("No seeds can be spared.")
    expect replies[2].status() == if was_too_soon { 400 } else { 200 }
    expect counts(ann, paw) == if was_too_soon { (120, 120, 0) } else { (120, 100, 20) }
  })
}

// ## Through the page

fn correct_latest(tab: BrowserTab) { tab.click(css("tbody tr:first-child button")) }

test "a volunteer sows a test, another counts it, and a decline halves the interval"
    with test_tabs {
  play(() => {
    (paw, (ann, _), (bo, _)) = (enter(), invited("ann"), invited("bo"))
    _ = ann.send(Server.trials.sow(paw, sowing_of(20, on: "2026-03-01"), 18))
    (anns, bos) = (ann.open_tab("/batches/{paw}"), bo.open_tab("/batches/{paw}"))
    anns.click("Record a test")
    expect (anns.value("Seeds sown"), anns.value("Sown on")) == ("20", "2027-03-01")
    anns.type("Sown on", "2027-02-01")
    anns.click("Save test")
    expect anns.is_visible("160 stored") and anns.is_visible("Growing")
    expect anns.is_visible("The last test was sown on 1 Feb 2027, and is still growing.")

    expect becomes_true(10s, () => bos.is_visible("Growing"))
    expect not bos.is_visible("Change: Smoke, 1 Mar 2026")
    bos.click("Enter result: Smoke, 1 Feb 2027")
    expect not bos.is_visible("Entered by mistake")
    bos.type("Sprouted", "21")
    bos.click("Save result")
    expect bos.texts(css(".field-error")) == ["That's more than the 20 sown."]
    bos.type("Sprouted", "12")
    bos.click("Save result")
    expect bos.is_visible("It's tested every 6 months, down from 12 because it has declined.")
    expect bos.is_visible("1 Aug 2027")

    correct_latest(bos)
    expect bos.value("Sprouted") == "12"
    bos.type("Sprouted", "17")
    bos.click("Save result")
    expect bos.is_visible("It's tested every 12 months.")
  })
}

test "the form offers the pretreatment that worked best, and warns of a new one" with test_tabs {
  play(() => {
    wattle = plant_garden().wattle
    tab = invited("bo").0.open_tab("/batches/{wattle}")
    tab.click("Record a test")
    expect tab.value(css("dialog select")) == "Hot water"
    expect tab.has_text(css(".comparison"), "Its last result was 95% in June 2023.")
    tab.type(css("dialog select"), "Scarified")
    expect tab.has_text(css(".comparison"), "the test can't show a decline.")
    tab.type("Sprouted", "9")
    tab.type("Note", "Nicked with a scalpel")
    tab.click("Save test")
    expect tab.texts(css(".field-error"))
      == ["It's too soon. A count can be entered from 8 March 2027."]
    tab.type("Sown on", "2027-02-01")
    tab.click("Save test")
    expect rows(tab)[0]
      == "1 Feb 2027 bo | Scarified | 20 | 45% 9 sprouted | Nicked with a scalpel | Change"
  })
}

test "the form starts on the seeds, and someone else's test doesn't change its fields"
    with test_tabs {
  play(() => {
    bench = Bench(received: 135)
    tab = invited("bo").0.open_tab("/batches/{bench.id}")
    tab.click("Record a test")
    expect tab.is_focused("Seeds sown")
    _ = bench.sow("2026-03-01", 20)
    expect becomes_true(10s, () => tab.is_visible("10 seeds can be spared."))
    expect (tab.value("Seeds sown"), tab.value(css("dialog select"))) == ("25", "Untreated")
  })
}

test "of two volunteers who both see the last spare seeds, the second is told" with test_tabs {
  play(() => {
    paw = enter(received: 130)
    (anns, bos) =
      (invited("ann").0.open_tab("/batches/{paw}"), invited("bo").0.open_tab("/batches/{paw}"))
    anns.click("Record a test")
    bos.click("Record a test")
    bos.set_network(:late_request(2s))
    bos.click("Save test")
    anns.click("Save test")
    wait(10s)
    expect bos.texts(css(".field-error"))
      == ["Only 10 seeds can be spared. The rest are kept for regrowing."]
    expect counts(signed_in("admin"), paw) == (130, 110, 20)
  })
}

test "of two volunteers who count the same dish, the second is told" with test_tabs {
  play(() => {
    (paw, (ann, _)) = (enter(), invited("ann"))
    dish = ann.send(Server.trials.sow(paw, sowing_of(20, on: "2027-02-01")))
    tab = invited("bo").0.open_tab("/batches/{paw}")
    tab.click("Enter result: Smoke, 1 Feb 2027")
    tab.type("Sprouted", "11")
    ann.send(Server.trials.count(seen_as(dish, :growing), 12))
    tab.click("Save result")
    expect tab.has_text(css("dialog"), "Someone else has entered this test's result")
    tab.click("Cancel")
    expect tab.is_visible("12 sprouted")
  })
}

test "a test is recorded once, whatever the network does" with test_tabs {
  play(() => {
    (paw, (ann, _)) = (enter(), invited("ann"))
    tab = ann.open_tab("/batches/{paw}")
    tab.click("Record a test")
    tab.set_network(each(:lost_request(1), :lost_reply(1), :repeat(5s)))
    tab.click("Save test")
    wait(45s)
    expect counts(ann, paw) == (200, 180, 20) and not tab.is_visible("Save test")
  })
}

test "a volunteer marks a test as spoiled, and then strikes it out" with test_tabs {
  play(() => {
    (paw, (ann, _)) = (enter(), invited("ann"))
    _ = ann.send(Server.trials.sow(paw, sowing_of(20)))
    tab = ann.open_tab("/batches/{paw}")
    correct_latest(tab)
    tab.click("Spoiled")
    tab.type("What happened?", "Mould")
    tab.click("Mark as spoiled")
    expect rows(tab) == ["1 Mar 2027 ann | Smoke | 20 | Spoiled | ann: Mould | Change"]
    expect tab.is_visible("180 stored") and tab.is_visible("Due today")

    correct_latest(tab)
    tab.click("Entered by mistake")
    tab.type("What was the mistake?", "Wrong packet")
    tab.click("Strike out")
    expect rows(tab) == ["1 Mar 2027 ann | Smoke | 20 | Struck out | ann: Wrong packet | "]
    expect tab.is_visible("200 stored")
  })
}

test "a volunteer with no signal is told why the form won't open, and can try again"
    with test_tabs {
  play(() => {
    tab = invited("ann").0.open_tab("/batches/{enter()}")
    tab.set_network(:offline)
    tab.click("Record a test")
    wait(1m)
    expect tab.has_text(css("dialog"), "The server can't be reached")
    tab.click("Close")
    tab.set_network(:ok)
    tab.click("Record a test")
    tab.click("Save test")
    expect tab.is_visible("180 stored")
  })
}
