import test_tabs { BrowserTab, css }
import server/scenarios { becomes_true, wait }
import ./account { signed_in }
import ./garden { enter, kangaroo_paw, plant_garden, sowing_of }
import ./main { play }
import ./people { invited }
import ./trials

with scenarios, test_tabs

fn listed(tab: BrowserTab, card: Str) -> List<Text> { tab.texts(css("#{card} li")) }

test "the first screen lists what's due, growing, coming up and to be collected" {
  play(() => {
    _ = plant_garden()
    tab = invited("bo").0.open_tab("/")
    expect tab.texts(css(".stats > div")) == [
      "Tests due 3 1 more coming up",
      "Ready to count 1 of 1 growing",
      "To collect again 2 of 5 batches",
      "Seeds stored 7,480 in batches in use",
    ]
    expect listed(tab, "due") == [
      "Acacia pulchella AP-7 · Fridge A · Repeat: Hot water 8 months overdue Record a test",
      "Anigozanthos manglesii KP-1 · Fridge A · Repeat: Smoke 6 weeks overdue Record a test",
      "Rhodanthe chlorocephala RC-3 · Fridge A · No result yet Due today Record a test",
    ]
    expect listed(tab, "growing") == [
      "Grevillea thelemanniana GT-2 · Fridge A · Heat and smoke ann sowed 20 seeds on 25 Jan 2027 Ready to count Enter result",
    ]
    expect listed(tab, "coming-up")
      == ["Banksia menziesii BM-4 · Fridge A · Repeat: Untreated In 4 weeks Record a test"]
    expect listed(tab, "to-collect") == [
      "Grevillea thelemanniana GT-2 · Fridge A · 30 seeds spare It's running out. There's seed for 1 more test.",
      "Anigozanthos manglesii KP-1 · Fridge A · 180 seeds spare It's fading. Smoke: 90% in March 2022, down to 60% in October 2026.",
    ]
  })
}

test "a volunteer sows and counts from the first screen, and the others see it" {
  play(() => {
    _ = plant_garden()
    (bos, cys) = (invited("bo").0.open_tab("/"), invited("cy").0.open_tab("/"))
    bos.click("Record a test of RC-3")
    bos.click("Save test")
    expect becomes_true(10s, () => listed(cys, "due").size == 2)
    expect listed(cys, "growing")[1].contains("bo sowed 20 seeds on 1 Mar 2027 Ready in 4 weeks")
    expect cys.texts(css(".stats > div"))[1] == "Ready to count 1 of 2 growing"

    cys.click("Enter result for GT-2, Heat and smoke")
    cys.type("Sprouted", "6")
    cys.click("Save result")
    expect listed(cys, "growing").size == 1
    expect listed(cys, "to-collect")[0].contains("70% in January 2026, down to 30% in January 2027")
  })
}

test "a test falls due, and a dish is ready, at midnight in Perth" {
  play(() => {
    (paw, (ann, _)) = (enter(), invited("ann"))
    other = enter(records.Details { ..kangaroo_paw, number: "KP-2" })
    _ = ann.send(Server.trials.sow(paw, sowing_of(20, on: "2026-03-02"), 18))
    _ = ann.send(Server.trials.sow(other, sowing_of(20, on: "2027-02-02")))
    tab = ann.open_tab("/")
    expect tab.is_visible("No tests are due.") and tab.is_visible("In 1 day")
    expect tab.is_visible("Ready in 1 day")

    tab.hide()
    wait(7h)
    tab.show()
    expect listed(tab, "due").size == 1 and listed(tab, "coming-up").is_empty()
    expect tab.texts(css(".stats > div"))[1] == "Ready to count 1 of 1 growing"
  })
}

test "a long list shows its first eight until it's opened" {
  play(() => {
    for serial in 1..=10 {
      _ = enter(records.Details { ..kangaroo_paw, number: "KP-{serial}" })
    }

    tab = invited("bo").0.open_tab("/")
    expect listed(tab, "due").size == 8
    tab.click("Show all 10")
    expect listed(tab, "due").size == 10
  })
}

test "an empty store invites only the curator to enter a batch" {
  play(() => {
    expect signed_in("admin").open_tab("/").is_visible("Enter a batch")
    tab = invited("bo").0.open_tab("/")
    expect tab.has_text(css("main"), "No batch is in use.") and not tab.is_visible("Enter a batch")
  })
}

test "each list has the most pressing first, and looks 90 days ahead" {
  play(() => {
    (ann, _) = invited("ann")

    // Each is due a year after it's sown, and 30 May is the ninetieth day from now.
    for on in ["2026-05-31", "2026-05-30", "2026-04-10", "2026-02-20", "2025-07-01"] {
      batch_id =
        enter(records.Details { ..kangaroo_paw, number: records.BatchNumber.of(on) else never })
      _ = ann.send(Server.trials.sow(batch_id, sowing_of(20, on: on)))
    }

    work = ann.send(Server.agenda.get())
    expect work.due.map(it => "{it.due_on}") == ["2026-07-01", "2027-02-20"]
    expect work.coming_up.map(it => "{it.due_on}") == ["2027-04-10", "2027-05-30"]
    expect work.dishes.map(it => it.packet.number)
      == ["2025-07-01", "2026-02-20", "2026-04-10", "2026-05-30", "2026-05-31"]
  })
}
