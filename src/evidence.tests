// Which tests are trusted, as a volunteer sees it on a batch's screen.
import test_tabs { css }
import server/scenarios
import ./agenda
import ./garden { Bench, rows, seen_as }
import ./main { play }
import ./trials

with scenarios, test_tabs

test "one seed is no evidence, until its replicates bring it to ten" {
  play(() => {
    bench = Bench()
    _ = bench.sow("2024-03-01", 1, of: 1)
    _ = bench.sow("2026-03-01", 70, of: 100)
    tab = bench.ann.open_tab("/batches/{bench.id}")
    expect tab.texts(css(".warnings p")) == [] and tab.texts(css(".declines li")) == []
    expect tab.count(css(".chart .dot")) == 1
    expect tab.texts(css(".schedule p"))[..2]
      == ["1 Mar 2027 Due today", "It's tested every 12 months."]
    expect tab.is_visible("899 stored")

    _ = bench.sow("2024-03-01", 9, of: 9)
    tab.reload()
    expect tab.texts(css(".declines li"))
      == ["Smoke: 100% in March 2024, down to 70% in March 2026."]
    expect tab.texts(css(".warnings p"))
      == ["It's fading. Smoke: 100% in March 2024, down to 70% in March 2026."]
    expect tab.count(css(".chart .dot")) == 2
    expect tab.is_visible("It's tested every 6 months, down from 12 because it has declined.")
    expect tab.is_visible("1 Sept 2026")
  })
}

test "a test is listed as too few to judge only if its whole result is" {
  play(() => {
    bench = Bench()
    _ = bench.sow("2025-03-01", 9, of: 9, pretreatment: "Heat")
    _ = bench.sow("2025-03-01", 1, of: 4)
    _ = bench.sow("2025-03-01", 3, of: 6)
    _ = bench.sow("2026-03-01", 0, of: 2)
    tab = bench.ann.open_tab("/batches/{bench.id}")
    expect rows(tab) == [
      "1 Mar 2026 ann | Smoke | 2 | 0% 0 sprouted Too few to judge | Change",
      "1 Mar 2025 ann | Smoke | 6 | 50% 3 sprouted | Change",
      "1 Mar 2025 ann | Smoke | 4 | 25% 1 sprouted | Change",
      "1 Mar 2025 ann | Heat | 9 | 100% 9 sprouted Too few to judge | Change",
    ]

    tab.click("Record a test")
    expect tab.value(css("dialog select")) == "Smoke"
    expect tab.has_text(css(".comparison"), "Its last result was 40% in March 2025.")
    tab.click("Cancel")
    tab.visit("/batches")
    expect rows(tab)[0].contains("No decline | 40% Smoke | – | 979")
  })
}

test "another pretreatment leaves a batch overdue, until it matches the best" {
  play(() => {
    bench = Bench()
    _ = bench.sow("2021-03-01", 23)
    id = bench.sow("2026-12-01", none, pretreatment: "Heat")
    tab = bench.ann.open_tab("/batches/{bench.id}")
    expect tab.texts(css(".schedule p")) == [
      "1 Mar 2022 5 years overdue",
      "It's tested every 12 months.",
      "The last test was sown on 1 Dec 2026, and is still growing.",
      "It doesn't put off the next, since it had too few seeds or its pretreatment hasn't matched the batch's best.",
    ]

    bench.ann.send(Server.trials.count(seen_as(id, :growing), 0))
    expect bench.ann.send(Server.agenda.get()).due.map(it => "{it.due_on}") == ["2022-03-01"]
    bench.ann.send(Server.trials.count(seen_as(id, :counted(0)), 22))
    expect bench.summary() == "steady, 12 months, due 2022-03-01"

    bench.ann.send(Server.trials.count(seen_as(id, :counted(22)), 23))
    expect bench.summary() == "steady, 12 months, due 2027-12-01"
  })
}

test "while nothing has worked, any pretreatment puts off the next test, given ten seeds" {
  play(() => {
    bench = Bench()
    _ = bench.sow("2024-03-01", 1, pretreatment: "Untreated")
    _ = bench.sow("2026-12-01", none, of: 5)
    expect bench.summary() == "collect_again barely_sprouts, 12 months, due 2025-03-01"
    _ = bench.sow("2026-12-01", none, of: 5)
    expect bench.summary() == "collect_again barely_sprouts, 12 months, due 2027-12-01"
  })
}
