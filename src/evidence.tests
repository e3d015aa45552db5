// Which tests are trusted, as a volunteer sees it on a batch's screen.
import test_tabs { css }
import server/scenarios
import ./agenda
import ./garden { Bench, seen_as }
import ./main { play }
import ./trials

with scenarios, test_tabs

test "another pretreatment leaves a batch overdue, until it matches the best" {
  play(() => {
    bench = Bench()
    _ = bench.sow("2021-03-01", 23)
    id = bench.sow("2026-12-01", none, pretreatment: "Heat")
    tab = bench.ann.open_tab("/batches/{bench.id}")
    expect tab.texts(css(".schedule p")) == [
      "1 Mar 2022 5 years overdue",
      "It's tested every 12 months.",
      "The last test was sown on 1 Dec 2026, and is still growing.",
      "It doesn't put off the next, since it had too few seeds or its pretreatment hasn't matched the batch's best.",
    ]

    bench.ann.send(Server.trials.count(seen_as(id, :growing), 0))
    expect bench.ann.send(Server.agenda.get()).due.map(it => "{it.due_on}") == ["2022-03-01"]
    bench.ann.send(Server.trials.count(seen_as(id, :counted(0)), 22))
    expect bench.summary() == "steady, 12 months, due 2022-03-01"

    bench.ann.send(Server.trials.count(seen_as(id, :counted(22)), 23))
    expect bench.summary() == "steady, 12 months, due 2027-12-01"
  })
}

test "while nothing has worked, any pretreatment puts off the next test, given ten seeds" {
  play(() => {
    bench = Bench()
    _ = bench.sow("2024-03-01", 1, pretreatment: "Untreated")
    _ = bench.sow("2026-12-01", none, of: 5)
    expect bench.summary() == "collect_again barely_sprouts, 12 months, due 2025-03-01"
    _ = bench.sow("2026-12-01", none, of: 5)
    expect bench.summary() == "collect_again barely_sprouts, 12 months, due 2027-12-01"
  })
}
