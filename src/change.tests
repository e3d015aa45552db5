// Which way each batch is heading.
import calls { Seen }
import test_tabs { css }
import server/scenarios
import ../share/stock { SeedCount }
import ./account { signed_in }
import ./batches
import ./garden { Bench, changes, correction, enter, rows, seen_as, sowing_of, tested_by_25 }
import ./main { play }
import ./outlook { Drawn, dish, drawn_dish, outlook_after }
import ./records { BatchNumber, Details, Pretreatment, Standing, Trial }
import ./trials

test "of equal steps the change is the one that began latest, and then the first by name" {
  (smoke_on, named) = each(("2025-03-11", "Smoke"), ("2025-03-10", "acid"), ("2025-03-09", "acid"))
  trials: List<Trial> = [
    dish(smoke_on, :counted(18)),
    dish("2025-03-10", :counted(18), "acid"),
    dish("2026-03-10", :counted(15)),
    dish("2026-03-10", :counted(15), "acid"),
  ]
  expect of(outlook_after(each(trials, trials.reversed())).series)?.to.pretreatment == named
}

test "a best result under 10% still picks the pretreatment whose step is the change" {
  trials = [
    dish("2023-03-10", :counted(8), of: 100),
    dish("2024-03-10", :counted(7), of: 100),
    dish("2023-03-10", :counted(6), "Heat", of: 100),
    dish("2024-03-10", :counted(0), "Heat", of: 100),
    dish("2025-03-10", :counted(0), "Untreated", of: 100),
  ]
  expect of(outlook_after(trials).series)?.points() == -1
}

test "a change doesn't depend on the order in which its tests were entered" (drawn: List<Drawn>) {
  trials = drawn.map(it => drawn_dish(it, 20))
  expect of(outlook_after(trials).series) == of(outlook_after(trials.reversed()).series)
}

// ## In the list and the spreadsheet

// Its last result and its change, as the list has them, and then its change in the spreadsheet.
fn Bench.shown(self) -> (Text, Text) {
  (@ann.open_tab("/batches").texts(css("tbody td"))[3..5].join(" | "), changes(@ann)[0])
}

test "the change follows a dip, its check and a corrected count" with scenarios, test_tabs {
  play(() => {
    bench = Bench()
    _ = bench.sow("2025-03-01", 22)
    _ = bench.sow("2026-03-01", 19)
    expect bench.shown() == ("76% Smoke | Down 12 points Smoke since March 2025", "-12")
    tab = bench.ann.open_tab("/batches")
    expect tab.texts(css("thead th"))[3..5] == ["Last result", "Change"]
    expect rows(tab)[0].contains("| Needs a check |")
    expect rows(tab)[0].ends_with("| 12 months | 1 June 2026 8 months overdue")

    check = bench.sow("2026-06-01", 21)
    expect bench.shown() == ("84% Smoke | Up 8 points Smoke since March 2026", "8")

    bench.ann.send(Server.trials.count(seen_as(check, :counted(21)), 19))
    expect bench.shown() == ("76% Smoke | No change Smoke since March 2026", "0")
  })
}

test "replicates are one result, and one that's entered late goes by its sowing"
    with scenarios, test_tabs {
  play(() => {
    bench = Bench()
    expect bench.shown() == ("– | –", "")
    _ = bench.sow("2026-03-01", 22)
    expect bench.shown() == ("88% Smoke | –", "")
    _ = bench.sow("2026-03-01", 13)
    expect bench.shown() == ("70% Smoke | –", "")
    _ = bench.sow("2025-03-01", 20)
    expect bench.shown() == ("70% Smoke | Down 10 points Smoke since March 2025", "-10")
  })
}

test "the change is between the whole percentages that are shown" with scenarios, test_tabs {
  play(() => {
    bench = Bench()
    _ = bench.sow("2025-03-01", 20, of: 30)
    _ = bench.sow("2026-03-01", 53, of: 80)
    expect bench.shown() == ("66% Smoke | Down 1 point Smoke since March 2025", "-1")
  })
}

test "small, spoiled and growing tests are passed over, and a retired batch keeps its change"
    with scenarios, test_tabs {
  play(() => {
    bench = Bench()
    _ = bench.sow("2024-03-01", 23)
    _ = bench.sow("2025-03-01", 1, of: 5)
    bench.ann.send(Server.trials.spoil(seen_as(bench.sow("2025-06-01", none), :growing), "Mould"))
    _ = bench.sow("2026-03-01", 21)
    _ = bench.sow("2026-09-01", none)
    expect bench.shown() == ("84% Smoke | Down 8 points Smoke since March 2024", "-8")

    signed_in("admin").send(Server.batches.set_retired(bench.id, Seen.of(Standing.in_use), true))
    expect bench.shown() == ("84% Smoke | Down 8 points Smoke since March 2024", "-8")
    expect rows(bench.ann.open_tab("/batches"))[0].contains("| Retired |")
  })
}

test "striking out the result before goes back to the one before that" with scenarios, test_tabs {
  play(() => {
    bench = Bench()
    _ = bench.sow("2024-03-01", 23)
    mistake = bench.sow("2025-03-01", 20)
    _ = bench.sow("2026-03-01", 21)
    expect bench.shown() == ("84% Smoke | Up 4 points Smoke since March 2025", "4")

    bench.ann.send(Server.trials.strike_out(seen_as(mistake, :counted(20)), "Oops"))
    expect bench.shown() == ("84% Smoke | Down 8 points Smoke since March 2024", "-8")
  })
}

test "a change is never from another pretreatment's result" with scenarios, test_tabs {
  play(() => {
    bench = Bench()
    _ = bench.sow("2023-03-01", 24)
    _ = bench.sow("2024-03-01", 23)
    _ = bench.sow("2025-03-01", 2, pretreatment: "Untreated")
    expect bench.shown() == ("8% Untreated | Down 4 points Smoke since March 2023", "-4")
    latest = bench.sow("2026-03-01", 21)
    expect bench.shown() == ("84% Smoke | Down 8 points Smoke since March 2024", "-8")

    untreated = sowing_of(25, "Untreated", "2026-03-01")
    id = bench.ann.send(correction(latest, untreated, :counted(21)))
    expect bench.shown() == ("84% Untreated | Down 4 points Smoke since March 2023", "-4")
    bench.ann.send(Server.trials.count(seen_as(id, :counted(21)), 25))
    expect bench.shown() == ("100% Untreated | Up 92 points Untreated since March 2025", "92")
  })
}

test "a rise in the last result hides no fall in another pretreatment, until it beats the best"
    with scenarios, test_tabs {
  play(() => {
    bench = Bench()
    _ = bench.sow("2024-03-01", 23)
    _ = bench.sow("2025-03-01", 10, pretreatment: "Heat")
    _ = bench.sow("2026-03-01", 20)
    heat = bench.sow("2026-03-01", 19, pretreatment: "Heat")
    expect bench.shown() == ("80% Smoke | Down 12 points Smoke since March 2024", "-12")
    bench.ann.send(Server.trials.count(seen_as(heat, :counted(19)), 20))
    expect bench.shown() == ("80% Smoke | Down 12 points Smoke since March 2024", "-12")
    bench.ann.send(Server.trials.count(seen_as(heat, :counted(20)), 21))
    expect bench.shown() == ("84% Heat | Down 12 points Smoke since March 2024", "-12")
    bench.ann.send(Server.trials.count(seen_as(heat, :counted(21)), 24))
    expect bench.shown() == ("96% Heat | Up 56 points Heat since March 2025", "56")
  })
}

// A test of 25 seeds on 1 March: its pretreatment, its year and how many sprouted.
type Yearly = (Pretreatment, Int, SeedCount)

fn every_order(tests: [Yearly]) -> List<List<Yearly>> {
  if tests.is_empty() { return [[]] }
  tests.flat_map(first => every_order(tests.filter(it => it != first)).map(rest => [first] + rest))
}

// Enters a batch for each order of these tests. Returns their change in the list and in the
// spreadsheet, which has to be the same for all.
fn change_after(tests: [Yearly]) -> (Text, Text) {
  (curator, orders) = (signed_in("admin"), every_order(tests))
  for i, order in orders {
    id = enter(Details { ..tested_by_25, number: BatchNumber.of("B-{i}") else never }, 1_000)
    for (pretreatment, year, sprouted) in order {
      _ = curator.send(Server.trials.sow(id, sowing_of(25, pretreatment, "{year}-03-01"), sprouted))
    }
  }

  (listed, sheet) =
    (curator.open_tab("/batches").texts(css("tbody td:nth-child(5)")), changes(curator))
  expect listed == List.filled(orders.size, listed[0])
    and sheet == List.filled(orders.size, sheet[0])
  (listed[0], sheet[0])
}

test "a control that's sown on the same days doesn't hide a fall" with scenarios, test_tabs {
  play(() => {
    expect change_after([
      ("Smoke", 2025, 23), ("Untreated", 2025, 3), ("Smoke", 2026, 3), ("Untreated", 2026, 4),
    ]) == ("Down 80 points Smoke since March 2025", "-80")
    expect signed_in("admin").open_tab("/batches").texts(css("tbody td:nth-child(4)"))
      == List.filled(24, Text("16% Untreated"))
  })
}

test "a later try of another pretreatment doesn't hide a fall" with scenarios, test_tabs {
  play(() => {
    expect change_after([("Smoke", 2024, 24), ("Smoke", 2025, 17), ("Untreated", 2026, 3)])
      == ("Down 28 points Smoke since March 2024", "-28")
  })
}

test "of two pretreatments that share the last result, the lower step is the change"
    with scenarios, test_tabs {
  play(() => {
    expect change_after([
      ("Smoke", 2025, 24), ("Heat", 2025, 13), ("Smoke", 2026, 19), ("Heat", 2026, 19),
    ]) == ("Down 20 points Smoke since March 2025", "-20")
  })
}

test "an old best result doesn't hide a fall in the last" with scenarios, test_tabs {
  play(() => {
    expect change_after([
      ("Heat", 2023, 24), ("Heat", 2024, 24), ("Smoke", 2025, 22), ("Smoke", 2026, 10),
    ]) == ("Down 48 points Smoke since March 2025", "-48")
  })
}

test "a fall in a pretreatment that has neither the best result nor the last isn't the change"
    with scenarios, test_tabs {
  play(() => {
    expect change_after([
      ("Smoke", 2025, 23), ("Untreated", 2025, 5), ("Smoke", 2026, 23), ("Untreated", 2026, 3),
    ]) == ("No change Smoke since March 2025", "0")
  })
}

test "one result for each pretreatment is no change at all" with scenarios, test_tabs {
  play(() => {
    expect change_after([("Smoke", 2025, 24), ("Untreated", 2026, 3)]) == ("–", "")
  })
}

test "sorting puts the biggest fall first, and a dash last" with scenarios, test_tabs {
  play(() => {
    curator = signed_in("admin")
    _ = enter(Details { ..tested_by_25, number: "F" })
    latest: List<(BatchNumber, SeedCount)> = [("A", 22), ("B", 19), ("C", 25), ("D", 17), ("E", 20)]
    for (number, sprouted) in latest {
      id = enter(Details { ..tested_by_25, number }, 1_000)
      _ = curator.send(Server.trials.sow(id, sowing_of(25, on: "2025-03-01"), 20))
      _ = curator.send(Server.trials.sow(id, sowing_of(25, on: "2026-03-01"), sprouted))
    }

    expect changes(curator) == ["", "8", "-4", "20", "-12", "0"]
    (tab, numbers) = (curator.open_tab("/batches"), css("tbody td:nth-child(2) .two-lines > span"))
    tab.click(css("th button", text: "Change"))
    expect tab.texts(numbers) == ["D", "B", "E", "A", "C", "F"]
    tab.click(css("th button", text: "Change"))
    expect tab.texts(numbers) == ["C", "A", "E", "B", "D", "F"]
  })
}

test "the guide says what a change is between" with scenarios, test_tabs {
  play(() => {
    tab = signed_in("admin").open_tab("/guide")
    expect tab.screen().contains("one pretreatment's latest result less its own one before")
  })
}
