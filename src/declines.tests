// Dips, declines and recoveries, on the server and the page. share/viability.tests tries the rules
// themselves.
import test_tabs { css }
import server/scenarios
import ./garden { Bench, seen_as }
import ./main { play }
import ./people { invited }
import ./trials

with scenarios

test "one seed fewer turns a dip into a decline" {
  play(() => {
    bench = Bench()
    _ = bench.sow("2025-03-01", 90, of: 100)
    second = bench.sow("2026-03-01", 80, of: 100)
    expect bench.falls() == ["dip 90 to 80"]
    bench.ann.send(Server.trials.count(seen_as(second, :counted(80)), 79))
    expect bench.falls() == ["decline 90 to 79"]
    expect bench.summary() == "declined, 6 months, due 2026-09-01"
  })
}

test "a fall of ten points is a decline in the largest of batches" {
  play(() => {
    bench = Bench(received: 1_000_000_000)
    _ = bench.sow("2025-03-01", 360_000_000, of: 400_000_000)
    _ = bench.sow("2026-03-01", 320_000_000, of: 400_000_000)
    expect bench.falls() == ["decline 90 to 80"]
    expect bench.summary() == "declined, 6 months, due 2026-09-01"
  })
}

test "a lucky ten of ten doesn't hide a clear fall from a lower result" with test_tabs {
  play(() => {
    bench = Bench()
    _ = bench.sow("2024-03-01", 10, of: 10)
    _ = bench.sow("2025-03-01", 190, of: 200)
    _ = bench.sow("2026-03-01", 168, of: 200)
    expect bench.summary() == "declined, 6 months, due 2026-09-01"
    expect bench.ann.open_tab("/batches/{bench.id}").texts(css(".declines li"))
      == ["Smoke: 95% in March 2025, down to 84% in March 2026."]
  })
}

test "a decline is lifted by two good results, and a fresh fall halves the interval only once" {
  play(() => {
    bench = Bench()
    _ = bench.sow("2022-03-01", 23)
    _ = bench.sow("2023-03-01", 17)
    expect bench.falls() == ["decline 92 to 68", "fading 92 to 68"]

    _ = bench.sow("2024-03-01", 21)
    expect bench.falls() == ["decline 92 to 68"]
    expect bench.summary() == "declined, 6 months, due 2024-09-01"

    _ = bench.sow("2025-03-01", 22)
    expect bench.falls() == ["lifted_decline 92 to 68"]
    expect bench.summary() == "steady, 12 months, due 2026-03-01"

    _ = bench.sow("2026-03-01", 15)
    expect bench.falls() == ["lifted_decline 92 to 68", "decline 88 to 60", "fading 92 to 60"]
    expect bench.summary() == "collect_again fading, 6 months, due 2026-09-01"
  })
}

test "the chart and the table tell dips, declines and lifted declines apart" with test_tabs {
  play(() => {
    bench = Bench()
    for i, sprouted in [23, 17, 21, 22, 19] { _ = bench.sow("{2021 + i}-03-01", sprouted) }
    _ = bench.sow("2026-03-01", 5, of: 5)
    _ = bench.sow("2026-03-01", 10, of: 20)
    _ = bench.sow("2026-03-01", none)
    _ = bench.sow("2026-03-01", 5, pretreatment: "Heat")
    tab = bench.ann.open_tab("/batches/{bench.id}")
    expect tab.texts(css("tbody td:nth-child(4)")) == [
      "20% 5 sprouted",
      "Growing",
      "50% 10 sprouted Decline: 88% to 60%",
      "100% 5 sprouted Decline: 88% to 60%",
      "76% 19 sprouted Dip: 88% to 76%",
      "88% 22 sprouted",
      "84% 21 sprouted",
      "68% 17 sprouted Lifted decline: 92% to 68%",
      "92% 23 sprouted",
    ]
    expect tab.texts(css(".declines li"))
      == ["Smoke: 88% in March 2024, down to 60% in March 2026."]

    // A dip has a dashed ring, a decline a solid one, and a lifted decline a square.
    expect tab.texts(css(".chart li")) == ["Smoke", "Heat", "Dip", "Decline", "Lifted decline"]
    expect tab.attribute(css(".series circle.mark[stroke-dasharray]"), "cy") == "24%"
    expect tab.attribute(css(".series circle.mark:not([stroke-dasharray])"), "cy") == "40%"
    expect tab.attribute(css(".series rect.mark"), "y") == "32%"
    expect tab.attribute(css(".lifted + .dot"), "data-tip")
      == "Smoke, 1 Mar 2022: 17 of 25 sprouted. Lifted decline: 92% to 68%"
  })
}

test "the guide explains dips, checks, declines and lifting" with test_tabs {
  play(() => {
    tab = invited("ann").0.open_tab("/guide")
    expect tab.texts(css(".falls strong")) == [
      "A dip may only be bad luck.",
      "A check repeats a doubtful test.",
      "A decline halves the interval,",
      "A decline is lifted",
    ]
    expect tab.has_text(css(".falls"), "a fall of 10 points or more is only a dip")
    expect tab.has_text(css(".falls"), "it's due again within 3 months")
  })
}
