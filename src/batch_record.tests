import test_tabs { BrowserTab, css }
import server/scenarios
import ./garden { Bench, enter, kangaroo_paw, plant_garden, rows, sowing_of }
import ./main { play }
import ./people { invited }

with scenarios, test_tabs

test "a fading batch's screen gives its warning, its declines, its seeds and its tests" {
  play(() => {
    paw = plant_garden().paw
    tab = invited("bo").0.open_tab("/batches/{paw}")
    expect tab.texts(css(".warnings p"))
      == ["It's fading. Smoke: 90% in March 2022, down to 60% in October 2026."]
    expect tab.texts(css(".schedule p")) == [
      "15 Jan 2027 6 weeks overdue",
      "It's tested every 3 months, down from 12 because it has declined.",
      "The last test was sown on 15 Oct 2026.",
    ]
    expect tab.texts(css(".declines li")) == [
      "Smoke: 90% in March 2022, down to 75% in April 2024.",
      "Smoke: 75% in April 2024, down to 60% in October 2026.",
    ]
    expect tab.texts(css(".seeds p"))
      == ["280 stored + 440 tested = 720 received", "There's enough for 9 more tests of 20 seeds."]
    expect tab.texts(css(".seeds li")) == ["In reserve 100", "Spare 180", "Tested 440"]
    for (part, seeds) in [("reserve", 100), ("spare", 180), ("tested", 440)] {
      expect place_of(tab, ".seed-bar .{part}", ["style"]).contains("{seeds}")
    }

    expect tab.count(css("tbody tr")) == 6
    expect rows(tab)[0]
      .starts_with("15 Oct 2026 ann | Smoke | 100 | 60% 60 sprouted Decline: 75% to 60%")
    expect rows(tab)[1].starts_with("20 May 2025 ann | Untreated | 20 | 15% 3 sprouted")
  })
}

test "a batch that did worse with another pretreatment shows no decline" {
  play(() => {
    wattle = plant_garden().wattle
    tab = invited("bo").0.open_tab("/batches/{wattle}")
    expect tab.is_visible("No decline") and tab.is_visible("It's tested every 36 months.")
    expect tab.count(css(".warnings")) == 0 and tab.count(css(".declines")) == 0
  })
}

test "a batch that arrives short of its reserve can't be tested, and says why" {
  play(() => {
    tab = invited("bo").0.open_tab("/batches/{enter(kangaroo_paw, 60)}")
    expect tab.texts(css(".warnings p"))
      == ["It has run out. There isn't enough spare seed for a full test."]
    expect tab.is_visible("None can be sown")
    expect tab.texts(css(".seeds li")) == ["In reserve 60", "Spare 0", "Tested 0"]
    expect tab.is_visible("That's 40 seeds short of the reserve of 100.")
    expect tab.is_visible("This batch hasn't been tested yet.")
  })
}

test "the reply keeps the name that an open tab knows for who may correct a test" {
  play(() => {
    bench = Bench()
    _ = bench.sow("2027-03-01", none)
    expect bench.ann.post_call(Server.batch_record.get(bench.id)).contains(`"may_strike_out":true`)
  })
}

test "an address with no batch says so" {
  play(() => {
    expect invited("bo").0.open_tab("/batches/nothing").is_visible("There's no such batch.")
  })
}

fn place_of(tab: BrowserTab, shape: Str, attributes: [Str]) -> Text {
  attributes.map(name => tab.attribute(css(shape), name) else "missing").join(" ")
}

// The chart runs from 4% to 96% across, and here covers the 400 days from 25 January 2026 to today.
test "the chart joins only results with the same pretreatment, and rings a decline" {
  play(() => {
    (paw, (ann, _)) = (enter(kangaroo_paw, 500), invited("ann"))
    _ = ann.send(Server.trials.sow(paw, sowing_of(100, "Smoke", "2026-01-25"), 90))
    _ = ann.send(Server.trials.sow(paw, sowing_of(20, "Heat", "2026-05-05"), 5))
    _ = ann.send(Server.trials.sow(paw, sowing_of(100, "Smoke", "2026-08-13"), 70))
    tab = ann.open_tab("/batches/{paw}")

    expect place_of(tab, ".series line", ["x1", "y1", "x2", "y2"]) == "4.0% 10% 50.0% 30%"
    expect place_of(tab, ".series-1 .dot", ["cx", "cy"]) == "27.0% 75%"
    expect place_of(tab, ".series-1 .dot", ["data-tip"]) == "Heat, 5 May 2026: 5 of 20 sprouted"
    expect place_of(tab, ".series circle.decline", ["cx", "cy"]) == "50.0% 30%"
    expect place_of(tab, "line.due", ["x1"]) == "92.3%"  // 13 February is day 384.
    expect tab.texts(css(".series text")) == ["90%", "70%", "25%"]
    expect tab.texts(css(".x-label")) == ["Apr", "Jul", "Oct", "2027"]
    expect tab.texts(css(".chart li")) == ["Smoke", "Heat", "Decline"]
    expect tab.texts(css("li.series-1")) == ["Heat"]
  })
}
