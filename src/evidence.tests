// Which tests are trusted, as a volunteer sees it on a batch's screen.
import test_tabs { css }
import server/scenarios
import ./garden { enter, sowing_of, tested_by_25 }
import ./main { play }
import ./people { invited }
import ./trials

with scenarios, test_tabs

test "one seed is no evidence, until its replicates bring it to ten" {
  play(() => {
    (paw, (ann, _)) = (enter(tested_by_25, 1_000), invited("ann"))
    _ = ann.send(Server.trials.sow(paw, sowing_of(1, on: "2024-03-01"), 1))
    _ = ann.send(Server.trials.sow(paw, sowing_of(100, on: "2026-03-01"), 70))
    tab = ann.open_tab("/batches/{paw}")
    expect tab.texts(css(".warnings p")) == [] and tab.texts(css(".declines li")) == []
    expect tab.count(css(".chart .dot")) == 1
    expect tab.texts(css(".schedule p"))[..2]
      == ["1 Mar 2027 Due today", "It's tested every 12 months."]
    expect tab.is_visible("899 stored")

    _ = ann.send(Server.trials.sow(paw, sowing_of(9, on: "2024-03-01"), 8))
    tab.reload()
    expect tab.texts(css(".declines li"))
      == ["Smoke: 90% in March 2024, down to 70% in March 2026."]
    expect tab.texts(css(".warnings p")) == [] and tab.count(css(".chart .dot")) == 2
    expect tab.is_visible("It's tested every 6 months, down from 12 because it has declined.")
    expect tab.is_visible("1 Sept 2026")
  })
}
