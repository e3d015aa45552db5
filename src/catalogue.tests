import test_tabs { css }
import server/scenarios
import ./account { signed_in }
import ./garden { enter, plant_garden, rows, sowing_of, tested_by_25 }
import ./main { play }
import ./people { invited }
import ./pretreatments
import ./records { Details, Pretreatment }
import ./trials

with scenarios, test_tabs

test "the list shows each batch's condition, last result, change, seeds and next test" {
  play(() => {
    _ = plant_garden()
    tab = invited("bo").0.open_tab("/batches")
    expect rows(tab) == [
      "Acacia pulchella Prickly Moses | AP-7 Fridge A | No decline | 10% Untreated | – | 860 | 760 | 36 months | 1 June 2026 8 months overdue",
      "Anigozanthos manglesii Red and green kangaroo paw | KP-1 Fridge A | Collect again | 60% Smoke | Down 15 points Smoke since April 2024 | 280 | 180 | 3 months | 15 Jan 2027 6 weeks overdue",
      "Banksia menziesii Firewood banksia | BM-4 Fridge A | Has declined | 85% Untreated | Down 10 points Untreated since April 2024 | 1,210 | 1,110 | 12 months | 1 Apr 2027 In 4 weeks",
      "Grevillea thelemanniana Spider net grevillea | GT-2 Fridge A | Collect again | 70% Heat and smoke | – | 130 | 30 | 12 months | 25 Jan 2028 In 10 months",
      "Rhodanthe chlorocephala Pink everlasting | RC-3 Fridge A | No result yet | – | – | 5,000 | 4,900 | 12 months | 1 Mar 2027 Due today",
    ]
    expect not tab.is_visible("Enter a batch")
  })
}

test "a volunteer finds a batch by its common name, or by its condition" {
  play(() => {
    _ = plant_garden()
    tab = invited("bo").0.open_tab("/batches?search=kangaroo")
    expect tab.texts(css("tbody .species")) == ["Anigozanthos manglesii"]
    tab.visit("/batches?filter=condition:collect_again")
    expect tab.texts(css("tbody .species")) == ["Anigozanthos manglesii", "Grevillea thelemanniana"]
  })
}

test "needing a check comes after collecting again, and before a decline" {
  play(() => {
    (garden, (bo, _)) = (plant_garden(), invited("bo"))
    _ = bo.send(Server.trials.sow(garden.banksia, sowing_of(20, "Untreated", "2027-01-04"), 15))
    _ = bo.send(Server.trials.sow(garden.paw, sowing_of(20, "Smoke", "2027-01-04"), 10))
    _ = bo.send(Server.trials.sow(garden.wattle, sowing_of(100, "Hot water", "2026-01-05"), 95))
    _ = bo.send(Server.trials.sow(garden.wattle, sowing_of(100, "Hot water", "2027-01-06"), 80))
    tab = bo.open_tab("/batches?sort=condition")
    expect tab.texts(css("tbody .badge"))
      == ["Collect again", "Collect again", "Needs a check", "Has declined", "No result yet"]
    tab.visit("/batches?filter=condition:needs_check")
    expect tab.texts(css("tbody .species")) == ["Banksia menziesii"]

    // A batch that's to be collected again still has its check.
    tab.visit("/")
    expect tab.texts(css("#coming-up li small"))
      == ["KP-1 · Fridge A · Check: Smoke", "BM-4 · Fridge A · Check: Untreated"]
  })
}

test "an empty store says so" {
  play(() => {
    expect invited("bo").0.open_tab("/batches").is_visible("No batches have been entered yet.")
  })
}

test "the list fits a laptop and a phone, with long names and the widest change" {
  set_time_limit(2m)
  play(() => {
    _ = plant_garden()
    species = "Eucalyptus macrocarpa subsp. elachantha"
    id = enter(Details { ..tested_by_25, number: "2020-0147", species }, 1_250_000)
    curator = signed_in("admin")
    _ = curator.send(Server.trials.sow(id, sowing_of(25, "Heat and smoke", "2024-09-01"), 25))
    _ = curator.send(Server.trials.sow(id, sowing_of(25, "Heat and smoke", "2025-09-01"), 0))
    longest: Pretreatment = "Gibberellic acid, 500 ppm for 24 hours 2"
    other = enter(Details { ..tested_by_25, number: "2020-0148" }, 1_000)
    curator.send(Server.pretreatments.add(longest))
    _ = curator.send(Server.trials.sow(other, sowing_of(25, longest, "2024-03-01"), 25))
    _ = curator.send(Server.trials.sow(other, sowing_of(25, longest, "2025-03-01"), 20))
    tab = curator.open_tab("/batches")
    for width in [1440, 1280, 1200, 1024, 390, 320] {
      tab.resize(width, 800)
      expect tab.is_visible("Down 100 points") and tab.is_visible("since September 2024")
      expect tab.is_visible(css(".pretreatment", text: longest))
      expect not tab.overflows_horizontally(css("html, .batch-list"))
    }
  })
}
