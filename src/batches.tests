import test_tabs { css }
import server/scenarios { TestClient, anonymous, kill, start }
import ./account { signed_in }
import ./catalogue
import ./garden { day, enter, kangaroo_paw, lines_of, plant_garden, seen_as, sowing_of }
import ./history { history_on }
import ./main { play }
import ./people { invited }
import ./spreadsheets
import ./trials

with scenarios

test "a batch is entered once, even if it's sent again after the server is killed" {
  play(() => {
    curator = signed_in("admin")
    same_call = curator.with_header("idempotency-key", "k1")
    id = same_call.send(Server.batches.add(kangaroo_paw, 200))
    kill()
    start([])
    expect same_call.send(Server.batches.add(kangaroo_paw, 200)) == id
    expect curator.send(Server.catalogue.all()).batches.size == 1
  })
}

test "a batch needs a number of its own, and a day that has come" {
  play(() => {
    curator = signed_in("admin")
    _ = curator.send(Server.batches.add(kangaroo_paw, 200))
    twin = Details { ..kangaroo_paw, number: " kp-1" }
    expect curator.send(Server.batches.add(twin, 50)) fails e
      and e.message == "A batch of Anigozanthos manglesii already has that number."
    early = Details { ..kangaroo_paw, number: "KP-2", collected_on: day("2027-03-02") }
    expect curator.send(Server.batches.add(early, 50)) fails e
      and e.message == "That day hasn't come yet."
  })
}

test "a volunteer can't enter a batch, and a visitor can't list them" {
  play(() => {
    expect invited("ann").0.send(Server.batches.add(kangaroo_paw, 200)) fails e
      and e.kind is :forbidden
    expect anonymous().send(Server.catalogue.all()) fails e and e.kind is :signed_out
  })
}

test "a curator enters a batch, and a mistake is explained beside what was typed" with test_tabs {
  play(() => {
    _ = enter(Details { ..kangaroo_paw, number: "2027-001" })
    curator = signed_in("admin")
    tab = curator.open_tab("/batches")
    tab.click("Enter a batch")
    expect tab.value("Batch number") == "2027-002"
    tab.type("Species", "Hakea laurina")
    tab.type("Collected on", "2026-12-01")
    tab.type("Seeds received", "0")
    tab.type("Reserve", "50")
    tab.click("Save batch")
    expect tab.is_visible("Enter a whole number of seeds, 1 or more.")

    tab.type("Seeds received", "320")
    tab.type("Batch number", "2027-001")
    tab.click("Save batch")
    expect tab.texts(css(".field-error"))
      == ["A batch of Anigozanthos manglesii already has that number."]

    tab.type("Batch number", "HL-1")
    tab.click("Save batch")
    hakea = curator.send(Server.catalogue.all()).batches[1]
    expect (hakea.species, hakea.stored, hakea.spare) == ("Hakea laurina", 320, 270)
    expect tab.address() == "/batches/{hakea.id}"
  })
}

test "a curator raises the reserve, which stops a test from a form that was already open"
    with test_tabs {
  play(() => {
    paw = enter()
    (office, bench) =
      (signed_in("admin").open_tab("/batches/{paw}"), invited("ann").0.open_tab("/batches/{paw}"))
    expect not bench.is_visible("Manage")
    bench.click("Record a test")

    office.click("Manage")
    office.click("Edit details")
    office.type("Reserve", "195")
    office.type("Shelf", "Freezer")
    office.click("Save changes")
    expect history_on(office)[0].starts_with(
      "Curator changed the shelf from “Fridge A” to “Freezer” and the reserve from 100 to 195."
    )

    bench.click("Save test")
    expect bench.has_text(css(".field-error"), "Only 5 seeds can be spared.")
  })
}

test "an edit can't take another's number, put the collection after a test, or undo a newer edit" {
  play(() => {
    (paw, curator) = (enter(), signed_in("admin"))
    _ = enter(Details { ..kangaroo_paw, number: "KP-2" })
    _ = curator.send(Server.trials.sow(paw, sowing_of(20, on: "2024-05-01")))
    expect curator.send(edit_to(paw, Details { ..kangaroo_paw, number: "kp-2" })) fails e
      and e.message.contains("already has that number")
    expect curator.send(edit_to(paw, Details {
      ..kangaroo_paw,
      collected_on: day("2024-05-02"),
    })) fails e and e.message == "Some of this seed had been sown before then."

    _ = curator.send(edit_to(paw, Details { ..kangaroo_paw, reserve: 150 }))
    expect curator.send(edit_to(paw, Details { ..kangaroo_paw, shelf: "B" })) fails e
      and e.code == "changed_elsewhere"
  })
}

fn edit_to(id: Text, wanted: Details) -> calls.ExportCall<Details> {
  Server.batches.update(id, Edit.of(kangaroo_paw, wanted))
}

test "a volunteer can't edit, recount or retire a batch" {
  play(() => {
    (paw, (ann, _)) = (enter(), invited("ann"))
    expect ann.send(edit_to(paw, Details { ..kangaroo_paw, reserve: 0 })) fails e
      and e.kind is :forbidden
    expect ann.send(Server.batches.set_retired(paw, Seen.of(:in_use), true)) fails e
      and e.kind is :forbidden
    expect ann.send(Server.batches.recount(paw, Seen.of(Stock(200)), 900, "More")) fails e
      and e.kind is :forbidden
  })
}

test "a fresh collection retires the batch that it replaces, and ends its warning" with test_tabs {
  play(() => {
    (paw, curator) = (plant_garden().paw, signed_in("admin"))
    tab = curator.open_tab("/batches/{paw}")
    tab.click("Enter its replacement")
    expect (tab.value("Species"), tab.value("Reserve")) == ("Anigozanthos manglesii", "100")
    tab.type("Collected on", "2027-01-20")
    tab.type("Seeds received", "600")
    tab.click("Save batch")
    expect tab.is_visible("600 stored") and tab.is_visible("It's tested every 12 months.")
    fresh = tab.address()

    tab.visit("/")
    expect tab.texts(css("#to-collect .species")) == ["Grevillea thelemanniana"]
    expect not tab.has_text(css("#due"), "KP-1") and tab.has_text(css("#due"), "2027-001")
    expect tab.is_visible("7,800") and tab.is_visible("of 5 batches")
    tab.visit("/batches/{paw}")
    expect tab.is_visible("Retired") and not tab.is_visible("Record a test")
    tab.click("See the batch that replaced it")
    expect tab.address() == fresh

    expect curator.send(
      Server.batches.add(Details { ..kangaroo_paw, number: "KP-3" }, 50, paw)
    ) fails e and e.message == "A fresh collection has already been entered for that batch."
  })
}

test "a retired batch takes no tests until it's brought back, but its dish is counted"
    with test_tabs {
  play(() => {
    (grevillea, (bo, _)) = (plant_garden().grevillea, invited("bo"))
    office = signed_in("admin").open_tab("/batches/{grevillea}")
    office.click("Manage")
    office.click("Retire batch")
    office.click("Retire")
    expect bo.send(Server.trials.sow(grevillea, sowing_of(5))) fails e
      and e.message == "This batch has been retired, so it takes no more tests."

    bench = bo.open_tab("/")
    bench.click("Enter result for GT-2, Heat and smoke")
    bench.type("Sprouted", "14")
    bench.click("Save result")
    expect bench.is_visible("Nothing is growing.")

    office.click("Manage")
    office.click("Bring back into use")
    expect office.is_visible("Collect this seed again")
    _ = bo.send(Server.trials.sow(grevillea, sowing_of(5)))
  })
}

// The Standing column of the batches spreadsheet.
fn standings(client: TestClient) -> List<Text> {
  lines_of(client.send(Server.spreadsheets.batches()))[1..].map(it => Text(it.split(',').list()[9]))
}

test "a batch that was replaced can be brought back beside its replacement, and then retired"
    with test_tabs {
  play(() => {
    (id, curator) = (enter(Details { ..kangaroo_paw, number: "OLD" }), signed_in("admin"))
    fresh = curator.send(Server.batches.add(Details { ..kangaroo_paw, number: "NEW" }, 200, id))
    expect standings(curator) == ["replaced", "in use"]
    curator.send(Server.batches.set_retired(id, Seen.of(Standing.replaced(fresh)), false))
    expect standings(curator) == ["in use", "in use"]
    curator.send(Server.batches.set_retired(id, Seen.of(Standing.in_use), true))
    expect standings(curator) == ["retired", "in use"]

    expect history_on(curator.open_tab("/batches/{id}")) == [
      "Curator retired the batch. 1 Mar 2027 200 stored",
      "Curator brought the batch back into use. 1 Mar 2027 200 stored",
      "Curator replaced the batch with a fresh collection, NEW. 1 Mar 2027 200 stored",
      "Curator entered the batch. 1 Mar 2027 200 stored",
    ]
  })
}

test "a test that's struck out doesn't hold back the day of collection" {
  play(() => {
    (paw, curator) = (enter(), signed_in("admin"))
    id = curator.send(Server.trials.sow(paw, sowing_of(20, on: "2021-05-01")))
    curator.send(Server.trials.strike_out(seen_as(id, :growing), "Wrong year"))
    _ = curator.send(edit_to(paw, Details { ..kangaroo_paw, collected_on: day("2024-01-15") }))
    expect curator.send(Server.batches.details(paw)).collected_on == day("2024-01-15")
  })
}

test "a batch whose number was saved with an invisible character can still be edited" {
  (details, today) = (Details { ..kangaroo_paw, number: "KP-1\u{2800}" }, day("2027-03-01"))
  var db = State {}
  db.batches.put("paw", Batch { details, stock: Stock(200), entered_on: today })
  check_details(db, "paw", Details { ..details, shelf: "Freezer" }, today)
  expect check_details(db, "paw", Details { ..details, number: "KP-2\u{2800}" }, today) fails e
    and e.message.contains("invisible")
}
