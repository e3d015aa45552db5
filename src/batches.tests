import test_tabs { css }
import server/scenarios { anonymous, kill, start }
import ./account { signed_in }
import ./catalogue
import ./garden { day, enter, kangaroo_paw }
import ./main { play }
import ./people { invited }

with scenarios

test "a batch is entered once, even if it's sent again after the server is killed" {
  play(() => {
    curator = signed_in("admin")
    same_call = curator.with_header("idempotency-key", "k1")
    id = same_call.send(Server.batches.add(kangaroo_paw, 200))
    kill()
    start([])
    expect same_call.send(Server.batches.add(kangaroo_paw, 200)) == id
    expect curator.send(Server.catalogue.all()).batches.size == 1
  })
}

test "a batch needs a number of its own, and a day that has come" {
  play(() => {
    curator = signed_in("admin")
    _ = curator.send(Server.batches.add(kangaroo_paw, 200))
    twin = Details { ..kangaroo_paw, number: " kp-1" }
    expect curator.send(Server.batches.add(twin, 50)) fails e
      and e.message == "A batch of Anigozanthos manglesii already has that number."
    early = Details { ..kangaroo_paw, number: "KP-2", collected_on: day("2027-03-02") }
    expect curator.send(Server.batches.add(early, 50)) fails e
      and e.message == "That day hasn't come yet."
  })
}

test "a volunteer can't enter a batch, and a visitor can't list them" {
  play(() => {
    expect invited("ann").0.send(Server.batches.add(kangaroo_paw, 200)) fails e
      and e.kind is :forbidden
    expect anonymous().send(Server.catalogue.all()) fails e and e.kind is :signed_out
  })
}

test "a curator enters a batch, and a mistake is explained beside what was typed" with test_tabs {
  play(() => {
    _ = enter(Details { ..kangaroo_paw, number: "2027-001" })
    curator = signed_in("admin")
    tab = curator.open_tab("/batches")
    tab.click("Enter a batch")
    expect tab.value("Batch number") == "2027-002"
    tab.type("Species", "Hakea laurina")
    tab.type("Collected on", "2026-12-01")
    tab.type("Seeds received", "0")
    tab.type("Reserve", "50")
    tab.click("Save batch")
    expect tab.is_visible("Enter a whole number of seeds, 1 or more.")

    tab.type("Seeds received", "320")
    tab.type("Batch number", "2027-001")
    tab.click("Save batch")
    expect tab.texts(css(".field-error"))
      == ["A batch of Anigozanthos manglesii already has that number."]

    tab.type("Batch number", "HL-1")
    tab.click("Save batch")
    hakea = curator.send(Server.catalogue.all()).batches[1]
    expect (hakea.species, hakea.stored, hakea.spare) == ("Hakea laurina", 320, 270)
    expect tab.address() == "/batches/{hakea.id}"
  })
}
