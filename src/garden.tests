// What the scenes share. A scene starts on Monday 1 March 2027, just after 5 pm in Perth.
import time
import server/scenarios { TestClient }
import ../share/stock { SomeSeeds }
import ./account { signed_in }
import ./batches
import ./records { Details, Pretreatment, Sowing }

pub fn day(text: Str) -> time.Date { time.Date.parse(text) else panic("that isn't a date") }

pub const kangaroo_paw = Details {
  number: "KP-1",
  species: "Anigozanthos manglesii",
  common_name: "Red and green kangaroo paw",
  collected_on: day("2020-01-15"),
  interval_months: 12,
  test_size: 20,
  reserve: 100,
}

pub fn sowing_of(
  seeds: SomeSeeds,
  pretreatment: Pretreatment = "Smoke",
  on: Str = "2027-03-01",
) -> Sowing {
  Sowing { seeds, pretreatment, sown_on: day(on) }
}

// Has the curator enter a batch, and returns its id.
pub fn enter(details: Details = kangaroo_paw, received: SomeSeeds = 200) -> Text {
  signed_in("admin").send(Server.batches.add(details, received))
}

// The seeds received, stored and tested.
pub fn counts(client: TestClient, batch_id: Str) -> (Int, Int, Int) {
  batch =
    client.send(Server.batches.list()).first_where(it => it.id == batch_id) else panic("not listed")
  (batch.stock.received, batch.stock.stored, batch.stock.tested)
}
