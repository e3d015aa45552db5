// What the scenes share. A scene starts on Monday 1 March 2027, just after 5 pm in Perth.
import calls { Edit, Seen }
import test_tabs { BrowserTab, css }
import time
import server/scenarios { TestClient }
import ../share/stock { SeedCount, SomeSeeds }
import ./account { signed_in }
import ./batch_record
import ./batches
import ./people { invited }
import ./records { BatchNumber, Details, Label, Months, Outcome, Pretreatment, Sowing, Species }
import ./spreadsheets
import ./trials { Progress }

pub fn day(text: Str) -> time.Date { time.Date.parse(text) else panic("that isn't a date") }

pub const kangaroo_paw = Details {
  number: "KP-1",
  species: "Anigozanthos manglesii",
  common_name: "Red and green kangaroo paw",
  collected_on: day("2020-01-15"),
  shelf: "Fridge A",
  interval_months: 12,
  test_size: 20,
  reserve: 100,
}

pub const tested_by_25 = Details { ..kangaroo_paw, test_size: 25 }

pub fn sowing_of(
  seeds: SomeSeeds,
  pretreatment: Pretreatment = "Smoke",
  on: Str = "2027-03-01",
) -> Sowing {
  Sowing { seeds, pretreatment, sown_on: day(on) }
}

// Has the curator enter a batch, and returns its id.
pub fn enter(details: Details = kangaroo_paw, received: SomeSeeds = 200) -> Text {
  signed_in("admin").send(Server.batches.add(details, received))
}

// The seeds received, stored and tested.
pub fn counts(client: TestClient, batch_id: Str) -> (Int, Int, Int) {
  stock = client.send(Server.batch_record.get(batch_id)).stock
  (stock.received, stock.stored, stock.tested)
}

// Whether the server accepts this call. A refusal mustn't be an error of the server's own.
pub fn accepts<T: Owned>(client: TestClient, call: calls.ExportCall<T>) -> Bool {
  status = client.post_call(call).status()
  expect status < 500
  status < 300
}

// The batch's tests, newest first.
pub fn tests_of(client: TestClient, batch_id: Str) -> List<Text> {
  client.send(Server.batch_record.get(batch_id)).trials.map(it => {
    "{it.sown_by}: {it.sowing.seeds} {it.sowing.pretreatment}, {it.progress.outcome.name}"
  })
}

// A test as someone saw it when they chose to change it.
pub fn seen_as(id: Str, outcome: Outcome) -> Seen<Progress> { Seen.of(Progress { id, outcome }) }

pub fn correction(id: Str, sowing: Sowing, outcome: Outcome = :growing) -> calls.ExportCall<Text> {
  Server.trials.correct(seen_as(id, outcome), sowing, "A slip")
}

// Saves a count of the packet, from a form that has just been opened.
pub fn recount(curator: TestClient, id: Str, stored: SeedCount) {
  seen = Seen.of(curator.send(Server.batch_record.get(id)).stock)
  curator.send(Server.batches.recount(id, seen, stored, "Stocktake"))
}

// The last column of the tests spreadsheet.
pub fn judged_as(client: TestClient) -> List<Text> {
  last_column(client.send(Server.spreadsheets.tests()))
}

// The last column of the batches spreadsheet.
pub fn changes(client: TestClient) -> List<Text> {
  last_column(client.send(Server.spreadsheets.batches()))
}

fn last_column(sheet: Str) -> List<Text> {
  lines_of(sheet)[1..].map(line => Text(line.cut_last(',').1 else panic("it has columns")))
}

// A spreadsheet's heading and rows, without their quotes.
pub fn lines_of(sheet: Str) -> List<Text> {
  sheet.replace("\"", "").lines().map(line => Text(line.trim()))
}

// The cells of each row of the screen's table.
pub fn rows(tab: BrowserTab) -> List<Text> {
  List.filled_by(
    tab.count(css("tbody tr")),
    i => tab.texts(css("tbody tr:nth-child({i + 1}) td")).join(" | "),
  )
}

// ## One batch

// A batch, and the volunteer who tests it. Unless it's given other details, it's tested every 12
// months, 25 seeds at a time, and keeps 100.
pub data Bench { id: Text, ann: TestClient }

pub fn Bench.new(details: Details = tested_by_25, received: SomeSeeds = 1_000) -> Bench {
  Bench { id: enter(details, received), ann: invited("ann").0 }
}

// Has Ann record a test, and returns its id.
pub fn Bench.sow(
  self,
  on: Str,
  sprouted: SeedCount?,
  of: SomeSeeds = 25,
  pretreatment: Pretreatment = "Smoke",
) -> Text {
  @ann.send(Server.trials.sow(@id, sowing_of(of, pretreatment, on), sprouted))
}

// Has the curator edit its details.
pub fn Bench.amend(self, make_edit: fn(edit Details)) {
  curator = signed_in("admin")
  was = curator.send(Server.batches.details(@id))
  var wanted = copy was
  make_edit(edit wanted)
  _ = curator.send(Server.batches.update(@id, Edit.of(was, wanted)))
}

// Its condition and warnings, its interval and the day that it's due.
pub fn Bench.summary(self) -> Text {
  batch = @ann.send(Server.batch_record.get(@id))
  words = [Text(batch.condition.name)] + batch.outlook.warnings.map(it => Text(it.name))
  due = if batch.outlook.due_on is some(due_on) { "due {due_on}" } else { "not due" }
  "{words.join(" ")}, {batch.outlook.interval_months} months, {due}"
}

// The falls in its results, and then those that have it called fading.
pub fn Bench.falls(self) -> List<Text> {
  outlook = @ann.send(Server.batch_record.get(@id)).outlook
  outlook.series.flat_map(it => it.findings).filter_map(finding => {
    fall = try finding.fall()
    "{finding.name} {fall.from.percent()} to {fall.to.percent()}"
  })
    + outlook.warnings.filter_map(warning => {
      :fading(fall) = warning else return none
      "fading {fall.from.percent()} to {fall.to.percent()}"
    })
}

// ## A whole garden

// The ids of a garden's batches, each of which is in a different state.
pub data Garden { paw: Text, banksia: Text, grevillea: Text, wattle: Text, everlasting: Text }

pub fn plant_garden() -> Garden {
  garden = Garden {
    paw: enter(kangaroo_paw, 720),
    banksia: enter(named("BM-4", "Banksia menziesii", "Firewood banksia", 24), 1_410),
    grevillea: enter(named("GT-2", "Grevillea thelemanniana", "Spider net grevillea", 12), 170),
    wattle: enter(named("AP-7", "Acacia pulchella", "Prickly Moses", 36), 900),
    everlasting: enter(named("RC-3", "Rhodanthe chlorocephala", "Pink everlasting", 12), 5_000),
  }

  (ann, _) = invited("ann")
  tests: List<(Text, Text, Pretreatment, SomeSeeds, SeedCount?)> = [
    // The kangaroo paw has declined twice, and is fading and overdue.
    (garden.paw, "2022-03-10", "Smoke", 100, 90),
    (garden.paw, "2022-03-10", "Untreated", 20, 4),
    (garden.paw, "2023-03-12", "Smoke", 100, 85),
    (garden.paw, "2024-04-02", "Smoke", 100, 75),
    (garden.paw, "2025-05-20", "Untreated", 20, 3),
    (garden.paw, "2026-10-15", "Smoke", 100, 60),
    // The banksia has declined once, and is due next month.
    (garden.banksia, "2024-04-01", "Untreated", 100, 95),
    (garden.banksia, "2026-04-01", "Untreated", 100, 85),
    // The grevillea is running out, and has a dish that's ready to count.
    (garden.grevillea, "2026-01-20", "Heat and smoke", 20, 14),
    (garden.grevillea, "2027-01-25", "Heat and smoke", 20, none),
    // The wattle did worse untreated, which is no decline and leaves it overdue. The everlasting
    // has never been tested.
    (garden.wattle, "2023-06-01", "Hot water", 20, 19),
    (garden.wattle, "2026-06-01", "Untreated", 20, 2),
  ]
  for (batch_id, on, pretreatment, seeds, sprouted) in tests {
    _ = ann.send(Server.trials.sow(batch_id, sowing_of(seeds, pretreatment, on), sprouted))
  }

  garden
}

fn named(
  number: BatchNumber,
  species: Species,
  common_name: Label,
  interval_months: Months,
) -> Details {
  Details { ..kangaroo_paw, number, species, common_name, interval_months }
}
