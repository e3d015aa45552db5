import test_tabs { BrowserTab }
import server/scenarios
import ./account { signed_in }
import ./garden { enter, judged_as, kangaroo_paw, lines_of, seen_as, sowing_of }
import ./main { play }
import ./people { invited }
import ./records { BatchNumber, Details, Sowing }
import ./trials

// The rows of the file that this item of the menu gives, without their heading.
fn downloaded(tab: BrowserTab, item: Str) -> List<Text> {
  tab.click("Download")
  tab.click(item)
  file = tab.downloads().last() else panic("nothing was downloaded")
  lines_of(file.text())[1..]
}

test "the spreadsheets agree with the ledger, and a note can't run as a formula"
    with scenarios, test_tabs {
  play(() => {
    (paw, (ann, _)) = (enter(), invited("ann"))
    _ = ann.send(Server.trials.sow(paw, Sowing { ..sowing_of(25), note: "=SUM(A1)" }))
    _ = ann.send(Server.trials.sow(paw, sowing_of(20, "Heat", "2025-02-01"), 0))
    id = ann.send(Server.trials.sow(paw, sowing_of(30, on: "2026-02-01")))
    ann.send(Server.trials.strike_out(seen_as(id, :growing), "Oops"))

    tab = ann.open_tab("/batches")
    expect downloaded(tab, "All batches, as CSV") == [
      "'KP-1,Anigozanthos manglesii,Red and green kangaroo paw,Fridge A,2020-01-15,200,155,45,100,in use,",
    ]
    expect downloaded(tab, "All tests, as CSV") == [
      "'KP-1,Anigozanthos manglesii,2025-02-01,Heat,20,0,counted,ann,,",
      "'KP-1,Anigozanthos manglesii,2026-02-01,Smoke,0,,struck out,ann,,",
      "'KP-1,Anigozanthos manglesii,2027-03-01,Smoke,25,,growing,ann,'=SUM(A1),",
    ]
  })
}

// A spreadsheet would take the first two for dates, and drop the zeros of the third.
test "a batch's number, its shelf and a note are marked as text" with scenarios, test_tabs {
  play(() => {
    rush = enter(Details { ..kangaroo_paw, number: "JUN-2", shelf: "3-4" })
    (ann, _) = invited("ann")
    _ = ann.send(Server.trials.sow(rush, Sowing { ..sowing_of(25), note: "007" }))

    tab = ann.open_tab("/batches")
    expect downloaded(tab, "All batches, as CSV") == [
      "'JUN-2,Anigozanthos manglesii,Red and green kangaroo paw,'3-4,2020-01-15,200,175,25,100,in use,",
    ]
    expect downloaded(tab, "All tests, as CSV")
      == ["'JUN-2,Anigozanthos manglesii,2027-03-01,Smoke,25,,growing,ann,'007,"]
  })
}

test "a batch's number has a ' only if it has a digit and isn't a plain whole number"
    with scenarios {
  play(() => {
    numbers: List<BatchNumber> = ["1234", "007", "1e5", "2027-001", "KP"]
    for number in numbers { _ = enter(Details { ..kangaroo_paw, number }) }
    sheet = lines_of(signed_in("admin").send(Server.spreadsheets.batches()))
    expect sheet[1..].map(line => Text(line.cut(',').0))
      == ["1234", "'007", "'1e5", "'2027-001", "KP"]
  })
}

test "the batches end with their change, which is a plain number" with scenarios {
  play(() => {
    (paw, (ann, _)) = (enter(), invited("ann"))
    _ = ann.send(Server.trials.sow(paw, sowing_of(25, on: "2025-03-01"), 22))
    _ = ann.send(Server.trials.sow(paw, sowing_of(25, on: "2026-03-01"), 19))
    [heading, row] =
      lines_of(ann.send(Server.spreadsheets.batches()))[..] else panic("there's one batch")
    expect heading.ends_with(",Reserve,Standing,Change")
    expect row.ends_with(",100,in use,-12")
  })
}

test "the last column says how each counted test was judged" with scenarios {
  play(() => {
    (paw, (ann, _)) = (enter(kangaroo_paw, 1_000), invited("ann"))
    for i, sprouted in [23, 17, 21, 22] {
      _ = ann.send(Server.trials.sow(paw, sowing_of(25, on: "{2021 + i}-03-01"), sprouted))
    }

    _ = ann.send(Server.trials.sow(paw, sowing_of(25, on: "2025-03-01"), 19))
    _ = ann.send(Server.trials.sow(paw, sowing_of(25, on: "2025-03-01")))
    _ = ann.send(Server.trials.sow(paw, sowing_of(9, "Heat", "2025-03-01"), 9))
    _ = ann.send(Server.trials.sow(paw, sowing_of(5, on: "2026-03-01"), 5))
    _ = ann.send(Server.trials.sow(paw, sowing_of(20, on: "2026-03-01"), 10))
    _ = ann.send(Server.trials.sow(paw, sowing_of(5, on: "2026-06-01")))
    expect judged_as(ann)
      == ["", "lifted decline", "", "", "dip", "", "too few", "decline", "decline", ""]
    expect lines_of(ann.send(Server.spreadsheets.tests()))[0].ends_with(",Note,Judged as")
  })
}
