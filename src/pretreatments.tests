import test_tabs { css }
import server/scenarios
import ./account { signed_in }
import ./garden { enter, rows }
import ./main { play }
import ./people { invited }

with scenarios, test_tabs

test "a curator adds a pretreatment, once, and a volunteer can then choose it" {
  play(() => {
    (paw, (ann, _)) = (enter(), invited("ann"))
    office = signed_in("admin").open_tab("/guide")
    office.type("Another pretreatment", " SMOKE")
    office.click("Add to the list")
    expect office.is_visible("Smoke is already on the list.")
    office.type("Another pretreatment", "Cold, 6 weeks")
    office.click("Add to the list")
    expect office.texts(css(".pretreatments li"))[6..] == ["Gibberellic acid", "Cold, 6 weeks"]

    bench = ann.open_tab("/batches/{paw}")
    bench.click("Record a test")
    expect bench.value(css("dialog select")) == "Untreated"
    bench.type(css("dialog select"), "Cold, 6 weeks")
    bench.click("Save test")
    expect rows(bench)[0].contains("| Cold, 6 weeks |")
  })
}

test "a second space doesn't make another pretreatment" {
  play(() => {
    expect signed_in("admin").send(Server.pretreatments.add("Hot  water")) fails e
      and e.message == "Hot water is already on the list."
  })
}

test "a volunteer reads the guide, but can't add a pretreatment" {
  play(() => {
    (ann, _) = invited("ann")
    tab = ann.open_tab("/guide")
    expect tab.has_text(css("main"), "10 points or more") and not tab.is_visible("Add to the list")
    expect ann.send(Server.pretreatments.add("Acid")) fails e and e.kind is :forbidden
  })
}
