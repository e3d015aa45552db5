import calls { Edit }
import test_tabs { BrowserTab, css }
import server/scenarios { wait }
import ./account { signed_in }
import ./batches
import ./garden { correction, enter, kangaroo_paw, seen_as, sowing_of }
import ./main { play }
import ./people { invited }
import ./records { Details, Sowing }
import ./trials

with scenarios, test_tabs

// The lines of the history on a batch's screen, newest first.
pub fn history_on(tab: BrowserTab) -> List<Text> {
  tab.click("History")
  tab.texts(css(".history li"))
}

test "the history keeps each result that a test has had, and the seeds left after each step" {
  play(() => {
    (paw, (ann, _)) = (enter(), invited("ann"))
    _ = enter(Details { ..kangaroo_paw, number: "KP-2" })
    id = ann.send(Server.trials.sow(paw, sowing_of(20, on: "2027-02-01"), 8))
    ann.send(Server.trials.count(seen_as(id, :counted(8)), 18))
    ann.send(Server.trials.strike_out(seen_as(id, :counted(18)), "Wrong packet"))

    expect history_on(invited("bo").0.open_tab("/batches/{paw}")) == [
      "ann struck out the test of 1 Feb 2027 (Smoke): Wrong packet 1 Mar 2027 200 stored",
      "ann counted 18 of 20 in the test of 1 Feb 2027 (Smoke). 1 Mar 2027 180 stored",
      "ann counted 8 of 20 in the test of 1 Feb 2027 (Smoke). 1 Mar 2027 180 stored",
      "ann drew 20 seeds for the test of 1 Feb 2027 (Smoke). 1 Mar 2027 180 stored",
      "Curator entered the batch. 1 Mar 2027 200 stored",
    ]
  })
}

test "the history says what a correction changed and why, but doesn't copy the note" {
  play(() => {
    (paw, (ann, _)) = (enter(), invited("ann"))
    first =
      ann.send(Server.trials.sow(paw, Sowing { ..sowing_of(20, "Heat"), note: "A long story" }))
    second = ann.send(correction(first, Sowing { ..sowing_of(20), note: "A long story" }))
    rewritten = Sowing { ..sowing_of(25, on: "2027-02-01"), note: "Another long story" }
    _ = signed_in("admin").send(correction(second, rewritten))

    expect history_on(ann.open_tab("/batches/{paw}"))[..3] == [
      "Curator corrected the test of 1 Mar 2027 (Smoke), changing the seeds from 20 to 25, the day from 1 Mar 2027 to 1 Feb 2027 and the note: A slip 1 Mar 2027 175 stored",
      "ann corrected the test of 1 Mar 2027 (Heat), changing the pretreatment from Heat to Smoke: A slip 1 Mar 2027 180 stored",
      "ann drew 20 seeds for the test of 1 Mar 2027 (Heat). 1 Mar 2027 180 stored",
    ]
    expect not ann.post_call(Server.history.of_batch(paw)).contains("long story")
  })
}

test "a volunteer learns that the notes were changed, but not what a curator took out of them" {
  play(() => {
    careless = Details { ..kangaroo_paw, notes: "From behind the quarry" }
    (paw, (ann, _)) = (enter(careless), invited("ann"))
    _ = signed_in("admin").send(Server.batches.update(paw, Edit.of(careless, kangaroo_paw)))

    expect history_on(ann.open_tab("/batches/{paw}"))[0].starts_with("Curator changed the notes.")
    expect not ann.post_call(Server.history.of_batch(paw)).contains("quarry")
  })
}

test "a test's note isn't copied into the history, however often its result is corrected" {
  play(() => {
    (paw, (ann, _)) = (enter(), invited("ann"))
    id = ann.send(
      Server.trials.sow(paw, Sowing { ..sowing_of(20, on: "2027-02-01"), note: "A long story" }, 8)
    )
    ann.send(Server.trials.count(seen_as(id, :counted(8)), 9))
    expect not ann.post_call(Server.history.of_batch(paw)).contains("A long story")
  })
}

test "a volunteer can type in a thousand old tests in a day, and then has to wait for the next" {
  set_time_limit(5m)
  play(() => {
    (paw, (ann, _), (bo, _)) = (enter(received: 50_000), invited("ann"), invited("bo"))
    with_result = Server.trials.sow(paw, sowing_of(20, on: "2027-02-01"), 18)
    for _ in 1..1_000 { _ = ann.send(with_result) }
    seen = seen_as(ann.send(with_result), :counted(18))

    expect ann.send(Server.trials.count(seen, 18)) fails e
      and e.message == "You've made as many entries as a volunteer can in one day."
    _ = bo.send(with_result)
    wait(7h)  // It's past midnight in Perth.
    ann.send(Server.trials.count(seen, 17))
  })
}
