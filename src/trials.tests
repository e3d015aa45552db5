import calls { Seen }
import tasks
import server/scenarios { anonymous, wait }
import ./account { signed_in }
import ./garden { counts, enter, sowing_of }
import ./main { play }
import ./people { invited }

with scenarios

test "a test may take every spare seed, and not one more" {
  play(() => {
    (paw, (ann, _)) = (enter(), invited("ann"))
    _ = ann.send(Server.trials.sow(paw, sowing_of(70)))
    expect ann.send(Server.trials.sow(paw, sowing_of(31))) fails e
      and e.message == "Only 30 seeds can be spared. The rest are kept for regrowing."
    expect counts(ann, paw) == (200, 130, 70)

    _ = ann.send(Server.trials.sow(paw, sowing_of(30)))
    expect ann.send(Server.trials.sow(paw, sowing_of(1))) fails e
      and e.message.starts_with("No seeds can be spared.")
    expect counts(ann, paw) == (200, 100, 100)
  })
}

test "five volunteers draw 30 of 100 spare seeds at once, and exactly three get them" {
  play(() => {
    simulate(only: [], () => {
      paw = enter()
      volunteers = ["ann", "bo", "cy", "di", "ed"].map(name => invited(name).0)
      replies =
        tasks.map_index(5, i => volunteers[i].post_call(Server.trials.sow(paw, sowing_of(30))))
      expect replies.count(reply => reply.status() == 200) == 3
      expect replies.count(reply => reply.contains("Only 10 seeds can be spared.")) == 2
      expect counts(volunteers[0], paw) == (200, 110, 90)
    })
  })
}

test "seeds are drawn once, even if the server crashes or its disk fails" {
  set_time_limit(2m)
  play(() => {
    (paw, (ann, _)) = (enter(), invited("ann"))
    same_call = ann.with_header("idempotency-key", "first-sowing")
    _ = simulate(() => same_call.post_call(Server.trials.sow(paw, sowing_of(20))))
    _ = same_call.send(Server.trials.sow(paw, sowing_of(20)))
    expect counts(ann, paw) == (200, 180, 20)
  })
}

test "a test is sown between the day of collection and today, in Perth" {
  play(() => {
    (paw, (ann, _)) = (enter(), invited("ann"))
    expect ann.send(Server.trials.sow(paw, sowing_of(5, on: "2020-01-14"))) fails e
      and e.message == "That's before the seed was collected."
    _ = ann.send(Server.trials.sow(paw, sowing_of(5, on: "2020-01-15")))

    tuesday = Server.trials.sow(paw, sowing_of(5, on: "2027-03-02"))
    expect ann.send(tuesday) fails e and e.message == "That day hasn't come yet."
    wait(7h)  // It's past midnight in Perth, and still Monday in UTC.
    _ = ann.send(tuesday)
  })
}

test "a test needs a volunteer, a batch, some seeds and a listed pretreatment" {
  play(() => {
    (paw, (ann, _)) = (enter(), invited("ann"))
    expect anonymous().send(Server.trials.sow(paw, sowing_of(5))) fails e and e.kind is :signed_out
    expect ann.send(Server.trials.sow("nothing", sowing_of(5))) fails e and e.kind is :not_found
    expect ann.send(Server.trials.sow(paw, sowing_of(5, pretreatment: "smoek"))) fails e
      and e.message == "Choose a pretreatment from the list."

    sowing = `"pretreatment":"Smoke","sown_on":"2027-03-01","seeds":`
    forged = "\{\"batch_id\":\"{paw}\",\"sowing\":\{{sowing}{each(0, -5)}\}\}"
    expect ann.post("/_calls/trials/sow", forged).contains("Enter a whole number of seeds")
    expect counts(ann, paw) == (200, 200, 0)
  })
}

// ## Results

fn seen_as(id: Str, outcome: Outcome) -> Seen<Progress> { Seen.of(Progress { id, outcome }) }

test "no more seeds sprout than were sown" {
  play(() => {
    (paw, (ann, _)) = (enter(), invited("ann"))
    expect ann.send(Server.trials.sow(paw, sowing_of(20), 21)) fails e
      and e.message == "That's more than the 20 sown."
    expect counts(ann, paw) == (200, 200, 0)

    dish = ann.send(Server.trials.sow(paw, sowing_of(20)))
    expect ann.send(Server.trials.count(seen_as(dish, :growing), 21)) fails e
      and e.message == "That's more than the 20 sown."
    ann.send(Server.trials.count(seen_as(dish, :growing), 20))
  })
}

test "anyone counts a growing test, and then only they or a curator can change it" {
  play(() => {
    (paw, (ann, _), (bo, _)) = (enter(), invited("ann"), invited("bo"))
    dish = ann.send(Server.trials.sow(paw, sowing_of(20)))
    expect bo.send(Server.trials.strike_out(seen_as(dish, :growing), "Mine now")) fails e
      and e.message.starts_with("Only a curator or the person who sowed")
    bo.send(Server.trials.count(seen_as(dish, :growing), 15))

    counted_by_bo = seen_as(dish, :counted(15))
    for call in [
      Server.trials.count(counted_by_bo, 3),
      Server.trials.spoil(counted_by_bo, "Mould"),
      Server.trials.strike_out(counted_by_bo, "Oops"),
    ] {
      expect ann.send(call) fails e and e.message.starts_with("Someone else has entered")
    }

    bo.send(Server.trials.count(counted_by_bo, 16))
    signed_in("admin").send(Server.trials.count(seen_as(dish, :counted(16)), 17))
  })
}

test "a curator whose screen is behind doesn't overwrite a result unseen" {
  play(() => {
    (paw, (ann, _)) = (enter(), invited("ann"))
    dish = ann.send(Server.trials.sow(paw, sowing_of(20)))
    ann.send(Server.trials.count(seen_as(dish, :growing), 15))
    expect signed_in("admin").send(Server.trials.count(seen_as(dish, :growing), 2)) fails e
      and e.code == "changed_elsewhere"
  })
}

test "a spoiled test has used its seeds, and one that's struck out gives them back once" {
  play(() => {
    (paw, (ann, _)) = (enter(), invited("ann"))
    dish = ann.send(Server.trials.sow(paw, sowing_of(20)))
    ann.send(Server.trials.spoil(seen_as(dish, :growing), "Mould"))
    expect counts(ann, paw) == (200, 180, 20)

    ann.send(Server.trials.strike_out(seen_as(dish, :spoiled("Mould")), "Wrong batch"))
    struck = seen_as(dish, :struck_out("Wrong batch"))
    for call in [Server.trials.strike_out(struck, "Again"), Server.trials.count(struck, 5)] {
      expect signed_in("admin").send(call) fails e and e.message == "That test has been struck out."
    }

    expect counts(ann, paw) == (200, 200, 0)
  })
}
