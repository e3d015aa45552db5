import test_tabs { css }
import server/scenarios { anonymous, kill, start }
import ./account { signed_in }
import ./garden { day, kangaroo_paw }
import ./main { play }
import ./people { invited }

with scenarios

test "a batch is entered once, even if it's sent again after the server is killed" with test_tabs {
  play(() => {
    curator = signed_in("admin")
    same_call = curator.with_header("idempotency-key", "k1")
    id = same_call.send(Server.batches.add(kangaroo_paw, 200))
    kill()
    start([])
    expect same_call.send(Server.batches.add(kangaroo_paw, 200)) == id
    expect curator.open_tab("/").texts(css("li")) == ["KP-1: 200 seeds"]
  })
}

test "a batch needs a number of its own, and a day that has come" {
  play(() => {
    curator = signed_in("admin")
    _ = curator.send(Server.batches.add(kangaroo_paw, 200))
    twin = Details { ..kangaroo_paw, number: " kp-1" }
    expect curator.send(Server.batches.add(twin, 50)) fails e
      and e.message == "A batch of Anigozanthos manglesii already has that number."
    early = Details { ..kangaroo_paw, number: "KP-2", collected_on: day("2027-03-02") }
    expect curator.send(Server.batches.add(early, 50)) fails e
      and e.message == "That day hasn't come yet."
  })
}

test "a volunteer can't enter a batch, and a visitor can't list them" {
  play(() => {
    expect invited("ann").0.send(Server.batches.add(kangaroo_paw, 200)) fails e
      and e.kind is :forbidden
    expect anonymous().send(Server.batches.list()) fails e and e.kind is :signed_out
  })
}
