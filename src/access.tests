import server/access_test { Customer }
import server/scenarios { anonymous }
import server/two_worlds
import ./account { signed_in }
import ./garden { kangaroo_paw }
import ./records { Details }
import ./main { play }
import ./people { invited }
import ./batches

// This fails if a volunteer can use what's only for curators, or someone who has left can use
// anything. It finds each export by itself.
test "each route keeps users apart" with scenarios {
  set_time_limit(5m)
  access_test.run(play, set_up_users, [
    :shared("/_calls/reset/*"),
    :shared("/_calls/catalogue/all"),
    :shared("/_calls/agenda/get"),
    :shared("/_calls/batch_record/get"),
    :shared("/_calls/history/of_batch"),
    :shared("/_calls/pretreatments/list"),
    :shared("/_calls/spreadsheets/*"),
    :shared("/_calls/trials/*"),
  ])
}

// The test above lets a `:shared` route send anything. This one plays a scene twice, changing only
// a secret, and fails if any route then sends an outsider something different.
test "only a curator can tell what someone's email address is" with scenarios {
  set_time_limit(5m)
  two_worlds.run(play, worlds => {
    (admin, (bo, _)) = (signed_in("admin"), invited("bo"))
    _ = worlds.secretly_either(
      owner: admin,
      outsiders: [bo, anonymous()],
      () => admin.post_call(Server.people.invite("Ann", "ann@example.com", :volunteer)),
      () => admin.post_call(Server.people.invite("Ann", "amy@example.com", :volunteer)),
    )
  })
}

// This lists what a volunteer may use, so that a route that's added later has to be refused.
const only_for_curators = """
  /_calls/* except /_calls/account/* /_calls/reset/* /_calls/session /_calls/sign_out
  /_calls/agenda/get /_calls/batch_record/* /_calls/catalogue/all /_calls/history/*
  /_calls/pretreatments/list /_calls/spreadsheets/* /_calls/trials/*
  """

// This is called for each of two volunteers, on one server.
fn set_up_users(name: Str) -> Customer {
  ((volunteer, _), (signed_out, _)) = (invited(name), invited("old-{name}"))
  expect signed_out.post("/_calls/sign_out", "").status() == 204
  (curator, (leaver, leaver_id)) = (signed_in("admin"), invited("left-{name}", :curator))
  _ = curator.send(Server.batches.add(Details { ..kangaroo_paw, number: "{name}-1" }, 200))
  Customer {
    people: [copy volunteer],
    staff: [copy curator],
    staff_only: [
      "/_calls/people/*", "/_calls/batches/*", "/_calls/sites/*", "/_calls/pretreatments/add",
    ],
    refused: [(signed_out, "/_calls/account/me"), (volunteer, only_for_curators)],
    leavers: [(leaver, curator.new_call(Server.people.set_disabled(leaver_id, true)))],
  }
}
