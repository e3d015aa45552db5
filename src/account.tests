// Scenes get their users from `signed_in` here, and from `invited` in people.tests.
import test_tabs { BrowserTab, css, open_tab }
import server/scenarios { Checkpoint, TestClient, anonymous, as_user, becomes_true, last_as_reply }
import ./garden { Bench, lines_of, rows }
import ./history { history_on }
import ./main { play }
import ./people { invited }
import ./spreadsheets

// Returns the code in the newest mail to them, which starts with that or with a link that ends in
// it.
pub fn mailed_code(name: Str, since: Checkpoint) -> Text {
  to_them: Text = "MAIL {name.lower_ascii()}@example.com"
  expect becomes_true(20s, () => not since.outgoing_calls(to_them).is_empty())
  line = copy last_as_reply(since.outgoing_calls(to_them)).body.lines()[0]
  Text(line.cut('#').1 else line)
}

// The settings in `play` add a curator, who is `signed_in("admin")`.
pub fn signed_in(name: Str) -> TestClient {
  signing_in = Server.account.sign_in("{name}@example.com", "a-password")
  as_user(name).with_login(anonymous().post_call(signing_in))
}

pub fn sign_in_by_form(tab: BrowserTab, name: Str, password: Str) {
  tab.type("Email", "{name}@example.com")
  tab.type("Password", password)
  tab.click("Sign in")
}

test "signing in takes the right password, which its owner can change" with scenarios, test_tabs {
  play(() => {
    (_, tab) = (invited("ann"), open_tab("/"))
    sign_in_by_form(tab, "ann", "a-wrong-one")
    expect tab.is_visible("Those details don't match an account.")
    sign_in_by_form(tab, "ann", "a-password")
    tab.visit("/account")
    tab.type("Current password", "a-password")
    tab.type("New password", "another-password")
    tab.click("Change password")
    expect tab.is_visible("Your password has been changed.")
  })
}

test "a curator changes the name that others see" with scenarios, test_tabs {
  play(() => {
    curator = signed_in("admin")
    tab = curator.open_tab("/account")
    tab.type("Your name", "Cleo Marsh")
    tab.click("Save name")
    expect curator.send(Server.account.me()).name == "Cleo Marsh"
  })
}

test "what someone recorded follows their new name, even once another has taken the old one"
    with scenarios, test_tabs {
  play(() => {
    (bench, (bo, _)) = (Bench(), invited("bo"))
    _ = bench.sow("2026-03-01", 20)
    _ = bench.ann.send(Server.account.rename(Edit.of("ann", "Ann Lee")))
    expect bo.send(Server.account.rename(Edit.of("bo", "Ann"))) == "Ann"

    tab = bo.open_tab("/batches/{bench.id}")
    expect rows(tab)[0].starts_with("1 Mar 2026 Ann Lee |")
    expect history_on(tab)[..2] == [
      "Ann Lee counted 20 of 25 in the test of 1 Mar 2026 (Smoke). 1 Mar 2027 975 stored",
      "Ann Lee drew 25 seeds for the test of 1 Mar 2026 (Smoke). 1 Mar 2027 975 stored",
    ]
    expect lines_of(bo.send(Server.spreadsheets.tests()))[1].ends_with(",counted,Ann Lee,,")
  })
}

test "a volunteer can't take the curator's name" with scenarios {
  play(() => {
    (ann, _) = invited("ann")
    expect ann.send(Server.account.rename(Edit.of("ann", "Curator"))) fails e
      and e.message == "Someone else has that name. Add a surname or an initial."
    expect ann.send(Server.account.rename(Edit.of("ann", "Ann"))) == "Ann"
  })
}

test "a name that's taken is explained in the form" with scenarios, test_tabs {
  play(() => {
    tab = invited("ann").0.open_tab("/account")
    tab.type("Your name", "curator")
    tab.click("Save name")
    expect tab.has_text(css("form:first-child"), "Someone else has that name.")
  })
}

test "nobody can join by themselves" with scenarios, test_tabs {
  play(() => {
    expect open_tab("/").is_visible("New here? Ask the curator to invite you.")
    joining = `{"name":"Mal","email":"mal@example.com","password":"a-password"}`
    _ = anonymous().post("/_calls/account/join", joining)
    expect anonymous().send(Server.account.sign_in("mal@example.com", "a-password")) fails _
  })
}

test "a name that's already saved can be saved again, though nobody could now be given it" {
  var db = State {}
  db.names.put("ann", "Ann + Bo")
  set_name(edit db, "ann", "Ann + Bo")
  expect set_name(edit db, "ann", "Ann + Cy") fails e and e.message.contains("only letters")
}
