import test_tabs { css, open_tab }
import server/scenarios { TestClient, anonymous, checkpoint, kill, start }
import ./account { mailed_code, signed_in }
import ./main { play }
import ./people
import ./reset
import ./roles { Role }

// Sends an invitation, and returns the code in the link that they're mailed.
pub fn mailed_invitation(sender: TestClient, name: Str, role: Role = :volunteer) -> Text {
  since = checkpoint()
  sender.send(Server.people.invite(name, "{name}@example.com", role))
  mailed_code(name, since)
}

// Returns someone who has joined at the first curator's invitation, and their account's id.
pub fn invited(name: Str, role: Role = :volunteer) -> (TestClient, Text) {
  admin = signed_in("admin")
  anonymous().send(Server.reset.set_password(mailed_invitation(admin, name, role), "a-password"))
  (signed_in(name), id_of(admin, name))
}

pub fn id_of(staff: TestClient, name: Str) -> Text {
  everyone = staff.send(Server.people.list())
  copy (everyone.first_where(it => it.email == "{name}@example.com") else panic("not listed")).id
}

test "a curator invites another, demotes them, and disables them" with scenarios, test_tabs {
  play(() => {
    (office, since) = (signed_in("admin").open_tab("/account"), checkpoint())
    office.click("People")
    office.type("Their name", "ann")
    office.type("Their email", "ann@example.com")
    office.type("Their role", "curator")
    office.click("Invite")
    anonymous().send(Server.reset.set_password(mailed_code("ann", since), "a-password"))

    ann = signed_in("ann")
    expect ann.send(Server.people.list()).size == 2
    office.click("Make ann@example.com a volunteer")
    expect ann.send(Server.people.list()) fails e and e.kind is :forbidden
    office.click("Disable ann@example.com")
    expect ann.send(Server.people.list()) fails e and e.kind is :signed_out
  })
}

test "a volunteer can't invite anyone, give a role or disable an account" with scenarios {
  play(() => {
    ((ann, ann_id), (_, bo_id)) = (invited("ann"), invited("bo"))
    inviting = Server.people.invite("cy", "cy@example.com", :volunteer)
    expect ann.send(inviting) fails e and e.kind is :forbidden
    expect ann.send(Server.people.set_role(ann_id, :curator)) fails e and e.kind is :forbidden
    expect ann.send(Server.people.set_disabled(bo_id, true)) fails e and e.kind is :forbidden
  })
}

test "a curator can disable another, even the first, but not themselves" with scenarios {
  play(() => {
    ((ann, ann_id), first) = (invited("ann", :curator), signed_in("admin"))
    ann.send(Server.people.set_disabled(id_of(ann, "admin"), true))
    expect first.send(Server.people.list()) fails e and e.kind is :signed_out
    expect ann.send(Server.people.set_disabled(ann_id, true)) fails e and e.kind is :forbidden
  })
}

test "nobody is invited under the name of someone who has left, but an invitation can be sent again"
    with scenarios, test_tabs {
  play(() => {
    ((_, ann_id), curator) = (invited("ann"), signed_in("admin"))
    curator.send(Server.people.set_disabled(ann_id, true))
    office = curator.open_tab("/people")
    office.type("Their name", "Ann")
    office.type("Their email", "lee@example.com")
    office.click("Invite")
    expect office.texts(css(".field-error"))
      == ["Someone else has that name. Add a surname or an initial."]

    for _ in 0..2 {
      curator.send(Server.people.invite("Ann Lee", "lee@example.com", :volunteer))
    }

    expect curator.send(Server.people.list()).map(it => it.name) == ["Curator", "ann", "Ann Lee"]
  })
}

test "a curator who is added by a new ADMIN_EMAIL has a name of their own" with scenarios {
  play(() => {
    kill()
    start(["ADMIN_EMAIL=rescuer@example.com"])
    expect signed_in("rescuer").send(Server.people.list()).map(it => it.name)
      == ["Curator", "Curator 2"]
  })
}
