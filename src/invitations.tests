// What becomes of a curator's invitations when they leave.
import server/scenarios { TestClient, anonymous, checkpoint, kill, start, wait }
import ./account { mailed_code, signed_in }
import ./main { play }
import ./people { invited }
import ./records { UserName }
import ./reset
import ./roles { Role }

with scenarios

// Returns the code in the link that they're mailed.
fn invite(sender: TestClient, name: UserName, role: Role = :volunteer) -> Text {
  since = checkpoint()
  sender.send(Server.people.invite(name, "{name}@example.com", role))
  mailed_code(name, since)
}

fn joins_by(code: Str) -> Bool {
  status = anonymous().post_call(Server.reset.set_password(code, "a-password")).status()
  expect status < 500
  status < 300
}

fn everyone(curator: TestClient) -> List<Text> {
  curator.send(Server.people.list()).map(it => it.name)
}

type Leaving = disabled | demoted | disabled_after_restart

test "a curator who is disabled or demoted leaves no invitation to come back by" {
  leaving = each(Leaving.all)
  play(() => {
    ((cy, cy_id), first) = (invited("cy", :curator), signed_in("admin"))
    (di, ed, flo) = (invite(cy, "di", :curator), invite(cy, "ed"), invite(cy, "flo"))
    old_gus = invite(cy, "gus")
    expect joins_by(flo)
    gus = invite(first, "gus")
    if leaving is :disabled_after_restart {
      kill()
      start([])
    }

    (removal, pardon) = if leaving is :demoted {
      (Server.people.set_role(cy_id, :volunteer), Server.people.set_role(cy_id, :curator))
    } else {
      (Server.people.set_disabled(cy_id, true), Server.people.set_disabled(cy_id, false))
    }

    for change in [removal, pardon] {
      first.send(change)
      expect not joins_by(di) and not joins_by(ed)
      expect everyone(first) == ["Curator", "cy", "flo", "gus"]

      // A second link is never mailed within ten minutes of the first.
      wait(11m)
      since = checkpoint()
      for name in ["di", "ed"] {
        anonymous().send(Server.reset.send_link("{name}@example.com"))
      }

      wait(1m)
      expect since.outgoing_calls("MAIL").is_empty()
    }

    expect signed_in("flo").send(Server.account.me()).name == "flo"
    expect not joins_by(old_gus) and joins_by(gus)
    afresh = invite(first, "di")
    expect not joins_by(di) and joins_by(afresh)
    expect signed_in("di").send(Server.account.me()).role is :volunteer
  })
}
