// What becomes of a curator's invitations when they leave.
import random
import tasks
import test_tabs { css }
import server/scenarios { TestClient, anonymous, checkpoint, kill, start, wait }
import ./account { mailed_code, signed_in }
import ./garden { accepts }
import ./main { play }
import ./people { id_of, invited, mailed_invitation }
import ./records { UserName }
import ./reset
import ./roles { Role }

with scenarios

fn joins_by(code: Str) -> Bool {
  accepts(anonymous(), Server.reset.set_password(code, "a-password"))
}

fn everyone(curator: TestClient) -> List<Text> {
  curator.send(Server.people.list()).map(it => it.name)
}

type Leaving = disabled | demoted | disabled_after_restart

test "a curator who is disabled or demoted leaves no invitation to come back by" {
  leaving = each(Leaving.all)
  play(() => {
    ((cy, cy_id), first) = (invited("cy", :curator), signed_in("admin"))
    (di, ed, flo) = (
      mailed_invitation(cy, "di", :curator),
      mailed_invitation(cy, "ed"),
      mailed_invitation(cy, "flo"),
    )
    old_gus = mailed_invitation(cy, "gus")
    expect joins_by(flo)
    gus = mailed_invitation(first, "gus")
    if leaving is :disabled_after_restart {
      kill()
      start([])
    }

    (removal, pardon) = if leaving is :demoted {
      (Server.people.set_role(cy_id, :volunteer), Server.people.set_role(cy_id, :curator))
    } else {
      (Server.people.set_disabled(cy_id, true), Server.people.set_disabled(cy_id, false))
    }

    for change in [removal, pardon] {
      first.send(change)
      expect not joins_by(di) and not joins_by(ed)
      expect everyone(first) == ["Curator", "cy", "flo", "gus"]

      // A second link is never mailed within ten minutes of the first.
      wait(11m)
      since = checkpoint()
      for name in ["di", "ed"] {
        anonymous().send(Server.reset.send_link("{name}@example.com"))
      }

      wait(1m)
      expect since.outgoing_calls("MAIL").is_empty()
    }

    expect signed_in("flo").send(Server.account.me()).name == "flo"
    expect not joins_by(old_gus) and joins_by(gus)
    afresh = mailed_invitation(first, "di")
    expect not joins_by(di) and joins_by(afresh)
    expect signed_in("di").send(Server.account.me()).role is :volunteer
  })
}

test "the People screen shows who last sent each invitation, until it's accepted or withdrawn"
    with test_tabs {
  play(() => {
    ((cy, _), first) = (invited("cy", :curator), signed_in("admin"))
    _ = (mailed_invitation(cy, "di"), mailed_invitation(cy, "gus"))
    expect joins_by(mailed_invitation(cy, "flo"))
    _ = mailed_invitation(first, "gus")
    tab = first.open_tab("/people")
    expect tab.texts(css(".people .sender")) == ["Invited by cy", "Invited by Curator"]
    tab.click("Disable cy@example.com")
    expect tab.texts(css(".people .sender")) == ["Invited by Curator"]
    expect not tab.screen().contains("di@example.com")
    tab.click("Withdraw the invitation to gus@example.com")
    expect tab.texts(css(".people .sender")) == []
  })
}

test "an invitation keeps its sender through a new role and a new link" with test_tabs {
  play(() => {
    ((cy, cy_id), first) = (invited("cy", :curator), signed_in("admin"))
    _ = mailed_invitation(cy, "di")
    first.send(Server.people.set_role(id_of(first, "di"), :curator))
    wait(11m)
    since = checkpoint()
    anonymous().send(Server.reset.send_link("di@example.com"))
    code = mailed_code("di", since)
    expect first.open_tab("/people").texts(css(".people .sender")) == ["Invited by cy"]

    first.send(Server.people.set_disabled(cy_id, true))
    expect not joins_by(code)
    first.send(Server.people.invite("Di", "other@example.com", :volunteer))
    expect everyone(first) == ["Curator", "cy", "Di"]
  })
}

test "an invitation that's sent or accepted as its sender is disabled isn't left open" {
  set_time_limit(2m)
  play(() => {
    ((cy, cy_id), first) = (invited("cy", :curator), signed_in("admin"))
    di = mailed_invitation(cy, "di", :curator)
    replies = simulate(only: [], () => tasks.map_index(3, i => match i {
      0 => anonymous().post_call(Server.reset.set_password(di, "a-password"))
      1 => cy.post_call(Server.people.invite("ed", "ed@example.com", :curator))
      else => first.post_call(Server.people.set_disabled(cy_id, true))
    }))

    expect replies[2].status() == 200 and replies.all(it => it.status() < 500)
    expect not first.send(Server.people.list()).any(it => it.is_invited)
    expect everyone(first).has("di") == (replies[0].status() == 200)
  })
}

// ## Any order of comings and goings

// `sender` is the last to have invited them, until they join.
data Account { name: UserName, role: Role, sender: Text? = none, is_disabled: Bool = false }

data Link { name: Text, code: Text, is_open: Bool = true }

// Who ought to have an account, and every link that has been mailed.
data Roll { accounts: List<Account>, links: List<Link> = [] }

fn Account.can_invite(self) -> Bool { @role is :curator and @sender is none and not @is_disabled }

fn Roll.end_links(edit self, name: Str) {
  for edit link in @links {
    if link.name == name { link.is_open = false }
  }
}

fn Roll.invite(edit self, sender: Str, name: UserName, role: Role) {
  account = Account { name, role, sender: Text(sender) }
  match @accounts.find_where(it => it.name == name) {
    none => @accounts.push(account)
    some(at) if @accounts[at].sender is none or @accounts[at].is_disabled => return
    some(at) => @accounts[at] = account
  }

  @end_links(name)
  @links.push(Link { name, code: mailed_invitation(signed_in(sender), name, role) })
}

fn Roll.follow(edit self, at: Size) {
  link = copy @links[at]
  expect joins_by(link.code) == link.is_open
  if not link.is_open { return }
  @end_links(link.name)
  for edit account in @accounts {
    if account.name == link.name { account.sender = none }
  }
}

fn Roll.change(edit self, curator: TestClient, at: Size, edit dice: random.Rng) {
  id = copy curator.send(Server.people.list())[at].id
  if dice.below(2) == 0 {
    @accounts[at].role = Role.all[dice.below(2)]
    curator.send(Server.people.set_role(id, @accounts[at].role))
  } else {
    @accounts[at].is_disabled = dice.below(2) == 0
    curator.send(Server.people.set_disabled(id, @accounts[at].is_disabled))
  }

  changed = copy @accounts[at]
  if changed.is_disabled { @end_links(changed.name) }
  if changed.can_invite() { return }
  for guest in copy @accounts {
    if guest.sender == changed.name { @end_links(guest.name) }
  }

  @accounts.retain(it => it.sender != changed.name)
}

test "an invitation lasts just as long as whoever last sent it has stayed a curator" (seed: u64) {
  set_time_limit(2m)
  play(() => {
    var roll = Roll { accounts: [Account { name: "admin", role: :curator }] }
    var dice = random.new(seed)
    for name in [UserName.of("bo") else never, UserName.of("cy") else never] {
      roll.invite("admin", name, :curator)
      roll.follow(roll.links.size - 1)
    }

    guests: List<UserName> = ["di", "ed", "flo", "gus"]
    for _ in 0..30 {
      curators = roll.accounts.filter(it => it.can_invite())
      actor = copy curators[dice.below(curators.size)].name
      others =
        List.filled_by(roll.accounts.size, i => i).filter(i => roll.accounts[i].name != actor)
      match dice.below(12) {
        0 => {
          kill()
          start([])
        }
        1..=2 => roll.follow(dice.below(roll.links.size))
        3..=7 => roll.invite(actor, guests[dice.below(4)], Role.all[dice.below(2)])
        else => roll.change(signed_in(actor), others[dice.below(others.size)], edit dice)
      }

      expect signed_in(actor).send(Server.people.list()).map(it => it.email)
        == roll.accounts.map(it => "{it.name}@example.com")
    }

    for at in 0..roll.links.size { roll.follow(at) }
  })
}
