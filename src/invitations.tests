import random
import tasks
import test_tabs { css }
import server/scenarios { TestClient, anonymous, checkpoint, kill, start, wait }
import ./account { joined, mailed_code, signed_in }
import ./journals { afresh }
import ./main { play, play_on }
import ./people { id_of, invited }
import ./reset
import ./roles { Role }

with scenarios

// Returns the code in their link.
fn send_invitation(sender: TestClient, name: Str, role: Role) -> Text {
  since = checkpoint()
  sender.send(Server.people.invite(name, "{name}@example.com", role))
  mailed_code(name, since)
}

fn use_link(code: Str) -> Bool {
  not (anonymous().send(Server.reset.set_password(code, "a-password")) fails _)
}

// The names of those who haven't accepted yet.
fn waiting(staff: TestClient) -> List<Text> {
  staff.send(Server.people.list()).filter(it => it.is_invited).map(it => it.name).sorted()
}

fn role_of(staff: TestClient, name: Str) -> Role? {
  staff.send(Server.people.list()).first_where(it => it.name == name)?.role
}

test "disabling someone ends the invitations that they sent, for good" with test_tabs {
  play(() => {
    ((eve, eve_id), (mo, _)) = (invited("eve", :admin), invited("mo", :moderator))
    (hal, ida) = (send_invitation(eve, "hal", :admin), send_invitation(eve, "ida", :member))
    expect use_link(send_invitation(eve, "jo", :moderator))
    kit = send_invitation(mo, "kit", :member)
    kill()
    start([])

    admin = signed_in("admin")
    office = admin.open_tab("/people")
    office.click("Disable eve@example.com")
    expect office.texts(css(".list small")).filter(it => it.contains("invited")).size == 1
    expect waiting(admin) == ["kit"] and not use_link(hal) and not use_link(ida)
    since = checkpoint()
    for name in ["hal", "ida"] {
      anonymous().send(Server.reset.send_link("{name}@example.com"))
    }

    wait(1m)
    expect since.outgoing_calls("MAIL").is_empty()
    expect role_of(admin, "jo") == Role.moderator and use_link(kit)

    admin.send(Server.people.set_disabled(eve_id, false))
    expect not use_link(hal)
    expect use_link(send_invitation(admin, "hal", :admin))
  })
}

test "deleting an invitation ends its link, and frees its name and address" with test_tabs {
  play(() => {
    (mo, _) = invited("mo", :moderator)
    kit = send_invitation(mo, "kit", :member)
    office = mo.open_tab("/people")
    office.click("Delete kit@example.com")
    expect not office.screen().contains("kit") and not use_link(kit)
    expect joined("kit").send(Server.account.my_name()) == "kit"
  })
}

test "someone who has accepted can still reset their password once their sender is disabled" {
  play(() => {
    (eve, eve_id) = invited("eve", :admin)
    expect use_link(send_invitation(eve, "jo", :admin))
    signed_in("jo").send(Server.people.set_disabled(eve_id, true))
    wait(1h)
    since = checkpoint()
    anonymous().send(Server.reset.send_link("jo@example.com"))
    expect use_link(mailed_code("jo", since))
  })
}

test "a demotion ends the invitations that the new role couldn't have sent" {
  play(() => {
    (admin, (eve, eve_id)) = (signed_in("admin"), invited("eve", :admin))
    (hal, ida) = (send_invitation(eve, "hal", :admin), send_invitation(eve, "ida", :member))
    kit = send_invitation(invited("mo", :moderator).0, "kit", :member)
    eve.send(Server.people.set_role(id_of(eve, "kit"), :admin))
    _ = send_invitation(eve, "lou", :admin)
    lou = send_invitation(admin, "lou", :admin)

    admin.send(Server.people.set_role(eve_id, :moderator))
    expect waiting(admin) == ["ida", "lou"] and not use_link(hal) and not use_link(kit)
    admin.send(Server.people.set_role(eve_id, :member))
    expect waiting(admin) == ["lou"] and not use_link(ida)
    expect use_link(lou) and role_of(admin, "lou") == Role.admin
  })
}

fn disable_eve(admin: TestClient) {
  afresh(admin).send(Server.people.set_disabled(id_of(admin, "eve"), true))
  expect admin.send(Server.people.list()).any(it => it.name == "eve" and it.is_disabled)
}

test "an invitation that an earlier release saved with its sender ends when she's disabled" {
  play_on(journals.hidden_merge, () => {
    is_disabled = each(true, false)
    if is_disabled { disable_eve(signed_in("admin")) }
    expect use_link(journals.code_in_hidden_merge) != is_disabled
  })
}

test "an invitation from before senders were recorded outlasts its sender" {
  play_on(journals.disguised_names, () => {
    admin = signed_in("admin")
    disable_eve(admin)
    expect use_link(journals.code_in_disguised_names) and role_of(admin, "Hal") == Role.admin
  })
}

test "an invitation from before senders were recorded has one once it's sent again or given a role" {
  play_on(journals.disguised_names, () => {
    (admin, eve) = (signed_in("admin"), afresh(signed_in("eve")))
    if each(true, false) {
      _ = send_invitation(eve, "hal", :admin)
    } else {
      eve.send(Server.people.set_role(id_of(eve, "hal"), :moderator))
    }

    disable_eve(admin)
    expect waiting(admin) == []
  })
}

test "an invitation that races its sender's disabling or demotion doesn't outlast it" {
  set_time_limit(5m)
  play(() => {
    (admin, (eve, eve_id)) = (signed_in("admin"), invited("eve", :admin))
    hal = send_invitation(eve, "hal", :admin)
    is_disabling = each(true, false)
    statuses = simulate(only: [], () => tasks.map_index(3, i => {
      reply = match i {
        0 if is_disabling => admin.post_call(Server.people.set_disabled(eve_id, true))
        0 => admin.post_call(Server.people.set_role(eve_id, :moderator))
        1 => eve.post_call(Server.people.invite("ida", "ida@example.com", :admin))
        else => anonymous().post_call(Server.reset.set_password(hal, "a-password"))
      }

      reply.status()
    }))

    // Hal is kept only if he accepted first.
    expect statuses[0] == 200 and waiting(admin) == []
    expect (role_of(admin, "hal") is not none) == (statuses[2] == 200)
  })
}

// ## A model of the accounts
// The server says which steps are allowed, and the model says which accounts are left after them.

data Account {
  role: Role,
  is_disabled: Bool = false,
  sender: Text? = none,  // This is none once they've accepted.
  link: Text = "",
}

data Office {
  accounts: Map<Text, Account> = Map.of(["admin"], name => (name, Account { role: :admin })),
  ended_count: Int = 0,
}

type Step = invite(Role) | set_role(Role) | set_disabled(Bool) | withdraw | accept

fn Office.take_step(edit self, actor: Str, name: Str, step: Step) {
  (staff, account) = (signed_in(actor), copy @accounts.get(name))
  id = if account is none { "nobody" } else { id_of(signed_in("admin"), name) }
  match step {
    :invite(role) => {
      link = send_invitation(staff, name, role) catch _ { return }
      @accounts[name] = Account { role, sender: actor, link }
    }
    :set_role(role) => {
      staff.send(Server.people.set_role(id, role)) catch _ { return }
      @accounts[name].role = role
      if account?.sender is not none { @accounts[name].sender = actor }
    }
    :set_disabled(is_disabled) => {
      staff.send(Server.people.set_disabled(id, is_disabled)) catch _ { return }
      @accounts[name].is_disabled = is_disabled
      if is_disabled { @accounts[name].link = "" }
    }
    :withdraw => {
      staff.send(Server.people.withdraw(id)) catch _ { return }
      _ = @accounts.swap_remove(name)
    }
    :accept => if account is some(invitee) and invitee.sender is not none and invitee.link != "" {
      expect use_link(invitee.link)
      @accounts[name].sender = none
    }
  }
}

fn Office.end_invitations(edit self) {
  for name, invitee in copy @accounts {
    sender = copy @accounts[invitee.sender else continue]
    could_send = sender.role is :admin or (sender.role is :moderator and invitee.role is :member)
    if could_send and not sender.is_disabled { continue }
    _ = @accounts.swap_remove(name)
    @ended_count += 1
    expect not use_link(invitee.link)
  }
}

test "an invitation lasts just as long as its sender could send it, whatever staff do" {
  set_time_limit(5m)
  play(() => {
    admin = signed_in("admin")
    var office = Office {}, dice = random.new(each(1, 2, 3))
    for name in ["eve", "mo", "pat"] {
      _ = invited(name, :admin)
      office.accounts[name] = Account { role: :admin }
    }

    for round in 0..200 {
      staff = office.accounts.keys().filter(name => office.accounts[name].can_act())
      (actor, role) = (copy staff[dice.below(staff.size)], Role.all[dice.below(3)])

      // Those who have accepted stay, so there are always fresh names to invite.
      guest: Text = "guest{round / 20 + dice.below(3)}"
      colleague = ["eve", "mo", "pat"][dice.below(3)]
      (name, step): (Str, Step) = match dice.below(12) {
        0..=3 => (guest, :invite(role))
        4 => (guest, :set_role(role))
        5 => (
          guest,
          [Step.withdraw, :accept, :set_disabled(true), :set_disabled(false)][dice.below(4)],
        )
        6 | 7 => (colleague, :set_role(role))
        8 => (colleague, :set_role(:admin))
        9 => (colleague, :set_disabled(true))
        else => (colleague, :set_disabled(false))
      }

      office.take_step(actor, name, step)
      office.end_invitations()
      listed = admin.send(Server.people.list())
      expect listed.map(it => (it.name.lower_ascii(), it.role.name, it.is_invited)).sorted()
        == office.accounts.map((who, it) => (who, it.role.name, it.sender is not none)).sorted()
    }

    expect office.ended_count >= 5
  })
}

fn Account.can_act(self) -> Bool {
  @role is not :member and not @is_disabled and @sender is none
}
