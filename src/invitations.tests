import test_tabs { css }
import server/scenarios { TestClient, anonymous, checkpoint, kill, start, wait }
import ./account { mailed_code, signed_in }
import ./main { play, play_on }
import ./people { id_of, invited }
import ./reset
import ./roles { Role }

with scenarios

// Returns the code in their link.
fn send_invitation(sender: TestClient, name: Str, role: Role) -> Text {
  since = checkpoint()
  sender.send(Server.people.invite(name, "{name}@example.com", role))
  mailed_code(name, since)
}

fn use_link(code: Str) -> Bool {
  not (anonymous().send(Server.reset.set_password(code, "a-password")) fails _)
}

// The names of those who haven't accepted yet.
fn waiting(staff: TestClient) -> List<Text> {
  staff.send(Server.people.list()).filter(it => it.is_invited).map(it => it.name).sorted()
}

fn role_of(staff: TestClient, name: Str) -> Role? {
  staff.send(Server.people.list()).first_where(it => it.name == name)?.role
}

test "disabling someone ends the invitations that they sent, for good" with test_tabs {
  play(() => {
    ((eve, eve_id), (mo, _)) = (invited("eve", :admin), invited("mo", :moderator))
    (hal, ida) = (send_invitation(eve, "hal", :admin), send_invitation(eve, "ida", :member))
    expect use_link(send_invitation(eve, "jo", :moderator))
    kit = send_invitation(mo, "kit", :member)
    kill()
    start([])

    admin = signed_in("admin")
    office = admin.open_tab("/people")
    office.click("Disable eve@example.com")
    expect office.texts(css(".list small")).filter(it => it.contains("invited")).size == 1
    expect waiting(admin) == ["kit"] and not use_link(hal) and not use_link(ida)
    since = checkpoint()
    for name in ["hal", "ida"] {
      anonymous().send(Server.reset.send_link("{name}@example.com"))
    }

    wait(1m)
    expect since.outgoing_calls("MAIL").is_empty()
    expect role_of(admin, "jo") == Role.moderator and use_link(kit)

    admin.send(Server.people.set_disabled(eve_id, false))
    expect not use_link(hal)
    expect use_link(send_invitation(admin, "hal", :admin))
  })
}

test "a demotion ends the invitations that the new role couldn't have sent" {
  play(() => {
    (admin, (eve, eve_id)) = (signed_in("admin"), invited("eve", :admin))
    (hal, ida) = (send_invitation(eve, "hal", :admin), send_invitation(eve, "ida", :member))
    kit = send_invitation(invited("mo", :moderator).0, "kit", :member)
    eve.send(Server.people.set_role(id_of(eve, "kit"), :admin))
    _ = send_invitation(eve, "lou", :admin)
    lou = send_invitation(admin, "lou", :admin)

    admin.send(Server.people.set_role(eve_id, :moderator))
    expect waiting(admin) == ["ida", "lou"] and not use_link(hal) and not use_link(kit)
    admin.send(Server.people.set_role(eve_id, :member))
    expect waiting(admin) == ["lou"] and not use_link(ida)
    expect use_link(lou) and role_of(admin, "lou") == Role.admin
  })
}

// The last release that didn't record senders saved this. Its admin eve had invited Hal as an
// admin, and he was mailed `hals_code`.
const old_journal: [u8] = embed "../test/data/disguised_names.journal"
const hals_code = "3021df456ecc775f506f2f80938c00cn"

test "an invitation from an earlier release outlasts its sender" {
  play_on([("data/state.1", old_journal)], () => {
    admin = signed_in("admin")
    admin.send(Server.people.set_disabled(id_of(admin, "eve"), true))
    expect use_link(hals_code) and role_of(admin, "Hal") == Role.admin
  })
}
