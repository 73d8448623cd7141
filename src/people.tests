import test_tabs { css, open_tab }
import server/scenarios { TestClient, anonymous, checkpoint }
import ./account { join_by_form, joined, mailed_code, signed_in }
import ./main { play }
import ./people
import ./reset
import ./roles { Role }

// Returns someone whom the admin has invited, and their account's id.
pub fn invited(name: Str, role: Role = :member) -> (TestClient, Text) {
  invited_as(name, name, role: role)
}

pub fn invited_as(login: Str, name: Str, role: Role = :member) -> (TestClient, Text) {
  (admin, since) = (signed_in("admin"), checkpoint())
  admin.send(Server.people.invite(name, "{login}@example.com", role))
  anonymous().send(Server.reset.set_password(mailed_code(login, since), "a-password"))
  (signed_in(login), id_of(admin, login))
}

fn id_of(staff: TestClient, name: Str) -> Text {
  everyone = staff.send(Server.people.list())
  copy (everyone.first_where(it => it.email == "{name}@example.com") else panic("not listed")).id
}

test "an admin invites someone as staff, demotes them, and disables them"
    with scenarios, test_tabs {
  play(() => {
    (office, since) = (signed_in("admin").open_tab("/account"), checkpoint())
    office.click("People")
    office.type("Their name", "ann")
    office.type("Their email", "ann@example.com")
    office.type("Their role", "staff")
    office.click("Invite")
    anonymous().send(Server.reset.set_password(mailed_code("ann", since), "a-password"))

    ann = signed_in("ann")
    expect ann.send(Server.people.list()).size == 2
    office.click("Make ann@example.com member")
    expect ann.send(Server.people.list()) fails e and e.kind is :forbidden
    office.click("Disable ann@example.com")
    expect ann.send(Server.people.list()) fails e and e.kind is :signed_out
  })
}

test "deleting someone who is invited ends their link and frees their address"
    with scenarios, test_tabs {
  play(() => {
    (admin, since) = (signed_in("admin"), checkpoint())
    admin.send(Server.people.invite("Dee", "dee@example.com", :member))
    (code, office) = (mailed_code("dee", since), admin.open_tab("/people"))
    expect office.has_text(css(".list"), "dee@example.com")
    office.click("Delete dee@example.com")
    expect not office.has_text(css(".list"), "dee@example.com")

    dee = open_tab("/reset#{code}", browser: "phone")
    dee.type("Password", "a-password")
    dee.click("Set password")
    expect dee.is_visible("This link has been used or has expired.")
    dee.visit("/")
    join_by_form(dee, "dee")
    expect dee.is_visible("Sign out")
  })
}

test "someone whose account is in use can't be deleted, however they got it" with scenarios {
  play(() => {
    _ = if each(true, false) { invited("bo").0 } else { joined("bo") }
    admin = signed_in("admin")
    expect admin.post_call(Server.people.withdraw(id_of(admin, "bo"))).status() == 409
    expect signed_in("bo").send(Server.account.my_name()) == "bo"
  })
}

test "someone who is disabled can't sign in until they're enabled" with scenarios {
  play(() => {
    ((_, bos_id), admin) = (invited("bo"), signed_in("admin"))
    admin.send(Server.people.set_disabled(bos_id, true))
    expect anonymous().send(Server.account.sign_in("bo@example.com", "a-password")) fails _
    admin.send(Server.people.set_disabled(bos_id, false))
    expect signed_in("bo").send(Server.account.my_name()) == "bo"
  })
}

test "staff can't give a role, or change their equals or an admin" with scenarios {
  play(() => {
    ((ann, _), _) = (invited("ann", :staff), invited("bo", :staff))
    inviting = Server.people.invite("cy", "cy@example.com", :staff)
    expect ann.send(inviting) fails e and e.kind is :forbidden
    for person in ann.send(Server.people.list()) {
      expect ann.send(Server.people.set_disabled(person.id, true)) fails e and e.kind is :forbidden
    }
  })
}

test "an admin can disable another, even the first, but not themselves" with scenarios {
  play(() => {
    ((ann, ann_id), first) = (invited("ann", :admin), signed_in("admin"))
    ann.send(Server.people.set_disabled(id_of(ann, "admin"), true))
    expect first.send(Server.people.list()) fails e and e.kind is :signed_out
    expect ann.send(Server.people.set_disabled(ann_id, true)) fails e and e.kind is :forbidden
  })
}
