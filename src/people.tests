import test_tabs { open_tab }
import server/scenarios { TestClient, anonymous, checkpoint }
import ./account { mailed_code, signed_in }
import ./main { play }
import ./people
import ./reset
import ./roles { Role }

// Returns someone whom the admin has invited and who has accepted, and their account's id.
pub fn invited(name: Str, role: Role = :colleague) -> (TestClient, Text) {
  invitee = send_invitation(name, role)
  invitee.accept()
  (signed_in(name), invitee.id)
}

pub data Invitee { id: Text, code: Text }

pub fn send_invitation(name: Str, role: Role) -> Invitee {
  (admin, since) = (signed_in("admin"), checkpoint())
  admin.send(Server.people.invite(name, "{name.lower_ascii()}@example.com", role))
  Invitee { code: mailed_code(name, since), id: id_of(admin, name) }
}

pub fn Invitee.accept(self) {
  anonymous().send(Server.reset.set_password(@code, "a-password"))
}

fn id_of(staff: TestClient, name: Str) -> Text {
  everyone = staff.send(Server.people.list())
  copy (everyone.first_where(it => it.email == "{name.lower_ascii()}@example.com")
    else panic("not listed")).id
}

test "an admin invites another, demotes them, and disables them" with scenarios, test_tabs {
  play(() => {
    (office, since) = (signed_in("admin").open_tab("/account"), checkpoint())
    office.click("People")
    office.type("Their name", "ann")
    office.type("Their email", "ann@example.com")
    office.type("Their role", "Admin")
    office.click("Invite")
    anonymous().send(Server.reset.set_password(mailed_code("ann", since), "a-password"))

    ann = signed_in("ann")
    expect ann.send(Server.people.list()).size == 2
    office.click("Change ann@example.com")
    office.click("Operations manager")
    expect ann.send(Server.account.me()).role == :manager
    expect ann.send(Server.people.list()) fails e and e.kind is :forbidden
    office.click("Change ann@example.com")
    office.click("Disable account")
    expect ann.send(Server.people.list()) fails e and e.kind is :signed_out
  })
}

test "an admin is shown which roles nobody holds" with scenarios, test_tabs {
  play(() => {
    (_, _, (_, leaver_id)) =
      (invited("ann", :manager), invited("bo", :agents_lead), invited("cy", :bills_lead))
    admin = signed_in("admin")
    admin.send(Server.people.set_disabled(leaver_id, true))
    expect admin.open_tab("/").is_visible("Roles to fill: Merchants lead, Bill payments lead.")
  })
}

test "only an admin can invite someone, give a role or disable an account" with scenarios {
  play(() => {
    ((ann, ann_id), (_, bo_id)) =
      (invited("ann", each(:colleague, :bills_lead, :manager)), invited("bo"))
    inviting = Server.people.invite("cy", "cy@example.com", :colleague)
    expect ann.send(inviting) fails e and e.kind is :forbidden
    for id in [ann_id, bo_id] {
      expect ann.send(Server.people.set_role(id, :agents_lead)) fails e and e.kind is :forbidden
      expect ann.send(Server.people.set_disabled(id, true)) fails e and e.kind is :forbidden
    }
  })
}

test "an admin can disable another, even the first, but not themselves" with scenarios {
  play(() => {
    ((ann, ann_id), first) = (invited("ann", :admin), signed_in("admin"))
    ann.send(Server.people.set_disabled(id_of(ann, "admin"), true))
    expect first.send(Server.people.list()) fails e and e.kind is :signed_out
    expect ann.send(Server.people.set_disabled(ann_id, true)) fails e and e.kind is :forbidden
  })
}
