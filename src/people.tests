import test_tabs { css, open_tab }
import server/scenarios { TestClient, anonymous, checkpoint }
import ./account { mailed_code, sign_in_by_form, signed_in }
import ./main { play }
import ./people
import ./reset
import ./roles { Role }
import ./sample_week { crew_in_vendor_week }

// Returns someone whom the admin has invited and who has accepted, and their account's id.
pub fn invited(name: Str, role: Role = :colleague) -> (TestClient, Text) {
  invitee = send_invitation(name, role)
  invitee.accept()
  (signed_in(name), invitee.id)
}

pub data Invitee { id: Text, code: Text }

pub fn send_invitation(name: Str, role: Role) -> Invitee {
  (admin, since) = (signed_in("admin"), checkpoint())
  admin.send(Server.people.invite(name, "{name.lower_ascii()}@example.com", role))
  Invitee { code: mailed_code(name, since), id: id_of(admin, name) }
}

pub fn Invitee.accept(self) {
  anonymous().send(Server.reset.set_password(@code, "a-password"))
}

fn id_of(staff: TestClient, name: Str) -> Text {
  everyone = staff.send(Server.people.list())
  copy (everyone.first_where(it => it.email == "{name.lower_ascii()}@example.com")
    else panic("not listed")).id
}

test "an admin invites another, demotes them, and disables them" with scenarios, test_tabs {
  play(() => {
    (office, since) = (signed_in("admin").open_tab("/account"), checkpoint())
    office.click("People")
    office.type("Their name", "ann")
    office.type("Their email", "ann@example.com")
    office.type("Their role", "Admin")
    office.click("Invite")
    anonymous().send(Server.reset.set_password(mailed_code("ann", since), "a-password"))

    ann = signed_in("ann")
    expect ann.send(Server.people.list()).size == 2
    office.click("Change ann@example.com")
    office.click("Operations manager")
    expect ann.send(Server.account.me()).role == :manager
    expect ann.send(Server.people.list()) fails e and e.kind is :forbidden
    office.click("Change ann@example.com")
    office.click("Disable account")
    expect ann.send(Server.people.list()) fails e and e.kind is :signed_out
  })
}

test "a withdrawn invitation's link is refused, and its address can be invited again"
    with scenarios, test_tabs {
  play(() => {
    _ = crew_in_vendor_week()
    withdrawn = send_invitation("di", :merchants_lead)
    office = signed_in("admin").open_tab("/people")
    for step in ["Change di@example.com", "Withdraw invitation"] { office.click(step) }
    expect not office.screen().contains("di@example.com")
    expect withdrawn.accept() fails _

    again = send_invitation("di", :bills_lead)
    expect withdrawn.accept() fails _
    again.accept()
    expect signed_in("di").send(Server.account.me()).role == :bills_lead
  })
}

test "a disabled lead's points still count, and are there once they're enabled"
    with scenarios, test_tabs {
  play(() => {
    manager = crew_in_vendor_week().manager
    (office, desk) = (signed_in("admin").open_tab("/people"), open_tab("/", browser: "halima"))
    for step in ["Change halima@example.com", "Disable account"] { office.click(step) }
    sign_in_by_form(desk, "halima", "a-password")
    expect desk.is_visible("That account has been disabled.")
    expect office.texts(css(".alert")) == ["Roles to fill: Bill payments lead."]

    ranking = manager.open_tab("/ranking")
    ranking.click(css("#hour-46"))
    expect ranking.texts(css(".window h2")) == ["Tue 9 Mar, 22:00 – Wed 02:00"]
    expect ranking.texts(css(".pains strong")) == ["0", "20", "40"]
    expect ranking.texts(css(".readiness li"))[2].starts_with("Bill payments Rated by Halima")

    for step in ["Change halima@example.com", "Enable account"] { office.click(step) }
    expect office.count(css(".alert")) == 0
    sign_in_by_form(desk, "halima", "a-password")
    expect desk.texts(css(".meter")) == ["1,000 of 1,000 points Saved"]
  })
}

test "an admin is shown which roles nobody holds" with scenarios, test_tabs {
  play(() => {
    (_, _, (_, leaver_id)) =
      (invited("ann", :manager), invited("bo", :agents_lead), invited("cy", :bills_lead))
    admin = signed_in("admin")
    admin.send(Server.people.set_disabled(leaver_id, true))
    expect admin.open_tab("/").is_visible("Roles to fill: Merchants lead, Bill payments lead.")
  })
}

test "only an admin can invite someone, give a role or disable an account" with scenarios {
  play(() => {
    ((ann, ann_id), (_, bo_id)) =
      (invited("ann", each(:colleague, :bills_lead, :manager)), invited("bo"))
    inviting = Server.people.invite("cy", "cy@example.com", :colleague)
    expect ann.send(inviting) fails e and e.kind is :forbidden
    for id in [ann_id, bo_id] {
      expect ann.send(Server.people.set_role(id, :agents_lead)) fails e and e.kind is :forbidden
      expect ann.send(Server.people.set_disabled(id, true)) fails e and e.kind is :forbidden
    }
  })
}

test "an admin can disable another, even the first, but not themselves" with scenarios {
  play(() => {
    ((ann, ann_id), first) = (invited("ann", :admin), signed_in("admin"))
    ann.send(Server.people.set_disabled(id_of(ann, "admin"), true))
    expect first.send(Server.people.list()) fails e and e.kind is :signed_out
    expect ann.send(Server.people.set_disabled(ann_id, true)) fails e and e.kind is :forbidden
  })
}
