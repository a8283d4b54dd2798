import test_tabs { open_tab }
import server/scenarios { TestClient, anonymous, checkpoint }
import ./account { mailed_code, signed_in }
import ./helpers { colleague, rows }
import ./main { play }
import ./people
import ./opponents
import ./rankings
import ./reset
import ./roles { Role }

// Returns someone whom the admin has invited, and their account's id.
pub fn invited(name: Str, role: Role = :player) -> (TestClient, Text) {
  (admin, since) = (signed_in("admin"), checkpoint())
  admin.send(Server.people.invite(name, "{name.lower_ascii()}@example.com", role))
  anonymous().send(Server.reset.set_password(mailed_code(name, since), "a-password"))
  (signed_in(name), id_of(admin, name))
}

fn id_of(staff: TestClient, name: Str) -> Text {
  everyone = staff.send(Server.people.list())
  copy (everyone.first_where(it => it.email == "{name.lower_ascii()}@example.com")
    else panic("not listed")).id
}

test "an admin invites someone as an organizer, demotes them, and disables them"
    with scenarios, test_tabs {
  play(() => {
    (office, since) = (signed_in("admin").open_tab("/account"), checkpoint())
    office.click("Your account")
    office.click("People")
    office.type("Their name", "ann")
    office.type("Their email", "ann@example.com")
    office.type("Their role", "organizer")
    office.click("Invite")
    anonymous().send(Server.reset.set_password(mailed_code("ann", since), "a-password"))

    ann = signed_in("ann")
    expect ann.send(Server.people.list()).size == 2
    office.click("Change ann@example.com")
    office.click("Make player")
    expect ann.send(Server.people.list()) fails e and e.kind is :forbidden
    office.click("Change ann@example.com")
    office.click("Disable")
    expect rows(office)[1].starts_with("a ann | ann@example.com | player disabled")
    expect ann.send(Server.people.list()) fails e and e.kind is :signed_out
  })
}

test "an organizer can't give a role, or change their equals or an admin" with scenarios {
  play(() => {
    ((ann, _), _) = (invited("ann", :organizer), invited("bo", :organizer))
    inviting = Server.people.invite("cy", "cy@example.com", :organizer)
    expect ann.send(inviting) fails e and e.kind is :forbidden
    for person in ann.send(Server.people.list()) {
      expect ann.send(Server.people.set_disabled(person.id, true)) fails e and e.kind is :forbidden
    }
  })
}

test "an admin can disable another, even the first, but not themselves" with scenarios {
  play(() => {
    ((ann, ann_id), first) = (invited("ann", :admin), signed_in("admin"))
    ann.send(Server.people.set_disabled(id_of(ann, "admin"), true))
    expect first.send(Server.people.list()) fails e and e.kind is :signed_out
    expect ann.send(Server.people.set_disabled(ann_id, true)) fails e and e.kind is :forbidden
  })
}

test "someone who has left drops off the lists until they're back, and their games count"
    with scenarios {
  play(() => {
    (ann, bo, admin) = (colleague("Ann"), colleague("Bo"), signed_in("admin"))
    _ = bo.beats(ann)
    admin.send(Server.people.set_disabled(bo.id, true))
    expect ann.client.send(Server.rankings.list()).map(it => (it.rank, it.rating))
      == [(some(1), 984)]
    expect ann.client.send(Server.opponents.outlook()).opponents.is_empty()
    expect ann.client.send(Server.players.colleagues()).map(it => it.name) == ["Admin"]
    expect ann.reports_win(bo) fails e and e.message == "Bo has left."

    admin.send(Server.people.set_disabled(bo.id, false))
    expect ann.client.send(Server.rankings.list()).map(it => it.rating) == [1016, 984]
  })
}

test "an invitation can be withdrawn, even once a report names the invitee" with scenarios {
  play(() => {
    (ann, admin) = (colleague("Ann"), signed_in("admin"))
    admin.send(Server.people.invite("Bo", "typo@example.com", :player))
    admin.send(Server.people.withdraw(id_of(admin, "typo")))
    admin.send(Server.people.invite("Bo", "bo@example.com", :player))

    id = ann.reports_win(helpers.Colleague { client: anonymous(), id: id_of(admin, "bo") })
    admin.send(Server.people.withdraw(id_of(admin, "bo")))
    expect ann.sees(id).opponent == "Bo"
    expect ann.client.send(Server.opponents.outlook()).opponents.is_empty()
  })
}

test "a later admin from the settings gets a name that's free" {
  var db = State {}
  db.players.put("1", Player { name: "admin" })
  expect free_admin_name(db) == "Admin 2"
}
