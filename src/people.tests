import test_tabs { open_tab }
import server/scenarios { TestClient, anonymous, checkpoint }
import ./account { mailed_code, signed_in }
import ./city { add_partner }
import ./main { play }
import ./people
import ./reset
import ./roles { Role }
import ./seats

// Returns someone whom the admin has invited, and their account's id.
pub fn invited(name: Str, role: Role = :member) -> (TestClient, Text) {
  (admin, since) = (signed_in("admin"), checkpoint())
  admin.send(Server.people.invite(name, "{name}@example.com", role))
  anonymous().send(Server.reset.set_password(mailed_code(name, since), "a-password"))
  (signed_in(name), id_of(admin, name))
}

pub fn id_of(staff: TestClient, name: Str) -> Text {
  everyone = staff.send(Server.people.list())
  copy (everyone.first_where(it => it.email == "{name}@example.com") else panic("not listed")).id
}

test "an admin invites someone as a coordinator, demotes them, and disables them"
    with scenarios, test_tabs {
  play(() => {
    (office, since) = (signed_in("admin").open_tab("/account"), checkpoint())
    office.click("People")
    office.type("Their name", "ann")
    office.type("Their email", "ann@example.com")
    office.type("Their role", "coordinator")
    office.click("Invite")
    anonymous().send(Server.reset.set_password(mailed_code("ann", since), "a-password"))

    ann = signed_in("ann")
    expect ann.send(Server.people.list()).size == 2
    office.click("Make ann@example.com member")
    expect ann.send(Server.people.list()) fails e and e.kind is :forbidden
    office.click("Disable ann@example.com")
    expect ann.send(Server.people.list()) fails e and e.kind is :signed_out
  })
}

test "a coordinator can't give a role, or change their equals or an admin" with scenarios {
  play(() => {
    ((ann, _), _) = (invited("ann", :coordinator), invited("bo", :coordinator))
    inviting = Server.people.invite("cy", "cy@example.com", :coordinator)
    expect ann.send(inviting) fails e and e.kind is :forbidden
    for person in ann.send(Server.people.list()) {
      expect ann.send(Server.people.set_disabled(person.id, true)) fails e and e.kind is :forbidden
    }
  })
}

test "a coordinator can't redo the invitation of an equal, or of someone who is disabled"
    with scenarios {
  play(() => {
    (admin, (ann, _)) = (signed_in("admin"), invited("ann", :coordinator))
    admin.send(Server.people.invite("bo", "bo@example.com", :coordinator))
    admin.send(Server.people.invite("cy", "cy@example.com", :member))
    admin.send(Server.people.set_disabled(id_of(admin, "cy"), true))
    (shop, before) = (add_partner(admin, "Bay Books"), admin.send(Server.people.list()))
    expect ann.send(Server.people.invite_to_partner(shop, "bo", "bo@example.com")) fails e
      and e.kind is :forbidden
    expect ann.send(Server.people.invite_to_partner(shop, "cy", "cy@example.com")) fails e
      and e.message.contains("already has an account")
    expect admin.send(Server.people.list()) == before
  })
}

test "an admin can disable another, even the first, but not themselves" with scenarios {
  play(() => {
    ((ann, ann_id), first) = (invited("ann", :admin), signed_in("admin"))
    ann.send(Server.people.set_disabled(id_of(ann, "admin"), true))
    expect first.send(Server.people.list()) fails e and e.kind is :signed_out
    expect ann.send(Server.people.set_disabled(ann_id, true)) fails e and e.kind is :forbidden
  })
}

test "someone who is invited as a coordinator, and then to a partner, is still a coordinator"
    with scenarios {
  play(() => {
    admin = signed_in("admin")
    admin.send(Server.people.invite("dev", "dev@example.com", :coordinator))
    library = add_partner(admin, "Central Library")
    admin.send(Server.people.invite_to_partner(library, "dev", "dev@example.com"))
    dev = admin.send(Server.people.list()).first_where(it => it.name == "dev")
    expect dev?.partner == "Central Library" and dev?.role == Role.coordinator
  })
}

// All that staff can do for someone without choosing a role for them.
type Errand = invite_to_library | invite_to_shop | remove_from_library | disable_and_enable

test "a role stays as it was given, whatever else is done for the person" with scenarios {
  play(() => {
    (admin, role) = (signed_in("admin"), Role.all[each(0..3)])
    (library, shop) = (add_partner(admin, "Central Library"), add_partner(admin, "Bay Books"))
    admin.send(Server.people.invite("dev", "dev@example.com", role))
    for errand in Errand.all.flat_map(first => Errand.all.flat_map(second => [first, second])) {
      id = id_of(admin, "dev")
      match errand {
        :invite_to_library =>
          admin.send(Server.people.invite_to_partner(library, "dev", "dev@example.com"))
        :invite_to_shop =>
          admin.send(Server.people.invite_to_partner(shop, "dev", "dev@example.com"))
        :remove_from_library => admin.send(Server.seats.remove(library, id))
        :disable_and_enable => {
          admin.send(Server.people.set_disabled(id, true))
          admin.send(Server.people.set_disabled(id, false))
        }
      }

      expect admin.send(Server.people.list()).map(it => it.role) == [:admin, role]
    }
  })
}
