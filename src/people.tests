import test_tabs { css }
import server/scenarios { anonymous, checkpoint }
import ./helpers { id_of, invited, mailed_code, school, signed_in }
import ./main { play }
import ./parents
import ./reset

test "an admin invites a teacher, demotes them, and disables them" with scenarios, test_tabs {
  play(() => {
    (office, since) = (signed_in("admin").open_tab("/account"), checkpoint())
    office.click("People")
    office.click("Invite someone")
    office.type("Their name", "ann")
    office.type("Their email", "ann@example.com")
    office.type("Their role", "teacher")
    office.click("Invite")
    anonymous().send(Server.reset.set_password(mailed_code("ann", since), "a-password"))

    ann = signed_in("ann")
    expect ann.send(Server.account.is_teacher())
    office.click("Change ann@example.com")
    office.click("Make parent")
    expect not ann.send(Server.account.is_teacher())
    office.click("Change ann@example.com")
    office.click("Disable")
    expect ann.send(Server.people.list()) fails e and e.kind is :signed_out
  })
}

// Anyone can take another's name, so only an address says who they are.
test "each screen that gives or takes someone's access shows their address"
    with scenarios, test_tabs {
  screen = each("/people", "/classes/ID?tab=families", "/classes/ID?tab=settings")
  play(() => {
    (here, _) = (school(), invited("bo", :teacher))
    here.tess.send(Server.parents.add(here.mia, "bo", "bo@example.com"))
    tab = signed_in("admin").open_tab(screen.replace("ID", here.oaks))
    expect tab.texts(css("tr, option")).any(row => row.contains("bo@example.com"))
  })
}

test "a teacher can't list, invite, promote or disable anyone" with scenarios {
  play(() => {
    ((ann, _), _, _) = (invited("ann", :teacher), invited("bo", :teacher), invited("di"))
    expect ann.send(Server.people.list()) fails e and e.kind is :forbidden
    inviting = Server.people.invite("cy", "cy@example.com", :teacher)
    expect ann.send(inviting) fails e and e.kind is :forbidden
    for person in signed_in("admin").send(Server.people.list()) {
      expect ann.send(Server.people.set_disabled(person.id, true)) fails e and e.kind is :forbidden
      expect ann.send(Server.people.set_role(person.id, :teacher)) fails e and e.kind is :forbidden
    }
  })
}

test "an admin can disable another, even the first, but not themselves" with scenarios {
  play(() => {
    ((ann, ann_id), first) = (invited("ann", :admin), signed_in("admin"))
    ann.send(Server.people.set_disabled(id_of(ann, "admin"), true))
    expect first.send(Server.people.list()) fails e and e.kind is :signed_out
    expect ann.send(Server.people.set_disabled(ann_id, true)) fails e and e.kind is :forbidden
  })
}
