import test_tabs { css }
import server/scenarios { TestClient, anonymous, checkpoint }
import ./children
import ./classes
import ./helpers {
  enroll, id_of, invited, mailed_code, oaks_settings, parent_of, signed_in, tess_with_class,
}
import ./lists
import ./main { play }
import ./people
import ./reset
import ./roles { Role }

fn parents_in(teacher: TestClient, class_id: Str) -> List<List<Parent>> {
  teacher.send(Server.children.families(class_id)).map(family => copy family.parents)
}

test "a parent of two has one account, however their address is typed" with scenarios {
  play(() => {
    (tess, oaks) = tess_with_class("")
    (mia, leo) = (enroll(tess, oaks, "Mia"), enroll(tess, oaks, "Leo"))
    _ = parent_of(tess, mia, "ann")
    for _ in 0..2 {
      tess.send(Server.parents.add(leo, "Annie", " Ann@Example.com "))
    }

    listed = parents_in(tess, oaks)
    expect listed[0] == listed[1] and listed[1].map(parent => Text(parent.name)) == ["ann"]
  })
}

test "nobody can make themselves the parent of someone else's pupil" with scenarios {
  play(() => {
    (tess, oaks) = tess_with_class("")
    mia = enroll(tess, oaks, "Mia")
    expect invited("tom", :teacher).0
        .send(Server.parents.add(mia, "Tom", "tom@example.com")) fails e
      and e.kind is :not_found
    expect invited("bo").0.send(Server.parents.add(mia, "Bo", "bo@example.com")) fails e
      and e.kind is :forbidden
    expect parents_in(tess, oaks)[0].is_empty()
  })
}

test "a parent whose invitation has expired is invited again" with scenarios, test_tabs {
  play(() => {
    (tess, oaks) = tess_with_class("")
    (mia, first_mail) = (enroll(tess, oaks, "Mia"), checkpoint())
    tess.send(Server.parents.add(mia, "Ann", "ann@example.com"))
    expired = mailed_code("ann", first_mail)
    scenarios.move_clock(8 * 24h)
    expect anonymous().send(Server.reset.set_password(expired, "a-password")) fails _

    (tab, second_mail) = (signed_in("tess").open_tab("/classes/{oaks}?tab=families"), checkpoint())
    tab.click("Invite again: Ann")
    anonymous().send(Server.reset.set_password(mailed_code("ann", second_mail), "a-password"))
    expect not parents_in(tess, oaks)[0][0].is_invited
  })
}

test "a teacher who makes an invited colleague a parent doesn't change their role or name"
    with scenarios {
  role = each(Role.teacher, :admin)
  play(() => {
    ((tess, oaks), admin) = (tess_with_class(""), signed_in("admin"))
    (mia, since) = (enroll(tess, oaks, "Mia"), checkpoint())
    admin.send(Server.people.invite("Tom", "tom@example.com", role))
    admins_link = mailed_code("tom", since)
    for _ in 0..2 {
      tess.send(Server.parents.add(mia, "Mia's dad", "tom@example.com"))
    }

    // Inviting him again would end the invitation that the admin sent.
    reminding = Server.parents.invite_again(mia, id_of(admin, "tom"))
    expect tess.send(reminding) fails e and e.kind is :forbidden
    anonymous().send(Server.reset.set_password(admins_link, "a-password"))

    tom = admin.send(Server.people.list()).filter(person => person.email == "tom@example.com")
    expect tom.map(person => (copy person.name, person.role)) == [("Tom", role)]
  })
}

test "a teacher adds a parent, and removes them" with scenarios, test_tabs {
  play(() => {
    (tess, oaks) = tess_with_class("")
    _ = enroll(tess, oaks, "Mia")
    tab = tess.open_tab("/classes/{oaks}?tab=families")
    tab.click("Add parent for Mia")
    tab.type("Their name", "Ann")
    tab.type("Their email", "ann@example.com")
    tab.click("Add")
    expect tab.texts(css(".parent > span")) == ["Ann ann@example.com", "Invited"]
    tab.click("Remove Ann from Mia")
    tab.click("Remove")
    expect tab.is_visible("No parent yet")
  })
}

test "an Invite again that arrives late doesn't bring back a parent who was removed"
    with scenarios, test_tabs {
  is_withdrawn = each(false, true)
  play(() => {
    ((tess, oaks), admin) = (tess_with_class(""), signed_in("admin"))
    mia = enroll(tess, oaks, "Mia")
    tess.send(Server.parents.add(mia, "Bo", "bo@example.com"))
    (tab, bo_id) = (tess.open_tab("/classes/{oaks}?tab=families"), id_of(admin, "bo"))
    tab.set_network(:late_request(5s))
    tab.click("Invite again: Bo")
    if is_withdrawn {
      admin.send(Server.people.withdraw(bo_id))
    } else {
      admin.send(Server.parents.remove(mia, bo_id))
    }

    tab.set_network(:ok)
    scenarios.wait(20s)
    expect parents_in(tess, oaks)[0].is_empty()
    expect tab.is_visible("That parent has just been removed.")
  })
}

test "a parent whose invitation has expired gets another with their next child" with scenarios {
  play(() => {
    (tess, oaks) = tess_with_class("")
    (mia, leo, since) = (enroll(tess, oaks, "Mia"), enroll(tess, oaks, "Leo"), checkpoint())
    tess.send(Server.parents.add(mia, "ann", "ann@example.com"))
    _ = mailed_code("ann", since)
    scenarios.move_clock(8 * 24h)
    ann = parent_of(signed_in("tess"), leo, "ann")
    expect ann.send(Server.lists.of_my_children()).size == 2
  })
}

test "a second teacher who adds a parent doesn't end the first one's invitation" with scenarios {
  play(() => {
    ((tess, oaks), (tom, _)) = (tess_with_class(""), invited("tom", :teacher))
    (mia, since) = (enroll(tess, oaks, "Mia"), checkpoint())
    leo = enroll(tom, tom.send(Server.classes.add(oaks_settings)), "Leo")
    tess.send(Server.parents.add(mia, "ann", "ann@example.com"))
    first_link = mailed_code("ann", since)
    tom.send(Server.parents.add(leo, "ann", "ann@example.com"))
    anonymous().send(Server.reset.set_password(first_link, "a-password"))
    expect signed_in("ann").send(Server.lists.of_my_children()).size == 2
  })
}

test "a disabled parent is shown as one, until they're enabled" with scenarios, test_tabs {
  play(() => {
    ((tess, oaks), admin) = (tess_with_class(""), signed_in("admin"))
    mia = enroll(tess, oaks, "Mia")
    _ = parent_of(tess, mia, "ann")
    tess.send(Server.parents.add(mia, "Bo", "bo@example.com"))
    tab = tess.open_tab("/classes/{oaks}?tab=families")
    for name in ["ann", "bo"] {
      admin.send(Server.people.set_disabled(id_of(admin, name), true))
    }

    scenarios.wait(5s)

    (ann, bo, lines) = ("ann ann@example.com", "Bo bo@example.com", css(".parent > span"))
    expect tab.texts(lines) == [ann, "Disabled", bo, "Disabled"]
    expect tab.texts(css(".parent .badge.warning")) == ["Disabled", "Disabled"]
    expect tab.count(css("small", text: "They can't sign in until an admin enables them.")) == 2
    expect not tab.screen().contains("Invite")

    adding = checkpoint()
    tess.send(Server.parents.add(enroll(tess, oaks, "Leo"), "ann", "ann@example.com"))
    scenarios.wait(1m)
    expect adding.outgoing_calls("MAIL").is_empty()
    expect tab.texts(lines) == [ann, "Disabled", ann, "Disabled", bo, "Disabled"]

    admin.send(Server.people.set_disabled(id_of(admin, "ann"), false))
    scenarios.wait(5s)
    expect tab.texts(lines) == [ann, ann, bo, "Disabled"]
    weeks = signed_in("ann").send(Server.lists.of_my_children())
    expect weeks.map(week => copy week.child_name) == ["Mia", "Leo"]

    tab.click("Remove Bo from Mia")
    tab.click("Remove")
    expect tab.texts(lines) == [ann, ann] and not tab.screen().contains("can't sign in")
  })
}

test "an Invite again that arrives after its parent was disabled is refused, and sends nothing"
    with scenarios, test_tabs {
  play(() => {
    ((tess, oaks), admin) = (tess_with_class(""), signed_in("admin"))
    tess.send(Server.parents.add(enroll(tess, oaks, "Mia"), "Bo", "bo@example.com"))
    scenarios.wait(1m)  // for its mail to go

    (tab, since) = (tess.open_tab("/classes/{oaks}?tab=families"), checkpoint())
    tab.set_network(:late_request(5s))
    tab.click("Invite again: Bo")
    admin.send(Server.people.set_disabled(id_of(admin, "bo"), true))
    tab.set_network(:ok)
    scenarios.wait(20s)
    expect tab.is_visible("That account is disabled. An admin can enable it.")
    expect since.outgoing_calls("MAIL").is_empty()
  })
}

test "a parent who was disabled before they accepted gets a new link with their next child"
    with scenarios {
  play(() => {
    ((tess, oaks), admin) = (tess_with_class(""), signed_in("admin"))
    (mia, leo, since) = (enroll(tess, oaks, "Mia"), enroll(tess, oaks, "Leo"), checkpoint())
    tess.send(Server.parents.add(mia, "bo", "bo@example.com"))
    first_link = mailed_code("bo", since)
    for is_disabled in [true, false] {
      admin.send(Server.people.set_disabled(id_of(admin, "bo"), is_disabled))
    }

    expect anonymous().send(Server.reset.set_password(first_link, "a-password")) fails _
    expect parent_of(tess, leo, "bo").send(Server.lists.of_my_children()).size == 2
  })
}

type Earlier =
  | added_for_mia
  | added_for_leo
  | removed
  | invited_by_admin
  | withdrawn
  | expired
  | disabled_and_enabled
  | enabled

type History = List<Earlier> where it.size <= 6

test "whatever came before, an added parent keeps a link that works, or is sent one" (
  history: History,
) with scenarios {
  play(() => {
    (tess, oaks) = tess_with_class("")
    (mia, leo) = (enroll(tess, oaks, "Mia"), enroll(tess, oaks, "Leo"))
    since = checkpoint()
    var has_link = false
    for step in history {
      if step is not :removed | :enabled {
        has_link = not (step is :withdrawn | :expired | :disabled_and_enabled)
      }

      admin = signed_in("admin")
      ann_id = admin.send(Server.people.list()).first_where(person => person.name == "ann")?.id
      match (step, ann_id) {
        (:added_for_mia, _) => admin.send(Server.parents.add(mia, "ann", "ann@example.com"))
        (:added_for_leo, _) => admin.send(Server.parents.add(leo, "ann", "ann@example.com"))
        (:invited_by_admin, _) =>
          admin.send(Server.people.invite("ann", "ann@example.com", :parent))
        (:removed, some(id)) => admin.send(Server.parents.remove(mia, id))
        (:withdrawn, some(id)) => admin.send(Server.people.withdraw(id))
        (:disabled_and_enabled, some(id)) => {
          for is_disabled in [true, false] {
            admin.send(Server.people.set_disabled(id, is_disabled))
          }
        }
        (:enabled, some(id)) => admin.send(Server.people.set_disabled(id, false))
        (:removed | :withdrawn | :disabled_and_enabled | :enabled, none) => {}
        (:expired, _) => scenarios.move_clock(8 * 24h)
      }

      scenarios.wait(1m)  // for its mail to go
    }

    earlier_link = if has_link { some(mailed_code("ann", since)) } else { none }
    adding = checkpoint()
    signed_in("tess").send(Server.parents.add(mia, "ann", "ann@example.com"))
    link = earlier_link else mailed_code("ann", adding)
    anonymous().send(Server.reset.set_password(link, "a-password"))
    expect signed_in("ann").send(Server.lists.this_week(mia)).child_name == "Mia"
  })
}

type Event = accepted | disabled | enabled | added_again | invited_again | week_passed
type Events = List<Event> where it.size <= 6

test "whatever happens to an account, Families says truly whether that parent can sign in" (
  events: Events,
) with scenarios, test_tabs {
  set_time_limit(5m)
  play(() => {
    (tess, oaks) = tess_with_class("")
    mia = enroll(tess, oaks, "Mia")
    tess.send(Server.parents.add(mia, "ann", "ann@example.com"))
    ann_id = id_of(signed_in("admin"), "ann")
    reminding = Server.parents.invite_again(mia, ann_id)
    var has_accepted = false, is_disabled = false
    scenarios.wait(1m)  // for its mail to go
    for event in events {
      (admin, since) = (signed_in("admin"), checkpoint())
      match event {
        :disabled | :enabled => {
          is_disabled = event is :disabled
          admin.send(Server.people.set_disabled(ann_id, is_disabled))
        }
        :added_again => {
          admin.send(Server.parents.remove(mia, ann_id))
          admin.send(Server.parents.add(mia, "ann", "ann@example.com"))
        }
        :accepted | :invited_again if is_disabled => {
          expect admin.send(reminding) fails e
            and e.message == "That account is disabled. An admin can enable it."
        }
        :accepted | :invited_again if has_accepted => {}
        :accepted | :invited_again => {
          admin.send(reminding)
          link = mailed_code("ann", since)
          has_accepted = event is :accepted
          if has_accepted {
            anonymous().send(Server.reset.set_password(link, "a-password"))
          }
        }
        :week_passed => scenarios.move_clock(8 * 24h)
      }

      scenarios.wait(1m)
      if is_disabled { expect since.outgoing_calls("MAIL").is_empty() }
    }

    tab = signed_in("tess").open_tab("/classes/{oaks}?tab=families")
    badges = tab.texts(css(".parent .badge"))
    signing_in = anonymous().post_call(Server.account.sign_in("ann@example.com", "a-password"))
    expect badges.is_empty() == (signing_in.status() == 200)
    expect badges.has("Disabled") == is_disabled
    expect badges.has("Invited") == (not has_accepted and not is_disabled)
    expect tab.is_visible("Invite again: ann") == badges.has("Invited")
  })
}
