import calls { Edit, Seen }
import server/access_test { Customer }
import server/scenarios { TestClient, anonymous }
import server/two_worlds
import ./account
import ./children
import ./classes { Settings }
import ./helpers {
  School, enroll, give_length, give_words, id_of, invited, joined, mark_week, oaks_settings,
  parent_of, school, seen_list, signed_in,
}
import ./lists { OpenList }
import ./main { play }
import ./overview
import ./parents
import ./people
import ./plans
import ./words { Word }

// This fails if a user can see or change what's another's, or use what's only for staff. It finds
// each export by itself.
test "each route keeps users apart" with scenarios {
  set_time_limit(5m)
  access_test.run(play, set_up_users, [
    :shared("/_calls/account/join"),
    :shared("/_calls/reset/*"),
  ])
}

// Each of the next tests plays a scene twice, changing only a secret, and fails if any route then
// sends an outsider something different.
test "nobody outside the family and the class's teacher can tell how a child did" with scenarios {
  set_time_limit(5m)
  kind = each(Outsider.all)
  two_worlds.run(play, worlds => {
    here = school()
    outsiders = [outsider(kind, here), anonymous()]
    seen = seen_list(here.ann, here.mia)
    _ = worlds.secretly_either(
      owner: here.ann,
      outsiders: outsiders,
      () => here.ann.post_call(Server.lists.mark(seen, ["ant", "bee"])),
      () => here.ann.post_call(Server.lists.mark(seen, ["cat"])),
    )

    for client in outsiders { pry(client, here, seen) }
  })
}

test "no outsider can tell whether a child has been tested" with scenarios {
  set_time_limit(5m)
  kind = each(Outsider.all)
  two_worlds.run(play, worlds => {
    here = school()
    (bo, seen) = (outsider(kind, here), seen_list(here.ann, here.mia))
    marking = Server.lists.mark(seen, ["ant"])
    _ = worlds.secretly(owner: here.ann, outsiders: [bo], () => here.ann.post_call(marking))
    pry(bo, here, seen)
  })
}

test "a parent or another teacher can't tell who else is in the class" with scenarios {
  set_time_limit(5m)
  kind = each(Outsider.all)
  two_worlds.run(play, worlds => {
    here = school()
    outsiders = [outsider(kind, here), copy here.ann, anonymous()]
    _ = worlds.secretly_either(
      owner: here.tess,
      outsiders: outsiders,
      () => here.tess.post_call(Server.children.add(here.oaks, "Zoe")),
      () => here.tess.post_call(Server.children.add(here.oaks, "Sam")),
    )

    for client in outsiders { pry(client, here, seen_list(here.ann, here.mia)) }
  })
}

test "only a class's teacher and the admins can read the words that are still to come"
    with scenarios {
  set_time_limit(5m)
  kind = each(Outsider.all)
  two_worlds.run(play, worlds => {
    here = school()
    bo = outsider(kind, here)
    _ = worlds.secretly_either(
      owner: here.tess,
      outsiders: [bo],
      () => here.tess.post_call(Server.words.add(here.oaks, "owl: It hooted.")),
      () => here.tess.post_call(Server.words.add(here.oaks, "yak: It grazed.")),
    )

    pry(bo, here, seen_list(here.ann, here.mia))
  })
}

test "no outsider can tell whether a child has a plan" with scenarios {
  set_time_limit(5m)
  kind = each(Outsider.all)
  two_worlds.run(play, worlds => {
    here = school()
    (outsiders, seen) = ([outsider(kind, here), anonymous()], seen_list(here.ann, here.mia))
    _ = worlds.secretly(owner: here.tess, outsiders: outsiders, () => {
      give_length(here.tess, here.mia, 2)
      here.tess.send(Server.plans.start_at(here.mia, "dog"))
      here.tess.post_call(Server.plans.add_words(here.mia, "said: She said so."))
    })

    for client in outsiders { pry(client, here, seen) }
  })
}

test "a parent can't tell which of their child's own words are still to come" with scenarios {
  set_time_limit(5m)
  two_worlds.run(play, worlds => {
    here = school()

    // There are more than she'll reach by marking lists as she pries.
    give_words(here.tess, here.mia, List.filled_by(99, i => "w{i}").join(","))
    _ = worlds.secretly_either(
      owner: here.tess,
      outsiders: [here.ann],
      () => here.tess.post_call(Server.plans.add_words(here.mia, "owl: It hooted.")),
      () => here.tess.post_call(Server.plans.add_words(here.mia, "yak: It grazed.")),
    )

    pry(here.ann, here, seen_list(here.ann, here.mia))
  })
}

test "a parent can't tell what another's email address is" with scenarios {
  set_time_limit(5m)
  two_worlds.run(play, worlds => {
    (here, admin) = (school(), signed_in("admin"))
    outsiders = [invited("bo").0, copy here.ann, anonymous()]
    _ = worlds.secretly_either(
      owner: admin,
      outsiders: outsiders,
      () => admin.post_call(Server.people.invite("Amy", "amy@example.com", :parent)),
      () => admin.post_call(Server.people.invite("Amy", "ami@example.com", :parent)),
    )

    for client in outsiders { pry(client, here, seen_list(here.ann, here.mia)) }
  })
}

test "nobody outside the class's teacher and the admins can tell that a parent is disabled"
    with scenarios {
  set_time_limit(5m)
  kind = each(Outsider.all)
  two_worlds.run(play, worlds => {
    (here, admin) = (school(), signed_in("admin"))

    // Cy doesn't accept, since an outsider would then sign in with the password that tests share.
    here.tess.send(Server.parents.add(here.mia, "cy", "cy@example.com"))
    (bo, cy_id) = (outsider(kind, here), id_of(admin, "cy"))
    disabling = Server.people.set_disabled(cy_id, true)
    _ = worlds.secretly(owner: admin, outsiders: [bo], () => admin.post_call(disabling))

    // Invite again mustn't tell either, even for a child whom they do teach.
    for class in admin.send(Server.classes.mine()) {
      for child in admin.send(Server.overview.of_class(class.id)).children {
        _ = bo.post_call(Server.parents.invite_again(child.id, cy_id))
      }
    }

    pry(bo, here, seen_list(here.ann, here.mia))
  })
}

// These are as close to Mia as someone can be who may not see her.
type Outsider =
  | classmates_parent
  | removed_parent
  | other_teacher
  | former_teacher
  | teacher_and_parent

fn outsider(kind: Outsider, here: School) -> TestClient {
  School { tess, oaks, mia, .. } = here
  is_teacher = kind is :other_teacher | :former_teacher | :teacher_and_parent
  (bo, bo_id) = invited("bo", if is_teacher { :teacher } else { :parent })
  match kind {
    :classmates_parent | :teacher_and_parent => {
      tess.send(Server.parents.add(enroll(tess, oaks, "Leo"), "bo", "bo@example.com"))
    }
    :removed_parent => {
      tess.send(Server.parents.add(mia, "bo", "bo@example.com"))
      _ = seen_list(bo, mia)
      tess.send(Server.parents.remove(mia, bo_id))
    }
    :other_teacher => _ = enroll(bo, bo.send(Server.classes.add(oaks_settings)), "Leo")
    :former_teacher => {
      admin = signed_in("admin")
      admin.send(Server.classes.hand_over(oaks, bo_id))
      _ = seen_list(bo, mia)
      admin.send(Server.classes.hand_over(oaks, id_of(admin, "tess")))
    }
  }

  // This shows two_worlds how to change a password. In `pry`, it would end their session.
  bo.with_login(bo.post_call(Server.account.change_password("a-password", "a-password")))
}

// Sends the writes whose arguments have to agree, which two_worlds can't make up.
fn pry(client: TestClient, here: School, mias_list: Seen<OpenList>) {
  shorter = Edit.of(oaks_settings, Settings { ..oaks_settings, list_length: 1 })
  respelled = Edit.of(Word { spelling: "ant" }, Word { spelling: "owl" })
  ann_id = copy here.tess.send(Server.children.families(here.oaks))[0].parents[0].id
  _ = client.post_call(Server.lists.mark(mias_list, []))
  _ = client.post_call(Server.parents.invite_again(here.mia, ann_id))
  _ = client.post_call(Server.children.rename(here.mia, Edit.of("Mia", "Mo")))
  _ = client.post_call(Server.plans.set_length(here.mia, Edit.of(none, 1)))
  _ = client.post_call(Server.plans.start_at(here.mia, "dog"))
  _ = client.post_call(Server.classes.update(here.oaks, shorter))
  _ = client.post_call(Server.words.update(here.oaks, "ant", respelled))
  _ = client.post_call(Server.words.move(here.oaks, "ant", none))
  _ = client.post_call(Server.account.change_password("a-wrong-password", "a-new-password"))

  own_children = client.send(Server.lists.of_my_children()) catch e {
    expect e.kind is :signed_out
    return
  }

  for week in own_children { mark_week(client, week.list.child_id, missed: ["ant"]) }
}

// List what a lower role may use after `except`, so that a route that's added later is refused too.
const only_for_teachers = """
  /_calls/* except /_calls/lists/* /_calls/reports/* /_calls/classes/mine /_calls/account/*
  /_calls/reset/* /_calls/session /_calls/sign_out
  """

// This is called for each of two teachers, on one server. Each has a class, with a child and a
// parent. If the test can't make an export work, it prints a line to add here.
fn set_up_users(name: Str) -> Customer {
  (signed_out, admin) = (joined("old-{name}"), signed_in("admin"))
  expect signed_out.post("/_calls/sign_out", "").status() == 204
  ((teacher, _), (leaver, leaver_id)) = (invited(name, :teacher), invited("left-{name}", :teacher))

  class_name = state.ClassName.of("{name}'s class") else panic("that's short enough")
  class_id = teacher.send(Server.classes.add(Settings { ..oaks_settings, name: class_name }))
  _ = teacher.send(Server.words.add(class_id, "{name}-a, {name}-b, {name}-c, {name}-d"))
  teacher.send(Server.words.move(class_id, "{name}-a", "{name}-c"))
  child_id = enroll(teacher, class_id, "little-{name}")
  parent = parent_of(teacher, child_id, "parent-{name}")
  for address in ["{name}@example.com", "left-{name}@example.com"] {
    teacher.send(Server.parents.add(child_id, name, address))
  }

  teacher.send(Server.parents.add(child_id, "slow-{name}", "slow-{name}@example.com"))
  teacher.send(Server.parents.invite_again(child_id, id_of(admin, "slow-{name}")))
  mark_week(parent, child_id, missed: ["{name}-b"])
  teacher.send(Server.plans.start_at(child_id, "{name}-d"))

  Customer {
    people: [copy teacher, copy parent],
    staff: [copy admin],  // They may see every class.
    staff_only: ["/_calls/people/*", "/_calls/classes/hand_over"],
    refused: [(signed_out, "/_calls/account/my_name"), (parent, only_for_teachers)],
    leavers: [(leaver, admin.new_call(Server.people.set_disabled(leaver_id, true)))],
  }
}
